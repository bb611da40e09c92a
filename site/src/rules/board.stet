// The trucks that are out on jobs.
import json { Json }
import ./call { Call }
import ./truck { Truck }
import ./verdict { judge }

// The id lets a tab that's out of date tell this job from the same truck's next one.
pub data Job is Json { key id: Text, truck: Truck, call: Call }

// A saved board that breaks one of these claims can't be read.
pub type Board { pub readonly jobs: List<Job> }
  claim every job in @jobs { judge(job.truck, job.call) == :will_work }
  // allow(slow-guard): Jobs don't outnumber trucks, and a longer list fails at its first repeat.
  claim every later in 0..@jobs.size {
    every earlier in 0..later {
      @jobs[earlier].truck != @jobs[later].truck and @jobs[earlier].id != @jobs[later].id
    }
  }

pub Board is Json

pub fn Board.new() -> Board {
  claim result.is_empty()

  Board { jobs: [] }
}

pub fn Board.is_empty(self) -> Bool { @jobs.is_empty() }

pub fn Board.is_out(self, truck: Truck) -> Bool { @jobs.any(job => job.truck == truck) }

fn Board.has(self, id: Str) -> Bool { @jobs.any(job => job.id == id) }

pub fn Board.free(self, trucks: [Truck]) -> List<Truck> {
  claim every truck: Truck {
    result.has(truck) == (trucks.has(truck) and not @is_out(truck))
  }

  trucks.filter(truck => not @is_out(truck))
}

// Each change returns whether it was made.
pub fn Board.send(edit self, trucks: [Truck], id: Str, truck: Truck, call: Call) -> Bool {
  claim result
    == (judge(truck, call) == :will_work and old @free(trucks).has(truck) and not old @has(id))
  claim if result {
    identical(@jobs, old @jobs + [Job { id, truck, call }])
  } else {
    identical(self, old self)
  }

  if judge(truck, call) != :will_work or not @free(trucks).has(truck) or @has(id) { return false }
  @jobs.push(Job { id, truck, call })
  true
}

pub fn Board.remove(edit self, id: Str) -> Bool {
  claim result == old @has(id)
  claim identical(@jobs, old @jobs.filter(job => job.id != id))

  was_listed = @has(id)
  @jobs.retain(job => job.id != id)
  was_listed
}
