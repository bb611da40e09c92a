// The trucks that are out on jobs, and the callers who are on hold for one.
import json { Json }
import ./call { Call }
import ./callback
import ./lineup { best, must_wait }
import ./truck { Truck }
import ./verdict { judge }

// The id lets a tab that's out of date tell this job from the same truck's next one.
pub data Job is Json { key id: Text, truck: Truck, call: Call, number: callback.Number? = none }

pub data Held is Json { key id: Text, number: callback.Number, call: Call }

// What "is back" or "Reopen" took off the board.
pub type Removal = ended(Job) | reopened(Job) | reopened_call(Held)
pub Removal is Json

// The place is how many of those that were listed before it are still in its list.
pub data Last is Json { removal: Removal, place: Size }

// Both lists have the oldest first. A saved board that breaks one of these claims can't be read.
pub type Board {
  pub readonly jobs: List<Job>,
  pub readonly held: List<Held> = [],
  pub readonly last: Last? = none,
}
  claim every job in @jobs { judge(job.truck, job.call) == :will_work }
  // allow(slow-guard): Jobs don't outnumber trucks, and a longer list fails at its first repeat.
  claim every later in 0..@jobs.size {
    every earlier in 0..later {
      @jobs[earlier].truck != @jobs[later].truck and @jobs[earlier].id != @jobs[later].id
    }
  }
  // allow(slow-guard): Each held call is one that the dispatcher took by hand.
  claim every later in 0..@held.size {
    every earlier in 0..later { @held[earlier].id != @held[later].id }
  }
  // allow(slow-guard): Jobs don't outnumber trucks.
  claim every job in @jobs {
    every waiting in @held { job.id != waiting.id }
  }
  claim if @last is some(last) { fits(last, @jobs, @held) }

pub Board is Json

fn Removal.id(self) -> Str {
  match self {
    :ended(job) | :reopened(job) => job.id
    :reopened_call(waiting) => waiting.id
  }
}

// Whether this could have come off these lists.
fn fits(last: Last, jobs: [Job], held: [Held]) -> Bool {
  id = last.removal.id()
  jobs.all(job => job.id != id) and held.all(waiting => waiting.id != id) and match last.removal {
    :ended(job) | :reopened(job) =>
      last.place <= jobs.size and judge(job.truck, job.call) == :will_work
    :reopened_call(_) => last.place <= held.size
  }
}

pub fn Board.new() -> Board {
  claim result.jobs.is_empty() and result.held.is_empty() and result.last is none

  Board { jobs: [] }
}

pub fn Board.is_out(self, truck: Truck) -> Bool { @jobs.any(job => job.truck == truck) }

fn Board.lists(self, id: Str) -> Bool {
  @jobs.any(job => job.id == id) or @held.any(waiting => waiting.id == id)
}

fn Board.has(self, id: Str) -> Bool {
  @lists(id) or (@last is some(last) and last.removal.id() == id)
}

// The truck that's kept for each held call. It isn't saved, so it can't fall out of date.
pub fn Board.kept(self, trucks: [Truck]) -> List<Truck?> {
  claim result.size == @held.size
  claim every place in 0..result.size {
    is_fair_pick(result[place], @held[place].call, trucks, self, result[..place])
  }

  var left = trucks.filter(truck => not @is_out(truck)), kept = List<Truck?>()
  for place, waiting in @held {
    invariant kept.size == place
    invariant every truck: Truck {
      left.has(truck) == (trucks.has(truck) and not @is_out(truck) and not kept.has(some(truck)))
    }

    invariant every older in 0..place {
      is_fair_pick(kept[older], @held[older].call, trucks, self, kept[..older])
    }

    pick = best(left, waiting.call)
    left.retain(truck => pick != truck)
    kept.push(pick)
  }

  kept
}

// Whether this is the best truck that will work and is neither out nor kept for an older call.
spec fn is_fair_pick(
  pick: Truck?,
  call: Call,
  trucks: [Truck],
  board: Board,
  older: [Truck?],
) -> Bool {
  truck = pick else return every other in trucks { not could_go(other, call, board, older) }

  trucks.has(truck) and could_go(truck, call, board, older) and every other in trucks {
    if could_go(other, call, board, older) { not lineup.is_better(other, truck, call) }
  }
}

spec fn could_go(truck: Truck, call: Call, board: Board, older: [Truck?]) -> Bool {
  judge(truck, call) == :will_work
    and not older.has(some(truck))
    and every job in board.jobs { job.truck != truck }
}

pub fn Board.free(self, trucks: [Truck]) -> List<Truck> {
  claim every truck: Truck {
    result.has(truck)
      == (trucks.has(truck) and not @is_out(truck) and not @kept(trucks).has(some(truck)))
  }

  kept = @kept(trucks)
  trucks.filter(truck => not @is_out(truck) and kept.all(pick => pick != truck))
}

// Each change returns whether it was made.
pub fn Board.send(edit self, trucks: [Truck], id: Str, truck: Truck, call: Call) -> Bool {
  claim result
    == (judge(truck, call) == :will_work and old @free(trucks).has(truck) and not old @has(id))
  claim identical(@last, old @last)
  claim if result {
    identical(@jobs, old @jobs + [Job { id, truck, call }]) and identical(@held, old @held)
  } else {
    identical(self, old self)
  }

  if judge(truck, call) != :will_work or not @free(trucks).has(truck) or @has(id) { return false }
  @jobs.push(Job { id, truck, call })
  true
}

pub fn Board.hold(
  edit self,
  trucks: [Truck],
  id: Str,
  number: callback.Number,
  call: Call,
) -> Bool {
  claim result == (must_wait(trucks, old @free(trucks), call) and not old @has(id))
  claim identical(@last, old @last)
  claim if result {
    identical(@held, old @held + [Held { id, number, call }]) and identical(@jobs, old @jobs)
  } else {
    identical(self, old self)
  }

  if not must_wait(trucks, @free(trucks), call) or @has(id) { return false }
  @held.push(Held { id, number, call })
  true
}

// The dispatcher has read out this truck's name, so no other will do.
pub fn Board.send_kept(edit self, trucks: [Truck], id: Str, truck: Truck) -> Bool {
  spec was = old self

  claim result == any place in 0..was.held.size {
    was.held[place].id == id and was.kept(trucks)[place] == truck
  }

  claim result or identical(self, was)
  claim every place, waiting in was.held {
    if result and waiting.id == id {
      identical(@jobs, was.jobs + [Job { id, truck, call: waiting.call, number: waiting.number }])
        and identical(@held, was.held.without(place))
    }
  }

  // What was last taken off stays behind the same ones, less the call that's sent.
  claim identical(@last?.removal, was.last?.removal)
  claim if result and was.last is some(before) and @last is some(after) {
    if before.removal is :reopened_call(_) {
      identical(@held[..after.place], was.held[..before.place].filter(waiting => waiting.id != id))
    } else {
      after.place == before.place
    }
  }

  place = @held.find_where(waiting => waiting.id == id) else return false
  if @kept(trucks)[place] != truck { return false }
  if edit @last is some(last) and last.removal is :reopened_call(_) and place < last.place {
    proof only_one_has_the_id(was.held[..last.place], place, id)
    last.place -= 1
  }

  waiting = @held.remove(place)
  @jobs.push(Job { id, truck, call: waiting.call, number: waiting.number })
  true
}

proof fn only_one_has_the_id(held: [Held], place: Int, id: Str) {
  require 0 <= place < held.size
  require every other in 0..held.size { (held[other].id == id) == (other == place) }

  claim identical(held.filter(waiting => waiting.id != id), held.without(place))
}

// The two buttons on a job's card. Each takes the job off, and the line says which was pressed.
pub type JobButton = is_back | reopen

pub fn Board.take_off_job(edit self, id: Str, button: JobButton) -> Bool {
  spec was = old self

  claim result == was.jobs.any(job => job.id == id)
  claim result or identical(self, was)
  claim identical(@jobs, was.jobs.filter(job => job.id != id)) and identical(@held, was.held)
  claim every place, job in was.jobs {
    if job.id == id {
      match button {
        :is_back => identical(@last, some(Last { removal: :ended(job), place }))
        :reopen => identical(@last, some(Last { removal: :reopened(job), place }))
      }
    }
  }

  place = @jobs.find_where(job => job.id == id) else return false
  job = @jobs.remove(place)
  @last = Last { removal: if button == :is_back { :ended(job) } else { :reopened(job) }, place }
  true
}

// A held call keeps its id once it's sent, so a tab that's out of date may name a job here.
pub fn Board.reopen_call(edit self, id: Str) -> Bool {
  spec was = old self

  claim result == was.held.any(waiting => waiting.id == id)
  claim result or identical(self, was)
  claim identical(@held, was.held.filter(waiting => waiting.id != id))
  claim every place, waiting in was.held {
    if waiting.id == id {
      identical(@last, some(Last { removal: :reopened_call(waiting), place }))
    }
  }

  // A truck that's on the road is never freed by a press on a held call.
  claim identical(@jobs, was.jobs)

  place = @held.find_where(waiting => waiting.id == id) else return false
  @last = Last { removal: :reopened_call(@held.remove(place)), place }
  true
}

// A job can't be put back while its truck is out on another. One that's only kept is no obstacle.
pub fn Board.obstacle(self, removal: Removal) -> Truck? {
  claim every truck: Truck {
    (result == truck) == match removal {
      :ended(job) | :reopened(job) =>
        job.truck == truck and @jobs.any(other => other.truck == truck)
      :reopened_call(_) => false
    }
  }

  match removal {
    :ended(job) | :reopened(job) if @is_out(job.truck) => job.truck
    else => none
  }
}

// A tab that's out of date may show a removal that has since been replaced.
pub fn Board.undo(edit self, shown: Removal) -> Bool {
  spec was = old self

  claim result == (was.last?.removal == shown and was.obstacle(shown) is none)
  claim if result { @last is none } else { identical(self, was) }
  claim if result and was.last is some(before) {
    match before.removal {
      :ended(job) | :reopened(job) => identical(
        @jobs,
        was.jobs[..before.place] + [job] + was.jobs[before.place..],
      ) and identical(@held, was.held)
      :reopened_call(waiting) => identical(
        @held,
        was.held[..before.place] + [waiting] + was.held[before.place..],
      ) and identical(@jobs, was.jobs)
    }
  }

  // Nobody else is lost or moved.
  claim if result {
    identical(@jobs.filter(job => job.id != shown.id()), was.jobs)
      and identical(@held.filter(waiting => waiting.id != shown.id()), was.held)
  }

  last = @last else return false
  if last.removal != shown or @obstacle(shown) is not none { return false }
  match last.removal {
    :ended(job) | :reopened(job) => @jobs.insert(last.place, job)
    :reopened_call(waiting) => @held.insert(last.place, waiting)
  }

  @last = none
  true
}

pub fn Board.dismiss(edit self, shown: Removal) -> Bool {
  claim result == (old @last?.removal == shown)
  claim identical(self, if result { Board { ..old self, last: none } } else { old self })

  if @last?.removal != shown { return false }
  @last = none
  true
}

// Any button that takes a card off the board.
pub type Press = on_job(JobButton) | on_held

spec fn pressed_and_undone(board: Board, id: Str, press: Press) -> Board {
  var changed = board
  match press {
    :on_job(button) => _ = changed.take_off_job(id, button)
    :on_held => _ = changed.reopen_call(id)
  }

  if changed.last is some(last) and last.removal.id() == id { _ = changed.undo(last.removal) }
  changed
}

// A wrong press that's undone at once costs nothing, whichever card it was on.
pub proof fn a_wrong_press_is_undone(board: Board, id: Str, press: Press) {
  require board.lists(id)

  claim identical(pressed_and_undone(board, id, press).jobs, board.jobs)
  claim identical(pressed_and_undone(board, id, press).held, board.held)
}

// What a held caller most needs: nobody who rang later, or who's on the desk, gets ahead of them.
pub proof fn nobody_is_passed_over(board: Board, trucks: [Truck], place: Int, truck: Truck) {
  require 0 <= place < board.held.size and board.kept(trucks)[place] is none
  require trucks.has(truck) and judge(truck, board.held[place].call) == :will_work

  claim not board.free(trucks).has(truck)
  claim every later in place..board.held.size { board.kept(trucks)[later] != truck }
}

// A truck that's kept for a caller can help them, and is theirs alone.
pub proof fn no_truck_is_promised_twice(board: Board, trucks: [Truck], place: Int, truck: Truck) {
  require 0 <= place < board.held.size and board.kept(trucks)[place] == truck

  claim judge(truck, board.held[place].call) == :will_work
  claim every job in board.jobs { job.truck != truck }
  claim every other in 0..board.held.size { other == place or board.kept(trucks)[other] != truck }
  claim not board.free(trucks).has(truck)
}
