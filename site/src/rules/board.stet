// The trucks that are out on jobs, and the callers who are on hold for one.
import json { Json }
import ./call { Call }
import ./callback
import ./lineup { best, must_wait }
import ./truck { Truck }
import ./verdict { judge }

// The id lets a tab that's out of date tell this job from the same truck's next one.
pub data Job is Json { key id: Text, truck: Truck, call: Call, number: callback.Number? = none }

// A call that's on hold. Its `call` is just the answers, taxi and push, as a job's is.
pub data Held is Json { key id: Text, number: callback.Number, call: Call }

// What "is back" or "Reopen" took off the board.
pub type Removal = ended_job(Job) | reopened_job(Job) | reopened_held(Held)

// These are the names in saved boards.
pub Removal is Json {
  ended_job as "ended"
  reopened_job as "reopened"
  reopened_held as "reopened_call"
}

// The place is how many of those that were listed before it are still in its list.
pub data Last is Json { removal: Removal, place: Size }

// Both lists have the oldest first. A saved board that breaks one of these claims can't be read.
pub type Board {
  pub readonly jobs: List<Job>,
  pub readonly on_hold: List<Held> = [],
  pub readonly last: Last? = none,
}
  claim every job in @jobs { judge(job.truck, job.call) == :will_work }
  // allow(slow-guard): Jobs don't outnumber trucks, and a longer list fails at its first repeat.
  claim every later in 0..@jobs.size {
    every earlier in 0..later {
      @jobs[earlier].truck != @jobs[later].truck and @jobs[earlier].id != @jobs[later].id
    }
  }
  // allow(slow-guard): Each held call is one that the dispatcher took by hand.
  claim every later in 0..@on_hold.size {
    every earlier in 0..later { @on_hold[earlier].id != @on_hold[later].id }
  }
  // allow(slow-guard): Jobs don't outnumber trucks.
  claim every job in @jobs {
    every held in @on_hold { job.id != held.id }
  }
  claim if @last is some(last) { fits(last, @jobs, @on_hold) }

pub Board is Json { on_hold as "held" }

fn Removal.id(self) -> Str {
  match self {
    :ended_job(job) | :reopened_job(job) => job.id
    :reopened_held(held) => held.id
  }
}

// Whether this could have come off these lists.
fn fits(last: Last, jobs: [Job], on_hold: [Held]) -> Bool {
  id = last.removal.id()
  jobs.all(job => job.id != id) and on_hold.all(held => held.id != id) and match last.removal {
    :ended_job(job) | :reopened_job(job) =>
      last.place <= jobs.size and judge(job.truck, job.call) == :will_work
    :reopened_held(_) => last.place <= on_hold.size
  }
}

pub fn Board.new() -> Board {
  claim result.jobs.is_empty() and result.on_hold.is_empty() and result.last is none

  Board { jobs: [] }
}

pub fn Board.is_out(self, truck: Truck) -> Bool { @jobs.any(job => job.truck == truck) }

// Whether a job or a held call has this id.
fn Board.has_card(self, id: Str) -> Bool {
  @jobs.any(job => job.id == id) or @on_hold.any(held => held.id == id)
}

// A new card can't have the id of the one that's on the line either, since Undo may put that back.
fn Board.is_id_taken(self, id: Str) -> Bool {
  @has_card(id) or (@last is some(last) and last.removal.id() == id)
}

// The truck that's kept for each held call. It isn't saved, so it can't fall out of date.
pub fn Board.kept(self, trucks: [Truck]) -> List<Truck?> {
  claim result.size == @on_hold.size
  claim every place in 0..result.size {
    is_fair_pick(result[place], @on_hold[place].call, trucks, self, result[..place])
  }

  var left = trucks.filter(truck => not @is_out(truck)), kept = List<Truck?>()
  for place, held in @on_hold {
    invariant kept.size == place
    invariant every truck: Truck {
      left.has(truck) == (trucks.has(truck) and not @is_out(truck) and not kept.has(some(truck)))
    }

    invariant every older in 0..place {
      is_fair_pick(kept[older], @on_hold[older].call, trucks, self, kept[..older])
    }

    pick = best(left, held.call)
    left.retain(truck => pick != truck)
    kept.push(pick)
  }

  kept
}

// Whether this is the best truck that will work and is neither out nor kept for an older call.
spec fn is_fair_pick(
  pick: Truck?,
  call: Call,
  trucks: [Truck],
  board: Board,
  older: [Truck?],
) -> Bool {
  truck = pick else return every other in trucks { not could_go(other, call, board, older) }

  trucks.has(truck) and could_go(truck, call, board, older) and every other in trucks {
    if could_go(other, call, board, older) { not lineup.is_better(other, truck, call) }
  }
}

spec fn could_go(truck: Truck, call: Call, board: Board, older: [Truck?]) -> Bool {
  judge(truck, call) == :will_work
    and not older.has(some(truck))
    and every job in board.jobs { job.truck != truck }
}

pub fn Board.free(self, trucks: [Truck]) -> List<Truck> {
  claim every truck: Truck {
    result.has(truck)
      == (trucks.has(truck) and not @is_out(truck) and not @kept(trucks).has(some(truck)))
  }

  kept = @kept(trucks)
  trucks.filter(truck => not @is_out(truck) and kept.all(pick => pick != truck))
}

// Each change returns whether it was made.
pub fn Board.send(edit self, trucks: [Truck], id: Str, truck: Truck, call: Call) -> Bool {
  claim result
    == (judge(truck, call) == :will_work
      and old @free(trucks).has(truck)
      and not old @is_id_taken(id))
  claim identical(@last, old @last)
  claim if result {
    identical(@jobs, old @jobs + [Job { id, truck, call }]) and identical(@on_hold, old @on_hold)
  } else {
    identical(self, old self)
  }

  if judge(truck, call) != :will_work or not @free(trucks).has(truck) or @is_id_taken(id) {
    return false
  }

  @jobs.push(Job { id, truck, call })
  true
}

pub fn Board.hold(
  edit self,
  trucks: [Truck],
  id: Str,
  number: callback.Number,
  call: Call,
) -> Bool {
  claim result == (must_wait(trucks, old @free(trucks), call) and not old @is_id_taken(id))
  claim identical(@last, old @last)
  claim if result {
    identical(@on_hold, old @on_hold + [Held { id, number, call }]) and identical(@jobs, old @jobs)
  } else {
    identical(self, old self)
  }

  if not must_wait(trucks, @free(trucks), call) or @is_id_taken(id) { return false }
  @on_hold.push(Held { id, number, call })
  true
}

// The dispatcher has read out this truck's name, so no other will do.
pub fn Board.send_kept(edit self, trucks: [Truck], id: Str, truck: Truck) -> Bool {
  spec was = old self

  claim result == any place in 0..was.on_hold.size {
    was.on_hold[place].id == id and was.kept(trucks)[place] == truck
  }

  claim result or identical(self, was)
  claim every place, held in was.on_hold {
    if result and held.id == id {
      identical(@jobs, was.jobs + [Job { id, truck, call: held.call, number: held.number }])
        and identical(@on_hold, was.on_hold.without(place))
    }
  }

  // What was last taken off stays behind the same ones, less the call that's sent.
  claim identical(@last?.removal, was.last?.removal)
  claim if result and was.last is some(before) and @last is some(after) {
    if before.removal is :reopened_held(_) {
      identical(@on_hold[..after.place], was.on_hold[..before.place].filter(held => held.id != id))
    } else {
      after.place == before.place
    }
  }

  place = @on_hold.find_where(held => held.id == id) else return false
  if @kept(trucks)[place] != truck { return false }
  if edit @last is some(last) and last.removal is :reopened_held(_) and place < last.place {
    proof only_one_has_the_id(was.on_hold[..last.place], place, id)
    last.place -= 1
  }

  held = @on_hold.remove(place)
  @jobs.push(Job { id, truck, call: held.call, number: held.number })
  true
}

proof fn only_one_has_the_id(on_hold: [Held], place: Int, id: Str) {
  require 0 <= place < on_hold.size
  require every other in 0..on_hold.size { (on_hold[other].id == id) == (other == place) }

  claim identical(on_hold.filter(held => held.id != id), on_hold.without(place))
}

// The two buttons on a job's card. Each takes the job off, and the line says which was pressed.
pub type JobButton = is_back | reopen

pub fn Board.take_off_job(edit self, id: Str, button: JobButton) -> Bool {
  spec was = old self

  claim result == was.jobs.any(job => job.id == id)
  claim result or identical(self, was)
  claim identical(@jobs, was.jobs.filter(job => job.id != id)) and identical(@on_hold, was.on_hold)
  claim every place, job in was.jobs {
    if job.id == id {
      match button {
        :is_back => identical(@last, some(Last { removal: :ended_job(job), place }))
        :reopen => identical(@last, some(Last { removal: :reopened_job(job), place }))
      }
    }
  }

  place = @jobs.find_where(job => job.id == id) else return false
  job = @jobs.remove(place)
  @last = Last {
    removal: if button == :is_back { :ended_job(job) } else { :reopened_job(job) },
    place,
  }

  true
}

// A held call keeps its id once it's sent, so a tab that's out of date may name a job here.
pub fn Board.reopen_held(edit self, id: Str) -> Bool {
  spec was = old self

  claim result == was.on_hold.any(held => held.id == id)
  claim result or identical(self, was)
  claim identical(@on_hold, was.on_hold.filter(held => held.id != id))
  claim every place, held in was.on_hold {
    if held.id == id {
      identical(@last, some(Last { removal: :reopened_held(held), place }))
    }
  }

  // A truck that's on the road is never freed by a press on a held call.
  claim identical(@jobs, was.jobs)

  place = @on_hold.find_where(held => held.id == id) else return false
  @last = Last { removal: :reopened_held(@on_hold.remove(place)), place }
  true
}

// A job can't be put back while its truck is out on another. It can if the truck is only kept.
pub fn Board.truck_out_again(self, removal: Removal) -> Truck? {
  claim every truck: Truck {
    (result == truck) == match removal {
      :ended_job(job) | :reopened_job(job) =>
        job.truck == truck and @jobs.any(other => other.truck == truck)
      :reopened_held(_) => false
    }
  }

  match removal {
    :ended_job(job) | :reopened_job(job) if @is_out(job.truck) => job.truck
    else => none
  }
}

// A tab that's out of date may show a removal that has since been replaced.
pub fn Board.undo(edit self, shown: Removal) -> Bool {
  spec was = old self

  claim result == (was.last?.removal == shown and was.truck_out_again(shown) is none)
  claim if result { @last is none } else { identical(self, was) }
  claim if result and was.last is some(before) {
    match before.removal {
      :ended_job(job) | :reopened_job(job) => identical(
        @jobs,
        was.jobs[..before.place] + [job] + was.jobs[before.place..],
      ) and identical(@on_hold, was.on_hold)
      :reopened_held(held) => identical(
        @on_hold,
        was.on_hold[..before.place] + [held] + was.on_hold[before.place..],
      ) and identical(@jobs, was.jobs)
    }
  }

  // Nobody else is lost or moved.
  claim if result {
    identical(@jobs.filter(job => job.id != shown.id()), was.jobs)
      and identical(@on_hold.filter(held => held.id != shown.id()), was.on_hold)
  }

  last = @last else return false
  if last.removal != shown or @truck_out_again(shown) is not none { return false }
  match last.removal {
    :ended_job(job) | :reopened_job(job) => @jobs.insert(last.place, job)
    :reopened_held(held) => @on_hold.insert(last.place, held)
  }

  @last = none
  true
}

pub fn Board.dismiss(edit self, shown: Removal) -> Bool {
  claim result == (old @last?.removal == shown)
  claim identical(self, if result { Board { ..old self, last: none } } else { old self })

  if @last?.removal != shown { return false }
  @last = none
  true
}

// Any button that takes a card off the board.
pub type Press = on_job(JobButton) | on_held

spec fn pressed_and_undone(board: Board, id: Str, press: Press) -> Board {
  var changed = board
  match press {
    :on_job(button) => _ = changed.take_off_job(id, button)
    :on_held => _ = changed.reopen_held(id)
  }

  if changed.last is some(last) and last.removal.id() == id { _ = changed.undo(last.removal) }
  changed
}

// A wrong press that's undone at once costs nothing, whichever card it was on.
pub proof fn a_wrong_press_is_undone(board: Board, id: Str, press: Press) {
  require board.has_card(id)

  claim identical(pressed_and_undone(board, id, press).jobs, board.jobs)
  claim identical(pressed_and_undone(board, id, press).on_hold, board.on_hold)
}

// What a held caller most needs: nobody who rang later, or who's on the desk, gets ahead of them.
pub proof fn nobody_is_passed_over(board: Board, trucks: [Truck], place: Int, truck: Truck) {
  require 0 <= place < board.on_hold.size and board.kept(trucks)[place] is none
  require trucks.has(truck) and judge(truck, board.on_hold[place].call) == :will_work

  claim not board.free(trucks).has(truck)
  claim every later in place..board.on_hold.size { board.kept(trucks)[later] != truck }
}

// A truck that's kept for a caller can help them, and is theirs alone.
pub proof fn no_truck_is_promised_twice(board: Board, trucks: [Truck], place: Int, truck: Truck) {
  require 0 <= place < board.on_hold.size and board.kept(trucks)[place] == truck

  claim judge(truck, board.on_hold[place].call) == :will_work
  claim every job in board.jobs { job.truck != truck }
  claim every other in 0..board.on_hold.size {
    other == place or board.kept(trucks)[other] != truck
  }

  claim not board.free(trucks).has(truck)
}
