// Where the call on the desk meets the board: what to do next with the trucks that are free, and
// the presses that change the board.
import page
import ./desk
import ./rules/board { Board, Removal }
import ./rules/call { Call }
import ./rules/callback
import ./rules/fleet
import ./rules/lineup
import ./rules/step { next_step }
import ./rules/truck { Truck }
import ./saved_board

// Practice has the whole fleet to itself.
pub live board = if desk.practice_number is none { saved_board.value } else { Board() }
pub live kept = @board.kept(fleet.trucks)
pub live free = @board.free(fleet.trucks)

pub live advice = next_step(fleet.trucks, @free, desk.current)
pub live suggested = if @advice is :ask(question) { some(question) } else { none }
pub live must_wait = lineup.must_wait(fleet.trucks, @free, desk.current)

pub fn send(truck: Truck) {
  if desk.practice_number is some(number) { return desk.open_debrief(number, truck) }

  (id, call) = (page.uuid(), desk.current)
  if saved_board.change(it => it.send(fleet.trucks, id, truck, call)) { desk.start_new_call() }
}

pub fn hold(number: callback.Number) {
  (id, call) = (page.uuid(), desk.current)
  if saved_board.change(it => it.hold(fleet.trucks, id, number, call)) { desk.start_new_call() }
}

pub fn send_kept(id: Str, truck: Truck) {
  _ = saved_board.change(it => it.send_kept(fleet.trucks, id, truck))
}

pub fn end_job(id: Str) { _ = saved_board.change(it => it.take_off_job(id, :is_back)) }

pub fn reopen_job(id: Str, call: Call) {
  if saved_board.change(it => it.take_off_job(id, :reopen)) { desk.reopen(call) }
}

pub fn reopen_held(id: Str, call: Call) {
  if saved_board.change(it => it.reopen_held(id)) { desk.reopen(call) }
}

pub fn undo(shown: Removal) { _ = saved_board.change(it => it.undo(shown)) }

pub fn dismiss(shown: Removal) { _ = saved_board.change(it => it.dismiss(shown)) }
