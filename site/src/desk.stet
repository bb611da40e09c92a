// The dispatcher's desk. Its state is kept in the address, so Back undoes an answer, a reload loses
// nothing, and a link hands the call to someone else. The board is kept in the browser instead.
import page
import router
import ./rules/board { Board, Removal }
import ./rules/call { Answer, Call, Workaround }
import ./rules/callback
import ./rules/callers
import ./rules/fleet
import ./rules/lineup
import ./rules/link
import ./rules/questions { Question }
import ./rules/step { next_step }
import ./rules/truck { Truck }
import ./saved_board
import ./typed_number

// Practice has the whole fleet to itself.
pub live board = if @practice_number is none { saved_board.value } else { Board() }
pub live kept = @board.kept(fleet.trucks)
pub live free = @board.free(fleet.trucks)

pub live current = link.read(router.query("call") else "")
pub live opened = truck_in_address("truck")
pub live advice = next_step(fleet.trucks, @free, @current)
pub live must_wait = lineup.must_wait(fleet.trucks, @free, @current)
pub live suggested = if @advice is :ask(question) { some(question) } else { none }

pub live practice_number = practice_in_address()
pub live caller = @practice_number.map(number => callers.all[number - 1])
pub live sent = truck_in_address("sent")

fn number_in_address(parameter: Str) -> Int? { (try router.query(parameter)).to_int() }

fn truck_in_address(parameter: Str) -> Truck? { fleet.numbered(try number_in_address(parameter)) }

fn practice_in_address() -> Int? {
  number = try number_in_address("practice")
  if 1 <= number <= callers.all.size { number } else { none }
}

fn address_of(call: Call) -> Href {
  match @practice_number {
    some(number) => "?practice={number}&call={link.write(call)}"
    none => "?call={link.write(call)}"
  }
}

pub fn record(answer: Answer) { router.step(address_of(@current.after(answer))) }

pub fn clear(question: Question) { router.step(address_of(@current.without(question))) }

pub fn arrange(ways: [Workaround]) { router.step(address_of(@current.arranging(ways))) }

pub fn call_off(way: Workaround) { router.step(address_of(@current.calling_off(way))) }

pub fn start_new_call() { router.push("?call=") }

pub fn open_truck(truck: Truck) {
  router.step(router.with_current_query("?truck={truck.number}"))
}

pub fn close_truck() {
  router.return_to(address_of(@current))

  // The router replaces an address at once, so a truck that's still open is waiting for Back.
  typed_number.note_closed_truck(@opened is not none)
}

pub fn close_debrief() { router.return_to(address_of(@current)) }

// After the last practice call comes an ordinary one.
pub fn next_practice() {
  next = (@practice_number else 0) + 1
  if next > callers.all.size { start_new_call() } else { router.push("?practice={next}&call=") }
}

pub fn send(truck: Truck) {
  if @practice_number is some(number) { return open_debrief(number, truck) }

  (id, call) = (page.uuid(), @current)
  if saved_board.change(it => it.send(fleet.trucks, id, truck, call)) { start_new_call() }
}

// The debrief takes any opened truck's place in the history, so closing it returns to the call.
fn open_debrief(number: Int, truck: Truck) {
  address: Href = "?practice={number}&call={link.write(@current)}&sent={truck.number}"
  if @opened is none { router.step(address) } else { router.replace(address) }
}

pub fn hold(number: callback.Number) {
  (id, call) = (page.uuid(), @current)
  if saved_board.change(it => it.hold(fleet.trucks, id, number, call)) { start_new_call() }
}

pub fn send_kept(id: Str, truck: Truck) {
  _ = saved_board.change(it => it.send_kept(fleet.trucks, id, truck))
}

pub fn end_job(id: Str) { _ = saved_board.change(it => it.end(id)) }

pub fn reopen_job(id: Str, call: Call) {
  if saved_board.change(it => it.reopen_job(id)) { put_on_desk(call) }
}

pub fn reopen_call(id: Str, call: Call) {
  if saved_board.change(it => it.reopen_call(id)) { put_on_desk(call) }
}

fn put_on_desk(call: Call) {
  typed_number.note_reopened_call()
  router.push(address_of(call))
}

pub fn undo(shown: Removal) { _ = saved_board.change(it => it.undo(shown)) }

pub fn dismiss(shown: Removal) { _ = saved_board.change(it => it.dismiss(shown)) }
