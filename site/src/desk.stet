// The dispatcher's desk. Its state is kept in the address, so Back undoes an answer, a reload loses
// nothing, and a link hands the call to someone else. The board is kept in the browser instead.
import page
import router
import storage
import widgets/toasts
import ./rules/board { Board, Removal }
import ./rules/call { Answer, Call, Workaround }
import ./rules/callback
import ./rules/callers
import ./rules/fleet
import ./rules/lineup
import ./rules/link
import ./rules/questions { Question }
import ./rules/step { next_step }
import ./rules/truck { Truck }

const board_key = "board"

live saved = storage.slot(board_key, Board(), shows_notice: false)

// If the saved text is damaged while the page is open, the slot keeps its last good board.
pub live is_unsaved = @saved.has_failed or (@saved.is_unreadable and @saved.found is not none)

// While the slot has changes that aren't saved, it neither takes another tab's board nor says that
// there is one. So this tab keeps watch on the saved text itself.
live other_tabs = storage.watch(board_key, on.outside_change: look_for_other_saves())
var last_seen: Text? = none
var is_overtaken = false

fn look_for_other_saves() {
  text = Storage.get(:local, board_key)
  @is_overtaken = @saved.has_failed and (@is_overtaken or text != @last_seen)
  @last_seen = text
}

// Practice has the whole fleet to itself.
pub live board = if @practice_number is none { @saved.value } else { Board() }
pub live kept = @board.kept(fleet.trucks)
pub live free = @board.free(fleet.trucks)

// Goes up whenever another caller may have taken the desk, who mustn't inherit a typed number.
pub var turn = 0
var is_closing_truck = false

// An address doesn't say whose call it is, so Back or Forward could lead to anyone's.
task notice_back_and_forward {
  loop {
    await Window.wait_for(["popstate"])
    if not @is_closing_truck { @turn += 1 }
    @is_closing_truck = false
  }
}

pub live current = link.read(router.query("call") else "")
pub live opened = truck_in_address("truck")
pub live advice = next_step(fleet.trucks, @free, @current)
pub live must_wait = lineup.must_wait(fleet.trucks, @free, @current)
pub live suggested = if @advice is :ask(question) { some(question) } else { none }

pub live practice_number = practice_in_address()
pub live caller = @practice_number.map(number => callers.all[number - 1])
pub live sent = truck_in_address("sent")

fn number_in_address(parameter: Str) -> Int? { (try router.query(parameter)).to_int() }

fn truck_in_address(parameter: Str) -> Truck? { fleet.numbered(try number_in_address(parameter)) }

fn practice_in_address() -> Int? {
  number = try number_in_address("practice")
  if 1 <= number <= callers.all.size { number } else { none }
}

fn address_of(call: Call) -> Href {
  match @practice_number {
    some(number) => "?practice={number}&call={link.write(call)}"
    none => "?call={link.write(call)}"
  }
}

pub fn record(answer: Answer) { router.step(address_of(@current.after(answer))) }

pub fn clear(question: Question) { router.step(address_of(@current.without(question))) }

pub fn arrange(ways: [Workaround]) { router.step(address_of(@current.arranging(ways))) }

pub fn call_off(way: Workaround) { router.step(address_of(@current.calling_off(way))) }

pub fn start_new_call() { router.push("?call=") }

pub fn open_truck(truck: Truck) {
  router.step(router.with_current_query("?truck={truck.number}"))
}

pub fn close_truck() {
  router.return_to(address_of(@current))

  // If it's still open, the router is going Back, to the call that it was opened from.
  @is_closing_truck = @opened is not none
}

// After the last practice call comes an ordinary one.
pub fn next_practice() {
  next = (@practice_number else 0) + 1
  if next > callers.all.size { start_new_call() } else { router.push("?practice={next}&call=") }
}

pub fn send(truck: Truck) {
  if @practice_number is some(number) { return debrief(number, truck) }

  (id, call) = (page.uuid(), @current)
  if change_board(it => it.send(fleet.trucks, id, truck, call)) { start_new_call() }
}

// The debrief takes any opened truck's place in the history, so closing it returns to the call.
fn debrief(number: Int, truck: Truck) {
  address: Href = "?practice={number}&call={link.write(@current)}&sent={truck.number}"
  if @opened is none { router.step(address) } else { router.replace(address) }
}

pub fn hold(number: callback.Number) {
  (id, call) = (page.uuid(), @current)
  if change_board(it => it.hold(fleet.trucks, id, number, call)) { start_new_call() }
}

pub fn send_kept(id: Str, truck: Truck) {
  _ = change_board(it => it.send_kept(fleet.trucks, id, truck))
}

pub fn end_job(id: Str) { _ = change_board(it => it.end(id)) }

pub fn reopen_job(id: Str, call: Call) {
  if change_board(it => it.reopen_job(id)) { put_on_desk(call) }
}

pub fn reopen_call(id: Str, call: Call) {
  if change_board(it => it.reopen_call(id)) { put_on_desk(call) }
}

fn put_on_desk(call: Call) {
  @turn += 1
  router.push(address_of(call))
}

pub fn undo(shown: Removal) { _ = change_board(it => it.undo(shown)) }

pub fn dismiss(shown: Removal) { _ = change_board(it => it.dismiss(shown)) }

type Refused {}

// A change is tried on the newest saved board, which this tab may not have drawn yet.
fn change_board(change: pure fn(edit Board) -> Bool) -> Bool {
  look_for_other_saves()
  if @is_overtaken {
    toasts.show("Another tab has changed the board. Note what's here, and reload.", kind: :error)
    return false
  }

  // A refusal is a failure, so that the slot doesn't try to save a board that hasn't changed.
  @saved.change(it => if not change(edit it) { fail Refused {} }) catch _ {
    toasts.show("The board had changed, so that wasn't done.", kind: :error)
    return false
  }

  true
}
