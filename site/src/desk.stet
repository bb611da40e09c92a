// The call on the dispatcher's desk. It's kept in the address, so Back undoes an answer, a reload
// loses nothing, and a link hands the call to someone else.
import router
import ./rules/call { Answer, Call, Workaround }
import ./rules/callers
import ./rules/fleet
import ./rules/link
import ./rules/questions { Question }
import ./rules/truck { Truck }
import ./typed_number

pub live current = link.read(router.query("call") else "")
pub live opened = truck_in_address("truck")

pub live practice_number = practice_in_address()
pub live caller = @practice_number.map(number => callers.all[number - 1])
pub live sent = truck_in_address("sent")

fn number_in_address(parameter: Str) -> Int? { (try router.query(parameter)).to_int() }

fn truck_in_address(parameter: Str) -> Truck? { fleet.numbered(try number_in_address(parameter)) }

fn practice_in_address() -> Int? {
  number = try number_in_address("practice")
  if 1 <= number <= callers.all.size { number } else { none }
}

fn address_of(call: Call) -> Href {
  match @practice_number {
    some(number) => "?practice={number}&call={link.write(call)}"
    none => "?call={link.write(call)}"
  }
}

pub fn record(answer: Answer) { router.step(address_of(@current.after(answer))) }

pub fn clear(question: Question) { router.step(address_of(@current.without(question))) }

pub fn arrange(ways: [Workaround]) { router.step(address_of(@current.arranging(ways))) }

pub fn call_off(way: Workaround) { router.step(address_of(@current.calling_off(way))) }

pub fn start_new_call() { router.push("?call=") }

pub fn reopen(call: Call) {
  typed_number.note_reopened_call()
  router.push(address_of(call))
}

pub fn open_truck(truck: Truck) {
  router.step(router.with_current_query("?truck={truck.number}"))
}

fn return_to_call() { router.return_to(address_of(@current)) }

pub fn close_truck() {
  return_to_call()

  // The router replaces an address at once, so a truck that's still open is waiting for Back.
  typed_number.note_closed_truck(@opened is not none)
}

// The debrief takes any opened truck's place in the history, so closing it returns to the call.
pub fn open_debrief(number: Int, truck: Truck) {
  address: Href = "?practice={number}&call={link.write(@current)}&sent={truck.number}"
  if @opened is none { router.step(address) } else { router.replace(address) }
}

pub fn close_debrief() { return_to_call() }

// After the last practice call comes an ordinary one.
pub fn next_practice() {
  next = (@practice_number else 0) + 1
  if next > callers.all.size { start_new_call() } else { router.push("?practice={next}&call=") }
}
