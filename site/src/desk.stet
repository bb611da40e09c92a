// The dispatcher's desk. Its state is kept in the address, so Back undoes an answer, a reload loses
// nothing, and a link hands the call to someone else.
import router
import ./rules/call { Answer, Call }
import ./rules/fleet
import ./rules/link
import ./rules/questions { Question }
import ./rules/suggestion
import ./rules/truck { Truck }

pub live current = link.read(router.query("call") else "")
pub live opened = truck_in_address("truck")
pub live suggested = suggestion.next_question(fleet.trucks, @current)

fn truck_in_address(parameter: Str) -> Truck? {
  text = try router.query(parameter)
  fleet.numbered(try text.to_int())
}

fn address_of(call: Call) -> Href { "?call={link.write(call)}" }

pub fn record(answer: Answer) { router.step(address_of(@current.after(answer))) }

pub fn clear(question: Question) { router.step(address_of(@current.without(question))) }

pub fn start_new_call() { router.step(address_of(Call())) }

pub fn open_truck(truck: Truck) {
  router.step(router.with_current_query("?truck={truck.number}"))
}

pub fn close_truck() { router.return_to(address_of(@current)) }
