import ./call { Answer, Call }
import ./fleet
import ./questions { Fact }
import ./truck { Truck }

pub const on_the_street: List<Fact> = [:ceiling(:open_sky), :ground(:pavement)]

pub fn named(name: Str) -> Truck {
  fleet.trucks.first_where(truck => truck.name == name) else panic("no such truck")
}

pub fn knowing(facts: [Fact]) -> Call { Call.of(facts.map(fact => Answer.known(fact))) }
