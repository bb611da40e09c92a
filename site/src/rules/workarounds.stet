// What a dispatcher can arrange when every truck is ruled out.
import ./call { Call }
import ./lineup { count_after }
import ./questions { Fact }
import ./truck { Truck }

pub table Workaround | label: Str                           | fact: Fact {
  taxi               | "Call a taxi for the riders"         | :riders(:nobody)
  push               | "If it rolls, push it into the open" | :ceiling(:open_sky)
}

// The workarounds that would put some truck back in the running.
pub fn ways_out(trucks: [Truck], call: Call) -> List<Workaround> {
  Workaround.all.filter(
    way => is_possible(way, call)
      and count_after(trucks, call, :known(way.fact), :ruled_out) < trucks.size
  )
}

fn is_possible(way: Workaround, call: Call) -> Bool {
  match way {
    :taxi => true
    :push =>
      call.allows(:wheels(:rolling)) and call.fact(:vehicle) is not some(:vehicle(:motorhome))
  }
}
