// What happens once a truck arrives, when there's nothing left to guess. The page's verdicts are
// proved against this, so it's written from the gear up and shares no code with them.
import ./questions { Situation }
import ./truck { Truck }

pub spec fn can_help(truck: Truck, found: Situation) -> Bool {
  gets_there(truck, found) and (mends_it(truck, found) or hauls_it(truck, found))
}

spec fn gets_there(truck: Truck, found: Situation) -> Bool {
  hits_ceiling = found.ceiling.inches is some(inches) and truck.inches_tall >= inches
  has_grip = match found.ground {
    :pavement => true
    :gravel => truck.has(:knobby_tires) or truck.has(:four_wheel_drive)
    :mud => truck.has(:four_wheel_drive)
  }

  has_grip and not hits_ceiling
}

pub spec fn mends_it(truck: Truck, found: Situation) -> Bool {
  // This lists what a jack is good for, so a new kind of vehicle is towed unless it's added here.
  gets_wheel_off = truck.has(:jack) and found.vehicle is :car | :suv

  (found.trouble == :battery and truck.has(:jump_pack))
    or (found.trouble == :lockout and truck.has(:lockout_kit))
    or (found.trouble == :fuel and truck.has(:fuel_can))
    or (found.trouble == :flat and gets_wheel_off)
    or (found.trouble == :no_spare and gets_wheel_off and truck.has(:tire_rack))
}

pub spec fn hauls_it(truck: Truck, found: Situation) -> Bool {
  is_overloaded = found.vehicle.pounds > truck.max_pounds
  falls_over = found.vehicle == :motorcycle and not truck.has(:bike_cradle)
  leaves_someone = found.riders.count > truck.seats
  slides_aboard = truck.has(:deck) and truck.has(:skates)
  drags_tires = found.wheels == :stuck and not truck.has(:dollies) and not slides_aboard

  not (is_overloaded
    or falls_over
    or leaves_someone
    or drags_tires
    or spins_transmission(truck, found))
}

spec fn spins_transmission(truck: Truck, found: Situation) -> Bool {
  lifts_both_ends = truck.has(:deck) or truck.has(:dollies)
  lifts_driven_end = (truck.has(:wheel_lift) and found.drive != :all_wheel)
    or (truck.has(:nose_lift) and found.drive == :front)

  not (lifts_both_ends or lifts_driven_end or truck.has(:shaft_tools))
}

// What the driver finds once the riders have taken a taxi.
pub spec fn once_taxied(stranded: Situation) -> Situation {
  Situation { ..stranded, riders: :nobody }
}

// What the driver finds once the caller has tried a push. This lists what people can move by hand,
// so a new kind of vehicle or ground stays put unless it's added here.
pub spec fn once_pushed(stranded: Situation) -> Situation {
  moves = stranded.wheels == :rolling
    and stranded.vehicle is :motorcycle | :car | :suv
    and stranded.ground is :pavement | :gravel

  if moves { Situation { ..stranded, ceiling: :open_sky } } else { stranded }
}
