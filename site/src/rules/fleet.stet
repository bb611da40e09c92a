// The invented fleet.
import ./truck { Truck }

pub const trucks: List<Truck> = [
  Truck {
    number: 1,
    name: "Zip",
    role: "Rescue scooter",
    body: :scooter,
    paint: :coral,
    inches_tall: 66,
    minutes_away: 9,
    gear: [:jump_pack, :lockout_kit],
    lore: "Slips through traffic and under any ceiling, but brings only what fits in the box.",
  },
  Truck {
    number: 2,
    name: "Sparky",
    role: "Battery and fuel van",
    body: :van,
    paint: :yellow,
    inches_tall: 82,
    minutes_away: 14,
    gear: [:jump_pack, :fuel_can, :knobby_tires],
    lore: "Half of all cold mornings end with Sparky. It just clears a 7 ft garage.",
  },
  Truck {
    number: 3,
    name: "Jimmy",
    role: "Locksmith's microvan",
    body: :van,
    paint: :aqua,
    inches_tall: 70,
    minutes_away: 16,
    gear: [:lockout_kit, :fuel_can, :jack],
    lore: "The only van that fits a basement. It has no jump pack, whatever people assume.",
  },
  Truck {
    number: 4,
    name: "Donut",
    role: "Rolling tire shop",
    body: :box_van,
    paint: :pink,
    inches_tall: 112,
    minutes_away: 24,
    gear: [:jack, :tire_rack],
    lore: "The one way to mend a flat with no spare. That box won't go into any garage.",
  },
  Truck {
    number: 5,
    name: "Billy Goat",
    role: "Off-road pickup",
    body: :pickup,
    paint: :lime,
    inches_tall: 83,
    minutes_away: 22,
    gear: [:jump_pack, :lockout_kit, :fuel_can, :jack, :four_wheel_drive],
    lore: "Goes anywhere and fixes most things. It looks as if it could tow, and it can't.",
  },
  Truck {
    number: 6,
    name: "Sidekick",
    role: "Motorcycle carrier",
    body: :bike_carrier,
    paint: :magenta,
    inches_tall: 70,
    seats: 1,
    max_pounds: 1_000,
    minutes_away: 19,
    gear: [:deck, :skates, :bike_cradle, :fuel_can],
    lore: "Never hang a motorcycle from a wheel lift. Sidekick carries it standing up.",
  },
  Truck {
    number: 7,
    name: "Limbo",
    role: "Basement wrecker",
    body: :wrecker,
    paint: :mint,
    inches_tall: 70,
    seats: 1,
    max_pounds: 5_000,
    minutes_away: 21,
    gear: [:nose_lift],
    lore: "Built to go low. Its stubby lift only takes a car by the nose, so ask about the drive.",
  },
  Truck {
    number: 8,
    name: "Dolly",
    role: "Garage wrecker",
    body: :wrecker,
    paint: :lilac,
    inches_tall: 81,
    seats: 1,
    max_pounds: 7_500,
    minutes_away: 26,
    gear: [:wheel_lift, :dollies],
    lore: "Gets nearly anything out of a 7 ft garage, but has just one seat to spare.",
  },
  Truck {
    number: 9,
    name: "Captain Hook",
    role: "Everyday wrecker",
    body: :wrecker,
    paint: :red,
    inches_tall: 92,
    seats: 2,
    max_pounds: 7_500,
    minutes_away: 18,
    gear: [:wheel_lift, :jump_pack, :jack, :knobby_tires],
    lore: "The truck that everyone pictures. It has no dollies, so two wheels always trail.",
  },
  Truck {
    number: 10,
    name: "Mother Goose",
    role: "Crew-cab wrecker",
    body: :wrecker,
    paint: :blue,
    inches_tall: 94,
    seats: 4,
    max_pounds: 5_000,
    minutes_away: 31,
    gear: [:wheel_lift, :dollies],
    lore: "Room for the whole family. The long cab costs it the strength to lift an SUV.",
  },
  Truck {
    number: 11,
    name: "Mudlark",
    role: "Off-road wrecker",
    body: :wrecker,
    paint: :green,
    inches_tall: 104,
    seats: 3,
    max_pounds: 7_500,
    minutes_away: 38,
    gear: [:wheel_lift, :dollies, :four_wheel_drive],
    lore: "The only tow truck that comes back out of a field. Those tires keep it out of garages.",
  },
  Truck {
    number: 12,
    name: "Pancake",
    role: "Everyday flatbed",
    body: :flatbed,
    paint: :orange,
    inches_tall: 102,
    seats: 2,
    max_pounds: 7_500,
    minutes_away: 23,
    gear: [:deck, :bike_cradle, :knobby_tires],
    lore: "Kind to any transmission, as long as the wheels roll. Too tall for a parking garage.",
  },
  Truck {
    number: 13,
    name: "Waffle",
    role: "Crew-cab flatbed",
    body: :flatbed,
    paint: :teal,
    inches_tall: 110,
    seats: 4,
    max_pounds: 7_500,
    minutes_away: 34,
    gear: [:deck, :skates, :bike_cradle],
    lore: "The safe bet on an open road when the caller knows nothing about their car.",
  },
  Truck {
    number: 14,
    name: "Duchess",
    role: "Heavy wrecker",
    body: :heavy_wrecker,
    paint: :purple,
    inches_tall: 136,
    seats: 2,
    max_pounds: 30_000,
    minutes_away: 47,
    gear: [:wheel_lift, :shaft_tools, :knobby_tires],
    lore: "Nothing else moves a motorhome. It clears a 12 ft canopy, but not a 10 ft one.",
  },
]

pub fn numbered(number: Int) -> Truck? { trucks.first_where(truck => truck.number == number) }
