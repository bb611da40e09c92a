// A truck, and what its size and its gear let it cope with.
import ./fleet
import ./questions { Drive, Fact, Ground, Trouble, Vehicle }

pub table Gear     | label: Str          | purpose: Str {
  jump_pack        | "Jump pack"         | "Starts a dead battery."
  lockout_kit      | "Lockout kit"       | "Opens a door without the key."
  fuel_can         | "Fuel can"          | "Holds enough to reach a pump."
  jack             | "Jack and wrench"   | "Puts on the caller's own spare."
  tire_rack        | "Rack of new tires" | "Mends a flat when there's no spare."
  nose_lift        | "Nose lift"         | "Lifts the front wheels only. The rear ones trail."
  wheel_lift       | "Wheel lift"        | "Lifts either end. The other end trails."
  dollies          | "Dollies"           | "Carry the trailing wheels, so none touch the road."
  shaft_tools      | "Driveshaft tools"  | "Disconnect driven wheels so that they can trail."
  deck             | "Tilting deck"      | "Carries the whole vehicle, once it's rolled aboard."
  skates           | "Skates"            | "Slide stuck wheels up the deck."
  bike_cradle      | "Bike cradle"       | "Holds a motorcycle upright."
  knobby_tires     | "Knobby tires"      | "Grip gravel and dirt."
  four_wheel_drive | "Four-wheel drive"  | "Gets through gravel, mud, sand and snow."
}

pub table Body  | label: Str {
  scooter       | "scooter"
  van           | "van"
  box_van       | "box van"
  pickup        | "pickup"
  bike_carrier  | "bike carrier"
  wrecker       | "wrecker"
  flatbed       | "flatbed"
  heavy_wrecker | "heavy wrecker"
}

pub table Paint | color: Literal {
  red           | "#ef4b45"
  coral         | "#ff8370"
  orange        | "#ff922b"
  yellow        | "#ffcb2e"
  lime          | "#a3d635"
  green         | "#3fa85a"
  mint          | "#62dbb0"
  teal          | "#14aab0"
  aqua          | "#55c8f2"
  blue          | "#3b82ee"
  lilac         | "#b69cf7"
  purple        | "#8457dd"
  magenta       | "#d846a8"
  pink          | "#ff9cc4"
}

// No cab has five spare seats, so "5 or more riders" can be judged without knowing how many more.
pub type Seats = Int where 0 <= it <= 4

pub data Truck {
  key number: Int,
  name: Text,
  role: Text,
  body: Body,
  paint: Paint,
  inches_tall: Int,
  seats: Seats = 0,
  max_pounds: Int = 0,
  minutes_away: Int,
  gear: List<Gear>,
  // What an old hand would tell a new dispatcher about it.
  lore: Text,
}

// A truck is saved as its number in the fleet.
pub Truck is StandIn {
  fn stand_in(self) -> Int { @number }

  fn from_stand_in(take number: Int) -> Truck? { fleet.numbered(number) }
}

pub fn Truck.has(self, gear: Gear) -> Bool { @gear.has(gear) }

// Whether this one fact is within the truck's limits. verdict.stet says when that matters.
pub fn Truck.accepts(self, fact: Fact) -> Bool {
  match fact {
    :trouble(trouble) => @fixes(trouble)
    :vehicle(vehicle) => @carries(vehicle)
    :ceiling(ceiling) => if ceiling.inches is some(inches) { @inches_tall < inches } else { true }
    :ground(ground) => @drives_on(ground)
    :wheels(wheels) => wheels == :rolling or @has(:dollies) or (@has(:deck) and @has(:skates))
    :drive(drive) => @protects(drive)
    :riders(riders) => riders.count <= @seats
  }
}

// A flat is the one trouble whose repair depends on the vehicle too.
pub fn Truck.mends(self, trouble: Trouble, vehicle: Vehicle) -> Bool {
  @fixes(trouble) and (not trouble.is_flat() or @changes_tires_on(vehicle))
}

pub fn Truck.changes_tires_on(self, vehicle: Vehicle) -> Bool {
  @has(:jack) and vehicle is :car | :suv
}

fn Truck.fixes(self, trouble: Trouble) -> Bool {
  match trouble {
    :battery => @has(:jump_pack)
    :lockout => @has(:lockout_kit)
    :fuel => @has(:fuel_can)
    :flat => @has(:jack)
    :no_spare => @has(:jack) and @has(:tire_rack)
    :breakdown => false
  }
}

fn Truck.carries(self, vehicle: Vehicle) -> Bool {
  vehicle.pounds <= @max_pounds and (vehicle != :motorcycle or @has(:bike_cradle))
}

fn Truck.drives_on(self, ground: Ground) -> Bool {
  ground == :pavement or @has(:four_wheel_drive) or (ground == :gravel and @has(:knobby_tires))
}

// Driven wheels that trail on the road turn the transmission, and wreck it.
fn Truck.protects(self, drive: Drive) -> Bool {
  if @has(:deck) or @has(:dollies) or @has(:shaft_tools) { return true }

  match drive {
    :front => @has(:wheel_lift) or @has(:nose_lift)
    :rear => @has(:wheel_lift)
    :all_wheel => false
  }
}
