// What a dispatcher asks, and the facts that a caller can give in reply.

// The order is the one that a conversation would take, and it breaks ties between suggestions.
pub table Question | topic: Str      | wording: Str {
  trouble          | "Trouble"       | "What's wrong with it?"
  vehicle          | "Vehicle"       | "What are you driving?"
  ceiling          | "Ceiling"       | "How low is the ceiling?"
  ground           | "Ground"        | "What is it parked on?"
  wheels           | "Rolling"       | "Do the wheels roll?"
  drive            | "Driven wheels" | "Which wheels are driven?"
  riders           | "Riders"        | "If we tow, who needs a lift?"
}

// A label also names the answer that ruled a truck out, so it has to make sense by itself.
pub table Trouble | label: Str {
  battery         | "Dead battery"
  lockout         | "Locked out"
  fuel            | "Out of gas"
  flat            | "Flat, has a spare"
  no_spare        | "Flat, no spare"
  breakdown       | "Breakdown or crash"
}

pub fn Trouble.is_flat(self) -> Bool { self is :flat | :no_spare }

// Each kind of vehicle is taken to weigh as much as the heaviest of its kind.
pub table Vehicle | label: Str      | pounds: Int {
  motorcycle      | "Motorcycle"    | 1_000
  car             | "Car"           | 5_000
  suv             | "SUV or pickup" | 7_500
  motorhome       | "Motorhome"     | 20_000
}

pub table Ceiling | label: Str      | inches: Int? {
  open_sky        | "Open sky"      | none
  twelve_feet     | "12 ft canopy"  | 144
  ten_feet        | "10 ft canopy"  | 120
  eight_feet      | "8 ft garage"   | 96
  seven_feet      | "7 ft garage"   | 84
  six_feet        | "6 ft basement" | 72
}

pub table Ground | label: Str {
  pavement       | "Pavement"
  gravel         | "Gravel or dirt"
  mud            | "Mud, sand or snow"
}

pub table Wheels | label: Str {
  rolling        | "Wheels roll"
  stuck          | "Wheels won't roll"
}

pub table Drive | label: Str {
  front         | "Front-wheel drive"
  rear          | "Rear-wheel drive"
  all_wheel     | "All-wheel drive"
}

pub table Riders | label: Str         | count: Int {
  nobody         | "No riders"        | 0
  one            | "1 rider"          | 1
  two            | "2 riders"         | 2
  three          | "3 riders"         | 3
  four           | "4 riders"         | 4
  crowd          | "5 or more riders" | 5
}

pub type Fact =
  | trouble(Trouble)
  | vehicle(Vehicle)
  | ceiling(Ceiling)
  | ground(Ground)
  | wheels(Wheels)
  | drive(Drive)
  | riders(Riders)

pub fn Fact.question(self) -> Question {
  match self {
    :trouble(_) => :trouble
    :vehicle(_) => :vehicle
    :ceiling(_) => :ceiling
    :ground(_) => :ground
    :wheels(_) => :wheels
    :drive(_) => :drive
    :riders(_) => :riders
  }
}

pub fn Fact.label(self) -> Text {
  match self {
    :trouble(trouble) => trouble.label
    :vehicle(vehicle) => vehicle.label
    :ceiling(ceiling) => ceiling.label
    :ground(ground) => ground.label
    :wheels(wheels) => wheels.label
    :drive(drive) => drive.label
    :riders(riders) => riders.label
  }
}

// Every fact that answers this question.
pub fn Question.facts(self) -> List<Fact> {
  claim every fact: Fact { result.has(fact) == (fact.question() == self) }

  // A repeated choice would count twice in a question's average.
  claim every later in 0..result.size {
    every earlier in 0..later { result[earlier] != result[later] }
  }

  match self {
    :trouble => Trouble.all.map(trouble => Fact.trouble(trouble))
    :vehicle => Vehicle.all.map(vehicle => Fact.vehicle(vehicle))
    :ceiling => Ceiling.all.map(ceiling => Fact.ceiling(ceiling))
    :ground => Ground.all.map(ground => Fact.ground(ground))
    :wheels => Wheels.all.map(wheels => Fact.wheels(wheels))
    :drive => Drive.all.map(drive => Fact.drive(drive))
    :riders => Riders.all.map(riders => Fact.riders(riders))
  }
}

// The whole truth about a breakdown, which the driver finds on arriving.
pub data Situation {
  trouble: Trouble,
  vehicle: Vehicle,
  ceiling: Ceiling,
  ground: Ground,
  wheels: Wheels,
  drive: Drive,
  riders: Riders,
}

pub fn Situation.fact(self, question: Question) -> Fact {
  claim result.question() == question

  match question {
    :trouble => :trouble(@trouble)
    :vehicle => :vehicle(@vehicle)
    :ceiling => :ceiling(@ceiling)
    :ground => :ground(@ground)
    :wheels => :wheels(@wheels)
    :drive => :drive(@drive)
    :riders => :riders(@riders)
  }
}
