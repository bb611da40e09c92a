// A truck's proportions. Every drawing is in inches, faces right, and has the road at y = 0, so
// what's above the road has a negative y.
import ../rules/truck { Body, Truck }

const beacon_height = 5

// `bed`, `cabin` and `hood` are lengths, from the back. `floor`, `belt` and `roof` are heights.
pub data Frame { bed: Int, cabin: Int, hood: Int, wheel: Int, floor: Int, belt: Int, roof: Int }

table bed_and_hood(body: Body) -> (Int, Int) {
  :scooter       => (40, 12)
  :van           => (66, 22)
  :box_van       => (108, 26)
  :pickup        => (76, 40)
  :bike_carrier  => (92, 30)
  :wrecker       => (84, 38)
  :flatbed       => (140, 38)
  :heavy_wrecker => (150, 56)
}

pub fn Frame.of(truck: Truck) -> Frame {
  (bed, hood) = bed_and_hood(truck.body)
  roof = (if truck.body == :box_van { 86 } else { truck.inches_tall }) - beacon_height
  lift = if truck.has(:four_wheel_drive) { 4 } else { 0 }
  wheel = roof / 8 + 5 + lift
  floor = wheel - 3 + lift * 2
  cabin = if truck.seats > 2 { 78 } else { 48 }
  Frame { bed, cabin, hood, wheel, floor, belt: floor + (roof - floor) * 58 / 100, roof }
}

pub fn Frame.nose(self) -> Int { @bed + @cabin + @hood }

// How far a wheel lift or a ramp sticks out behind x = 0.
pub fn overhang(truck: Truck) -> Int {
  match truck.body {
    :wrecker | :heavy_wrecker => 36
    :flatbed | :bike_carrier => 14
    else => 4
  }
}
