import ./fleet { trucks }
import ./link

// The ways out that are offered, and the question that's asked.
fn advice(call: Str) -> (List<WayOut>, Question?) {
  (
    ways_out(trucks, link.read(call), :in_the_running),
    question_before_push(trucks, link.read(call)),
  )
}

test "a workaround is offered only if it can be done, and would help" {
  expect advice("breakdown.suv.seven_feet.riders-4.rolling.pavement") == ([:taxi, :push], none)
  expect advice("breakdown.suv.seven_feet.riders-4.stuck") == ([:taxi], none)
  expect advice("breakdown.suv.six_feet.riders-4.rolling.pavement") == ([:push], none)
  expect advice("breakdown.motorhome.ten_feet") == ([], none)
}

test "a push waits until the wheels are known to roll" {
  expect advice("breakdown.suv.six_feet.pavement.riders-1.unsure-wheels") == ([], some(:wheels))
  expect advice("breakdown.suv.seven_feet.riders-4") == ([:taxi], some(:wheels))
  expect advice("breakdown.suv.six_feet.riders-4") == ([], some(:wheels))
}

test "a push waits until the vehicle is known not to be a motorhome" {
  expect advice("no_spare.six_feet.gravel.rolling.riders-2") == ([], some(:vehicle))
  expect advice("no_spare.six_feet.gravel.rolling.riders-2.car") == ([:push], none)
}

test "a push waits until the ground is known to be firm" {
  expect advice("breakdown.suv.six_feet.rolling.riders-1.mud") == ([], none)
  expect advice("breakdown.suv.six_feet.rolling.riders-1") == ([], some(:ground))
  expect advice("breakdown.suv.six_feet.rolling.riders-1.gravel") == ([:push], none)
}

test "a taxi and a push are offered together when neither would do alone" {
  expect advice("breakdown.suv.six_feet.pavement.riders-5.rolling") == ([:both], none)
  expect advice("breakdown.suv.six_feet.pavement.riders-5") == ([], some(:wheels))
  expect advice("breakdown.suv.six_feet.pavement.riders-5.stuck") == ([], none)
  expect advice("breakdown.suv.six_feet.pavement.riders-5.rolling.taxi") == ([:push], none)
  expect advice("breakdown.suv.seven_feet.pavement.riders-5") == ([:taxi], none)
}
