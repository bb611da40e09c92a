import json
import ./fleet { trucks }
import ./helpers { named }
import ./link

fn with_zip_out() -> Board {
  var board = Board()
  expect board.send(trucks, "a", named("Zip"), link.read("battery.pavement.unsure-drive.taxi"))
  board
}

test "only a free truck that will work is sent" {
  var board = with_zip_out()
  call = link.read("battery.open_sky.pavement")
  for name in ["Zip", "Pancake", "Jimmy"] { expect not board.send(trucks, "b", named(name), call) }
  expect board == with_zip_out() and board.free(trucks) == trucks[1..]

  expect board.remove("a") and not board.remove("a")
  expect board.send(trucks, "b", named("Zip"), call)
}

const saved = `{"jobs":[{"id":"a","truck":1,"call":"battery.pavement.unsure-drive.taxi"}]}`

test "a board is saved by its trucks' numbers and its calls' words" {
  expect json.encode(with_zip_out()) == saved
  expect json.try_decode<Board>(saved) == with_zip_out()
}

test "a saved board that's damaged, or that breaks a rule, can't be read" {
  (part, damage) = each(
    (`"truck":1`, `"truck":99`),
    (`"truck":1`, `"truck":3`),
    ("taxi", "tax"),
    (".pavement", ""),
    ("}]", `},{"id":"b","truck":1,"call":"lockout.pavement"}]`),
    ("}]", `},{"id":"a","truck":2,"call":"fuel.open_sky.pavement"}]`),
  )
  expect json.try_decode<Board>(saved.replace(part, damage)) is none
}
