test "any call comes back from its link" (answers: List<Answer>, ways: List<Workaround>) {
  call = Call.of(answers).arranging(ways)
  expect read(write(call)).arranged() == call.arranged()
  expect read(write(call)).given() == call.given()
}

expect write(read("unsure-drive..hovercraft.car.riders-4.suv")) == "suv.unsure-drive.riders-4"
expect read("ten_feet").said(:ceiling)?.label() == "10 ft canopy"
expect read("").given().is_empty()
expect write(read("push.taxi.six_feet.stuck")) == "six_feet.stuck.taxi"
