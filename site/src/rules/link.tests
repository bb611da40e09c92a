test "any call comes back from its link" (answers: List<Answer>) {
  call = Call.of(answers)
  expect read(write(call)).given() == call.given()
}

expect write(read("unsure-drive..hovercraft.car.riders-4.suv")) == "suv.unsure-drive.riders-4"
expect read("").given().is_empty()
