import ./fleet { trucks }
import ./link

test "a workaround is offered only if it can be done, and would help" {
  expect ways_out(trucks, link.read("breakdown.suv.seven_feet.riders-4")) == [:taxi, :push]
  expect ways_out(trucks, link.read("breakdown.suv.seven_feet.riders-4.stuck")) == [:taxi]
  expect ways_out(trucks, link.read("breakdown.suv.six_feet.riders-4")) == [:push]
  expect ways_out(trucks, link.read("breakdown.motorhome.ten_feet")).is_empty()
}
