import ./fleet { trucks }
import ./helpers { knowing, on_the_street }
import ./questions { Fact }

test "trucks that fix it on the spot come before nearer ones that would tow" {
  call = knowing(
    on_the_street
      + [Fact.trouble(:no_spare), Fact.vehicle(:suv), Fact.riders(:two), Fact.wheels(:rolling)]
  )
  expect group(trucks, call, :will_work).map(truck => truck.name)
    == ["Donut", "Pancake", "Waffle", "Mudlark", "Duchess"]
  expect best(trucks, call)?.name == "Donut"
  expect best(trucks, Call()) is none
}

test "a choice's count replaces the present answer to its question" {
  call = knowing([:ceiling(:six_feet)])
  expect count_after(trucks, call, :known(:ceiling(:six_feet)), :ruled_out) == 10
  expect count_after(trucks, call, :known(:ceiling(:ten_feet)), :ruled_out) == 1
  expect count_after(trucks, call, :not_sure(:ceiling), :ruled_out) == 0
}
