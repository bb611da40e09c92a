import ./fleet { trucks }
import ./helpers { knowing, named, on_the_street }
import ./questions { Fact }

test "trucks that fix it on the spot come before nearer ones that would tow" {
  call = knowing(
    on_the_street
      + [Fact.trouble(:no_spare), Fact.vehicle(:suv), Fact.riders(:two), Fact.wheels(:rolling)]
  )
  expect group(trucks, call, :will_work).map(truck => truck.name)
    == ["Donut", "Pancake", "Waffle", "Mudlark", "Duchess"]
  expect best(trucks, call)?.name == "Donut"
  expect best(trucks, Call()) is none
}

test "a truck that only might fix it gets no head start" {
  call = knowing([:ceiling(:six_feet), :ground(:pavement)])
  far_scooter = Truck { ..named("Zip"), minutes_away: 60 }
  expect group([far_scooter, named("Limbo")], call, :might_work).map(truck => truck.name)
    == ["Limbo", "Zip"]
}

test "of two trucks that are as good and as near, the one that's listed first is recommended" {
  call = knowing(on_the_street + [Fact.trouble(:battery)])
  (zip, sparky) = (named("Zip"), Truck { ..named("Sparky"), minutes_away: 9 })
  expect best([zip, sparky], call)?.name == "Zip" and best([sparky, zip], call)?.name == "Sparky"
  expect best([], call) is none
}

test "a choice's count replaces the present answer to its question" {
  call = knowing([:ceiling(:six_feet)])
  expect count_after(trucks, call, :known(:ceiling(:six_feet)), :ruled_out) == 10
  expect count_after(trucks, call, :known(:ceiling(:ten_feet)), :ruled_out) == 1
  expect count_after(trucks, call, :not_sure(:ceiling), :ruled_out) == 0
}
