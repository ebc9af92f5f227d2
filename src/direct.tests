import ./samples { Sketch, mission, request, sol }

fn least_fuel_of_all(plan: Mission) -> Int? {
  var costs = List<Int>()
  for start in plan.earliest..=plan.latest {
    for end in start + 1..=start + plan.max_days {
      leg = legs.connect(plan.star, plan.home, start, plan.destination, end) else continue
      capture = if plan.stops { legs.capture_fuel(plan.destination, leg.arriving) } else { 0 }
      costs.push(legs.launch_fuel(plan.home, leg.leaving) + capture)
    }
  }

  costs.min()
}

test "the search finds Hohmann's transfer to Mars in 2003" {
  flight = cheapest(mission(sol(), request("Earth", "Mars", "2003-01-01", "2003-12-31")))
    else panic("there should be a flight")
  expect flight.fuel == 3591 + 674
  expect 250 <= flight.leg.days() <= 260
}

test "no pair of dates is cheaper than the search's" (sketch: Sketch) {
  set_time_limit(120s)
  plan = sketch.mission()
  expect cheapest(plan)?.fuel == least_fuel_of_all(plan)
}

test "no flight arrives after the calendar ends" {
  expect cheapest(mission(sol(), request("Earth", "Mars", "9999-12-31", "9999-12-31"))) is none
  flight = cheapest(mission(sol(), request("Earth", "Mars", "9999-12-30", "9999-12-31")))
  expect flight?.leg.days() == 1
}

test "rounding doesn't hide the bottom of a shallow dip" {
  plan =
    Sketch { home: 2, destination: 3, start: 6, window: 2, max_days: 898, stops: true }.mission()
  expect cheapest(plan)?.fuel == 7753
}
