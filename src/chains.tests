import ./missions { Request }
import ./samples { Headroom, Sketch, ember, mission, request }
import ./newton

fn cheapest_alone(plan: Mission, route: [Planet]) -> Schedule? {
  var allowance = close_look_allowance
  cheapest(plan, route, none, edit allowance)
}

test "on short trips, no dates for two flybys are cheaper" (
  sketch: Sketch,
  choice: u8,
  headroom: Headroom?,
) {
  set_time_limit(120s)
  var plan =
    Sketch { ..sketch, window: sketch.window % 3, max_days: 1 + sketch.max_days % 9 }.mission()
  route = [plan.waypoints()[Int(choice) % 3], plan.home]
  plan.max_height = headroom?.above(route)
  var ranks = List<schedules.Rank>()
  for departure in plan.earliest..=plan.latest {
    for arrival in departure..=departure + plan.max_days {
      for first in departure + 1..arrival {
        for second in first + 1..arrival {
          trip = trips.plan(plan, route, [departure, first, second, arrival]) else continue
          ranks.push((trip.fuel(), trip.days(), departure))
        }
      }
    }
  }

  expect cheapest_alone(plan, route)?.rank() == ranks.min()
}

test "on long searches, refining a grid finds what a sweep of every day does" {
  set_time_limit(120s)
  asked = request("Haven", "Goliath", "2406-06-01", "2407-12-31")
  plan = mission(ember(), Request { ..asked, via: ["Veil", "Haven"] })
  last = plan.latest + plan.max_days
  expect last - plan.earliest > short_search_days

  found = cheapest_alone(plan, plan.routes[0]) else panic("there should be a trip")
  sweep = Sweep { mission: plan, planets: plan.planets_on(plan.routes[0]), ceiling: found.fuel }
  departures = grids.days_between(plan.earliest, plan.latest, _ => 1)
  all = sweep.run(departures, (_, start) => grids.days_between(start, last, _ => 1))
  expect all.filter_map(trip => trip?.rank()).min() == found.rank()
}

test "where the cheapest dates would pass below a safe height, others are found" {
  set_time_limit(120s)
  system = solar.parse(samples.ember_json.replace("200000", "20000000"))
  asked = request("Rime", "Cinder", "2411-03-10", "2411-03-10")
  plan = mission(system, Request { ..asked, via: ["Goliath", "Veil"] })
  route = plan.routes[0]
  found = cheapest_alone(plan, route) else panic("there should be a trip")
  trip = trips.plan(plan, route, found.dates) else panic("its dates should be clear")
  for at, leg in trip.legs {
    expect newton.nearest_pass(plan.star, trip.planets[at], leg, route[0]) > 20_000_000.0
  }

  careless = Sweep { mission: plan, planets: trip.planets, ceiling: found.fuel - 1 }
  expect Grid(plan, trip.planets, :close).sample(careless).any(cheaper => cheaper is not none)
}

test "a close look that runs out of its allowance stops early, and the usual grid finds the trip" {
  set_time_limit(120s)
  asked = request("Haven", "Goliath", "2407-03-25", "2407-03-25")
  plan = mission(ember(), Request { ..asked, via: ["Veil", "Haven"], max_days: 1100 })
  var ample = close_look_allowance
  found = cheapest(plan, plan.routes[0], none, edit ample)
  needed = close_look_allowance - ample

  var too_little = needed / 4
  expect found?.fuel == 4965 and cheapest(plan, plan.routes[0], none, edit too_little) == found
  expect -needed / 4 < too_little <= 0
}
