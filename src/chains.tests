import ./any_missions { EmberMission, Headroom }
import ./missions { Request }
import ./newton
import ./samples { ember, request }

fn cheapest_alone(mission: Mission, route: [Planet]) -> Schedule? {
  var allowance = close_look_allowance
  cheapest(mission, route, none, edit allowance)
}

test "on short trips, no dates for two flybys are cheaper" (
  sketch: EmberMission,
  choice: u8,
  headroom: Headroom?,
) {
  set_time_limit(120s)
  var mission = sketch.shortened(most_window: 2, most_days: 9).mission()
  route = [mission.waypoints()[Int(choice) % 3], mission.home]
  mission.max_height = headroom?.above(route)
  var ranks = List<schedules.Rank>()
  for departure in mission.earliest..=mission.latest {
    for arrival in departure..=departure + mission.max_days {
      for first in departure + 1..arrival {
        for second in first + 1..arrival {
          trip = trips.plan(mission, route, [departure, first, second, arrival]) else continue
          ranks.push((trip.fuel(), trip.days(), departure))
        }
      }
    }
  }

  expect cheapest_alone(mission, route)?.rank() == ranks.min()
}

test "on long searches, refining a grid finds what a sweep of every day does" {
  set_time_limit(120s)
  asked = request("Haven", "Goliath", "2406-06-01", "2407-12-31")
  mission = samples.mission(ember(), Request { ..asked, via: ["Veil", "Haven"] })
  last = mission.latest + mission.max_days
  expect last - mission.earliest > short_search_days

  found = cheapest_alone(mission, mission.routes[0]) else panic("there should be a trip")
  sweep = Sweep { mission, planets: mission.planets_on(mission.routes[0]), ceiling: found.fuel }
  departures = grids.days_between(mission.earliest, mission.latest, _ => 1)
  all = sweep.run(departures, (_, start) => grids.days_between(start, last, _ => 1))
  expect all.filter_map(trip => trip?.rank()).min() == found.rank()
}

test "where the cheapest dates would pass below a safe height, others are found" {
  set_time_limit(120s)
  system = solar.parse(samples.ember_json.replace("200000", "20000000"))
  asked = request("Rime", "Cinder", "2411-03-10", "2411-03-10")
  mission = samples.mission(system, Request { ..asked, via: ["Goliath", "Veil"] })
  route = mission.routes[0]
  found = cheapest_alone(mission, route) else panic("there should be a trip")
  trip = trips.plan(mission, route, found.dates) else panic("its dates should be clear")
  for at, leg in trip.legs {
    expect newton.nearest_pass(mission.star, trip.planets[at], leg, route[0]) > 20_000_000.0
  }

  careless = Sweep { mission, planets: trip.planets, ceiling: found.fuel - 1 }
  expect Grid(mission, trip.planets, :close).sample(careless).any(cheaper => cheaper is not none)
}

test "a close look that runs out of its allowance stops early, and the usual grid finds the trip" {
  set_time_limit(120s)
  asked = request("Haven", "Goliath", "2407-03-25", "2407-03-25")
  mission = samples.mission(ember(), Request { ..asked, via: ["Veil", "Haven"], max_days: 1100 })
  var ample = close_look_allowance
  found = cheapest(mission, mission.routes[0], none, edit ample)
  needed = close_look_allowance - ample

  var too_little = needed / 4
  expect found?.fuel == 4965
    and cheapest(mission, mission.routes[0], none, edit too_little) == found
  expect -needed / 4 < too_little <= 0
}
