import ./any_missions { EmberMission, Headroom }
import ./newton
import ./samples { date, request, sol }
import ./solar { Day }

// Plans every trip that the mission allows.
fn least_fuel_of_all(mission: Mission) -> Int? {
  var costs = List<Int>()
  for via in mission.waypoints() {
    for departure in mission.earliest..=mission.latest {
      for arrival in departure + 2..=departure + mission.max_days {
        for encounter in departure + 1..arrival {
          trip = trips.plan(mission, [via], [departure, encounter, arrival]) else continue
          costs.push(trip.fuel())
        }
      }
    }
  }

  costs.min()
}

test "the search finds Voyager's window of 1977, by way of Jupiter" {
  asked = request("Earth", "Saturn", "1977-01-01", "1977-12-31")
  trip = cheapest(samples.mission(sol(), missions.Request {
    ..asked,
    max_days: 1460,
    stops: false,
  })) else panic("there should be a trip")

  expect trip.planets[1].name == "Jupiter"
  expect date("1977-08-15").day_number() <= trip.departure() <= date("1977-09-20").day_number()
  expect trip.flybys[0].fuel < 50
  expect 7.0 < trip.encounters()[0].speed_after() - trip.encounters()[0].speed_before() < 13.0
}

test "on short trips, where the grid has every day, no dates are cheaper" (sketch: EmberMission) {
  mission = sketch.shortened(most_window: 3, most_days: 40).mission()
  expect cheapest(mission)?.fuel() == least_fuel_of_all(mission)
}

// The limit may be below the safe heights of the other planets.
test "on short trips under a limit on height, no dates or planet are cheaper" (
  sketch: EmberMission,
  headroom: Headroom,
) {
  set_time_limit(120s)
  var mission = sketch.shortened(most_window: 3, most_days: 40).mission()
  km = headroom.above(mission.routes[0])
  mission.max_height = km
  trip = cheapest(mission)
  expect trip?.fuel() == least_fuel_of_all(mission)
  if trip is some(found) {
    expect found.planets[1].safe_height <= found.flybys[0].height <= F64(km)
  }
}

test "a route has no trip if the limit on height is below one of its safe heights" {
  via: List<Text> = each(["Veil"], ["Veil", "Haven"], ["Cinder", "Veil"])
  (safe_height, km, has_trip) =
    each(("400", 400, true), ("400", 399, false), ("399.5", 400, true), ("400.5", 400, false))
  system = solar.parse(
    samples.ember_json.replace(`"safe_height_km": 400`, "\"safe_height_km\": {safe_height}")
  )

  // The destination's own safe height is far above the limit.
  asked = request("Haven", "Goliath", "2407-03-25", "2407-03-25")
  trip = cheapest(samples.mission(system, missions.Request {
    ..asked,
    via,
    max_days: 60,
    max_height: km,
  }))

  expect (trip is not none) == has_trip
  if trip is some(found) {
    expect found.encounters().all(pass => pass.via.safe_height <= pass.flyby.height <= F64(km))
  }
}

test "a trip keeps to the dates and the safe height, and its days add up" (sketch: EmberMission) {
  set_time_limit(120s)
  mission = sketch.mission()
  trip = cheapest(mission) else {
    expect least_fuel_of_all(mission) is none
    return
  }

  expect mission.earliest <= trip.departure() <= mission.latest
  expect trip.legs[0].days() + trip.legs[1].days() == trip.days() <= mission.max_days
  expect trip.flybys[0].height >= trip.planets[1].safe_height
}

test "the probe doesn't pass below the safe height before or after the flyby" {
  system = solar.parse(samples.ember_json.replace("200000", "20000000"))
  asked = request("Rime", "Veil", "2410-02-03", "2410-02-03")
  mission = samples.mission(system, missions.Request { ..asked, via: ["Goliath"] })
  trip = cheapest(mission) else panic("there should be a trip")
  (from, leg) = each((mission.home, trip.legs[0]), (trip.planets[1], trip.legs[1]))
  expect newton.nearest_pass(mission.star, from, leg, trip.planets[1]) > 20_000_000.0
}

test "no trip arrives after the calendar ends" {
  expect cheapest(samples.mission(sol(), request("Earth", "Mars", "9999-12-30", "9999-12-31")))
    is none
  expect cheapest(samples.mission(sol(), request("Earth", "Mars", "9999-12-29", "9999-12-31")))
      ?.days()
    == 2
}

test "there's no trip if every arc that's quick enough would go through the star" {
  mission = EmberMission {
    home: 3,
    destination: 0,
    start: 0,
    window: 0,
    max_days: 10,
    stops: false,
  }.mission()

  expect cheapest(mission) is none and least_fuel_of_all(mission) is none
}

test "allowing more flybys never gives a dearer trip, or none where there was one" (
  sketch: EmberMission,
  headroom: Headroom?,
) {
  set_time_limit(120s)
  small = sketch.shortened(most_window: 2, most_days: 12)
  max_height = headroom?.above(small.mission().routes[0])
  costs = [1, 2, 3].map(most => {
    cheapest(Mission { ..small.mission(flybys: most), max_height })?.fuel() else Int.max_value()
  })

  expect costs[0] >= costs[1] >= costs[2]
}

test "finding a route gives the cheapest trip that naming each one does" {
  set_time_limit(120s)
  asked = request("Haven", "Cinder", "2408-08-06", "2408-08-06")
  mission = samples.mission(samples.ember(), missions.Request { ..asked, flybys: 2, max_days: 280 })
  named =
    mission.routes.filter_map(route => cheapest(Mission { ..mission, routes: [route] })?.fuel())
  trip = cheapest(mission) else panic("there should be a trip")
  expect trip.fuel() == named.min() and trip.flybys.size == 2
}

// Trips from Haven to Goliath by their fuel, which take `days` and leave on each of many dates.
fn trips_by_fuel(via: [Str], days: Int) -> Map<Int, Trip> {
  asked = request("Haven", "Goliath", "2400-01-01", "2404-12-31")
  mission =
    samples.mission(samples.ember(), missions.Request { ..asked, via: via.map(name => copy name) })
  var found = Map<Int, Trip>()
  for departure in mission.earliest..=mission.latest {
    dates = List.filled_by(via.size + 1, at => Day(departure + 150 * at)) + [Day(departure + days)]
    trip = trips.plan(mission, mission.routes[0], dates) else continue
    found[trip.fuel()] = trip
  }

  found
}

test "of trips that cost the same, the shorter wins, and then the one with fewer flybys" {
  (winners, losers) = if each(true, false) {
    (trips_by_fuel(["Veil", "Haven"], 899), trips_by_fuel(["Veil"], 900))
  } else {
    (trips_by_fuel(["Veil"], 900), trips_by_fuel(["Veil", "Haven"], 900))
  }

  fuel = winners.keys().first_where(cost => losers.has(cost)) else panic("some should tie")
  (winner, loser) = (copy winners.get(fuel), copy losers.get(fuel))
  expect better(winner, loser) == winner and better(loser, winner) == winner
}
