import vectors { vec2 }
import ./any_missions { EmberMission, InventedMission, Percent, with_wide_berth }
import ./newton
import ./samples { request, sol }
import ./trips

// The least fuel of any flight that keeps clear, and the fewest days at that cost.
fn best_of_all(mission: Mission) -> (Int, Int)? {
  // The smallest orbit that reaches the outer planet falls straight from there to the star.
  quickest_lap = max(mission.home.year_in_days(), mission.destination.year_in_days()) / 8.0.sqrt()
  var costs = List<(Int, Leg)>()
  for start in mission.earliest..=mission.latest {
    for end in start + 1..=start + mission.max_days {
      for laps in 0..=mission.max_days {
        flights = lambert.paths_with(laps).filter_map(path => {
          legs.connect(mission.star, mission.home, start, mission.destination, end, path)
        })

        for leg in flights {
          capture = if mission.stops {
            legs.capture_fuel(mission.destination, leg.arriving)
          } else {
            0
          }

          costs.push((legs.launch_fuel(mission.home, leg.leaving) + capture, leg))
        }

        if F64(laps + 1) * quickest_lap > F64(end - start) { break }
      }
    }
  }

  costs.sort_by(((fuel, leg)) => (fuel, leg.days()))
  (least, clear) = try costs.first_where(((_, leg)) => {
    trips.keeps_clear(mission.star, [mission.home, mission.destination], mission.home, leg)
  })

  (least, clear.days())
}

fn best_found(mission: Mission) -> (Int, Int)? {
  cheapest(mission).map(flight => (flight.fuel, flight.leg.days()))
}

test "the search finds Hohmann's transfer to Mars in 2003" {
  flight = cheapest(samples.mission(sol(), request("Earth", "Mars", "2003-01-01", "2003-12-31")))
    else panic("there should be a flight")
  expect flight.fuel == 3591 + 674
  expect 250 <= flight.leg.days() <= 260
}

test "no pair of dates is cheaper than the search's" (sketch: EmberMission) {
  set_time_limit(120s)
  mission = sketch.mission()
  expect best_found(mission) == best_of_all(mission)
}

test "no date is cheaper in an invented system, with the usual limit or another" (
  sketch: InventedMission,
  limit: Percent,
) {
  set_time_limit(120s)
  usual = sketch.mission()
  other = Mission { ..usual, max_days: (usual.max_days * limit).ceil_div(100) }
  expect best_found(usual) == best_of_all(usual)
  expect best_found(other) == best_of_all(other)
}

fn with_wide_berths(mission: Mission, home: Percent?, destination: Percent?) -> Mission {
  Mission {
    ..mission,
    home: home.map(share => with_wide_berth(mission.home, share)) else mission.home,
    destination: destination.map(share => with_wide_berth(mission.destination, share))
      else mission.destination,
  }
}

fn check_cheapest_clear(mission: Mission) {
  flight = cheapest(mission)
  if flight is some(found) {
    for planet in [mission.home, mission.destination] {
      // A probe that barely pauses as it leaves a planet, or nears it, isn't making another pass.
      waver = 0.001 * planet.orbit_radius
      expect newton.nearest_pass(mission.star, mission.home, found.leg, planet, waver)
        >= planet.radius + planet.safe_height
    }
  }

  expect flight.map(found => (found.fuel, found.leg.days())) == best_of_all(mission)
}

test "where safe heights are in the way, the flight is the cheapest that keeps clear" (
  sketch: EmberMission,
  home: Percent?,
  destination: Percent?,
) {
  set_time_limit(120s)
  mission = EmberMission { ..sketch, window: sketch.window % 5 }.mission()
  check_cheapest_clear(with_wide_berths(mission, home, destination))
}

test "in an invented system too, the flight is the cheapest that keeps clear" (
  sketch: InventedMission,
  home: Percent?,
  destination: Percent?,
) {
  set_time_limit(120s)
  check_cheapest_clear(with_wide_berths(sketch.mission(), home, destination))
}

// A probe that's let go from home. Its speed is a share of home's, its heading is in degrees from
// home's, and it coasts for tenths of home's year.
data Coast { speed: Percent, heading: Int where -180 <= it <= 180, tenths: Int where 1 <= it <= 80 }

// The goal is put wherever the probe ends up, so this flight owes nothing to the program's solver.
test "no flight that Newton's law allows is cheaper than the search's" (
  sketch: InventedMission,
  coast: Coast,
) {
  set_time_limit(120s)
  usual = sketch.mission()
  home = usual.home
  days = (home.year_in_days() * F64(coast.tenths) / 10.0).ceil().to_int_clamped(1, 2_000_000)
  heading = F64(coast.heading).to_radians()
  velocity = vec2(heading.sin(), heading.cos()) * (home.orbit_speed * F64(coast.speed) / 100.0)
  leaving = velocity - home.velocity()
  start = newton.seen_from_star(usual.star, home, usual.earliest, leaving)

  // A probe that drops straight into the star can't be followed.
  if velocity.y.abs() < 0.01 * home.orbit_speed { return }
  end = newton.fly(
    usual.star.gravity,
    home.position_on(usual.earliest),
    start,
    F64(days) * 86_400.0,
  )
  if end.lowest < 1.01 * usual.star.radius { return }

  radius = end.position.length()
  goal = solar.Planet {
    ..usual.destination,
    orbit_radius: radius,
    orbit_speed: (usual.star.gravity / radius).sqrt(),
    epoch: usual.earliest + days,
    angle_at_epoch: end.position.y.atan2(end.position.x),
  }

  arriving = end.velocity - newton.seen_from_star(usual.star, goal, goal.epoch, vec2(0.0, 0.0))
  capture = if usual.stops { legs.capture_fuel(goal, arriving) } else { 0 }
  fuel = legs.launch_fuel(home, leaving) + capture

  // Only a flight that keeps clear has to be beaten. The test's steps may put a pass a little far.
  leg = Leg { start: usual.earliest, end: goal.epoch, leaving, arriving }
  for planet in [home, goal] {
    nearest = newton.nearest_pass(usual.star, home, leg, planet)
    if nearest < planet.safe_radius() + 0.002 * planet.orbit_radius { return }
  }

  // Either burn may be rounded the other way.
  mission = Mission { ..usual, destination: goal, max_days: days + each(0, days / 5) }
  expect cheapest(mission) is some(flight) and flight.fuel <= fuel + 2
}

test "no flight arrives after the calendar ends" {
  expect cheapest(samples.mission(sol(), request("Earth", "Mars", "9999-12-31", "9999-12-31")))
    is none
  flight = cheapest(samples.mission(sol(), request("Earth", "Mars", "9999-12-30", "9999-12-31")))
  expect flight?.leg.days() == 1
}

test "rounding doesn't hide the bottom of a shallow dip" {
  mission = EmberMission {
    home: 2,
    destination: 3,
    start: 6,
    window: 2,
    max_days: 898,
    stops: true,
  }.mission()

  expect cheapest(mission)?.fuel == 7753
}

test "of two dips that are days apart, the deeper is found" {
  sketch = EmberMission { home: 2, destination: 0, start: 5, window: 0, max_days: 1, stops: false }
  expect best_found(Mission { ..sketch.mission(), max_days: 1176 }) == (5660, 1109)
}

test "no date is cheaper where there's time for dozens of laps" (sketch: EmberMission) {
  set_time_limit(120s)
  mission = Mission {
    ..EmberMission { ..sketch, window: 0 }.mission(),
    max_days: 3 * sketch.max_days,
  }

  expect best_found(mission) == best_of_all(mission)
}

// Two planets around a star that fills half of the inner one's orbit.
fn around_giant(scale: F64, max_days: Int) -> Mission {
  system = solar.parse("""
    \{"epoch": "2400-01-01", "star": \{"name": "S", "mass_suns": 0.36, "radius_km": {1.44e9 * scale}},
    "planets": [
    \{"name": "A", "orbit_au": {19.762 * scale}, "angle_degrees": 166,
      "mass_earths": 1.656, "radius_km": 7635, "safe_height_km": 19706},
    \{"name": "B", "orbit_au": {11.289 * scale}, "angle_degrees": 257,
      "mass_earths": 0.346, "radius_km": 4414, "safe_height_km": 4570}]}
    """) catch e {
    panic("{e.message}")
  }

  Mission { ..samples.mission(system, request("A", "B", "2400-01-01", "2400-01-01")), max_days }
}

test "a quick flight is found when the star blocks all the slower ones" {
  // In the larger system, a flight of one day would outrun light.
  mission = each(around_giant(1.0, 8000), around_giant(9.0, 200_000))
  expect best_found(mission) is not none
  expect best_found(mission) == best_of_all(mission)
}
