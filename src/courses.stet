// Which direct flights could still beat the best one so far. A long limit on days has room for
// very many laps, but an orbit's period alone says how cheap it can be.
import math { tau }
import vectors { vec2 }
import ./lambert { Path }
import ./legs
import ./missions { Mission, TripDays }
import ./solar { Planet, Vector, seconds_per_day }

// The flights along one path that take from `fewest_days` to `most_days`.
pub data Course { path: Path, fewest_days: Size, most_days: TripDays }

// What a flight has to beat: its fuel, or else its days at the same fuel.
pub data Record { fuel: Int, days: TripDays }

// By a thousand laps a flight is all but as cheap as Hohmann's. But where even that many don't fill
// a day, no number of them comes near it, and each would have to be tried for every date.
pub fn most_laps(mission: Mission) -> Size {
  if 1000.0 * hohmann_period(mission) < 1.0 { 0 } else { 1000 }
}

// The courses with this many whole laps. If there are none, there are none with more.
pub fn worth_trying(mission: Mission, laps: Size, record: Record?) -> List<Course> {
  fuel = record?.fuel else Int.max_value()
  var limit = mission.max_days
  if record is some(best) and least_fuel(mission, hohmann_period(mission)) == best.fuel {
    limit = best.days
  }

  shortest = furthest_period(mission, fuel, 0.0) * F64(laps)
  longest = furthest_period(mission, fuel, max(F64(limit), hohmann_period(mission))) * F64(laps + 1)
  if shortest > F64(limit) { return [] }

  // A probe that goes against the planets meets each one faster than it circles.
  against = fuel_for(mission, mission.home.velocity(), mission.destination.velocity())
  lambert.paths_with(laps)
    .filter(path => not path.is_clockwise or against <= fuel)
    .map(path => Course {
      path,
      fewest_days: shortest.floor().to_int_clamped(0, limit),
      most_days: longest.ceil().to_int_clamped(1, limit),
    })
}

fn hohmann_period(mission: Mission) -> F64 {
  2.0 * legs.hohmann_days(mission.star, mission.home, mission.destination)
}

// No orbit is cheaper than Hohmann's, and the least fuel only rises as the period moves away from
// that one's. So this finds how far toward `end` it can move before `fuel` is too little.
fn furthest_period(mission: Mission, fuel: Int, end: F64) -> F64 {
  var inside = hohmann_period(mission), outside = end
  for _ in 0..50 {
    middle = (inside + outside) / 2.0
    is_enough = least_fuel(mission, middle) is some(least) and least <= fuel
    if is_enough { inside = middle } else { outside = middle }
  }

  outside
}

// The fuel for the cheapest orbit that takes `days` for a lap, if it's large enough to reach both
// planets. That's the roundest, which only grazes the orbit of one.
fn least_fuel(mission: Mission, days: F64) -> Int? {
  gravity = mission.star.gravity
  axis = (gravity * (days * seconds_per_day / tau).powi(2)).cbrt()
  leaving = try speed_at(mission.home, gravity, axis)
  arriving = try speed_at(mission.destination, gravity, axis)
  momentum = min(leaving * mission.home.orbit_radius, arriving * mission.destination.orbit_radius)
  fuel_for(
    mission,
    seen_from(mission.home, leaving, momentum),
    seen_from(mission.destination, arriving, momentum),
  )
}

fn speed_at(planet: Planet, gravity: F64, axis: F64) -> F64? {
  squared = gravity * (2.0 / planet.orbit_radius - 1.0 / axis)
  if squared >= 0.0 { squared.sqrt() } else { none }
}

fn seen_from(planet: Planet, speed: F64, momentum: F64) -> Vector {
  along = momentum / planet.orbit_radius
  vec2(max(speed * speed - along * along, 0.0).sqrt(), along) - planet.velocity()
}

fn fuel_for(mission: Mission, leaving: Vector, arriving: Vector) -> Int {
  capture = if mission.stops { legs.capture_fuel(mission.destination, arriving) } else { 0 }
  legs.launch_fuel(mission.home, leaving) + capture
}
