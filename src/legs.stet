// One coast from planet to planet, and the fuel for starting and stopping.
import math { pi, tau }
import vectors { vec2 }
import ./coasts { Coast }
import ./lambert { Path }
import ./solar { Day, Planet, Star, Vector, light_speed, seconds_per_day }

// A speed change from the engine, in meters per second. Whole numbers keep the printed parts equal
// to the printed total.
pub type Fuel = Int where 0 <= it <= 1_000_000_000_000

// The velocities are as seen from the planet at each end: x is away from the star, and y is along
// the planet's orbit.
pub data Leg { start: Day, end: Day, leaving: Vector, arriving: Vector } where start < end

pub fn Leg.days(self) -> Int { @end - @start }

// The leg as the star sees it, in the map's directions.
pub fn Leg.coast(self, star: Star, from: Planet) -> Coast {
  position = from.position_on(@start)
  velocity = (@leaving + from.velocity()).rotate(position / from.orbit_radius)
  Coast { gravity: star.gravity, position, velocity }
}

// There's no leg if the probe would have to go through the star, or faster than light.
pub fn connect(
  star: Star,
  from: Planet,
  start: Day,
  to: Planet,
  end: Day,
  path: Path = Path {},
) -> Leg? {
  claim if result is some(leg) { leg.start == start and leg.end == end }

  if end <= start { return none }
  angle = (to.angle_on(end) - from.angle_on(start)).floor_mod(tau)
  seconds = F64(end - start) * seconds_per_day
  arc = try lambert.solve(star.gravity, from.orbit_radius, to.orbit_radius, angle, seconds, path)
  is_possible = arc.start.length() < light_speed and arc.end.length() < light_speed
  flown = tau * F64(path.laps) + path.last_turn(angle)
  if not is_possible or hits_star(star, from.orbit_radius, arc.start, flown) { return none }

  Leg { start, end, leaving: arc.start - from.velocity(), arriving: arc.end - to.velocity() }
}

// The leg is the one that `connect` gives for these planets on its own two days.
pub spec fn Leg.joins(self, star: Star, from: Planet, to: Planet, path: Path) -> Bool {
  connect(star, from, @start, to, @end, path) is some(leg) and identical(leg, self)
}

// Both ends are outside the star, so the arc only hits it if it passes a periapsis that's inside.
fn hits_star(star: Star, radius: F64, velocity: Vector, angle: F64) -> Bool {
  momentum = radius * velocity.y.abs()
  eccentricity = vec2(velocity.y.abs(), velocity.x) * (momentum / star.gravity) - vec2(1.0, 0.0)
  periapsis = momentum * momentum / star.gravity / (1.0 + eccentricity.length())
  periapsis <= star.radius and eccentricity.y.atan2(eccentricity.x).floor_mod(tau) + angle >= tau
}

// The length of Hohmann's transfer, the cheapest direct flight when the planets line up for it.
pub fn hohmann_days(star: Star, from: Planet, to: Planet) -> F64 {
  axis = (from.orbit_radius + to.orbit_radius) / 2.0
  pi * (axis * axis * axis / star.gravity).sqrt() / seconds_per_day
}

// Rounds a speed change in km/s up, so that none of it is free.
pub fn charge(speed_change: F64) -> Fuel {
  claim F64(result) == (speed_change * 1000.0).ceil()

  (speed_change * 1000.0).ceil().to_int(0, 1_000_000_000_000)
    else panic("no speed is more than a few times that of light")
}

// `fuel` is a burn from one speed to a higher one, in km/s, rounded up to 1 m/s.
spec fn is_burn(fuel: Fuel, slower: F64, faster: F64) -> Bool {
  F64(fuel) == ((faster - slower) * 1000.0).ceil()
}

// At the safe height, `fuel` takes a probe from a circular orbit to the speed that leaves it with
// `velocity` once it has climbed away.
pub spec fn is_launch(fuel: Fuel, planet: Planet, velocity: Vector) -> Bool {
  depth = planet.gravity / (planet.radius + planet.safe_height)
  is_burn(fuel, depth.sqrt(), (velocity.length_squared() + 2.0 * depth).sqrt())
}

// At the safe height, `fuel` slows a probe that fell in with `velocity` to the speed of escape.
pub spec fn is_capture(fuel: Fuel, planet: Planet, velocity: Vector) -> Bool {
  escape_squared = 2.0 * planet.gravity / (planet.radius + planet.safe_height)
  is_burn(fuel, escape_squared.sqrt(), (velocity.length_squared() + escape_squared).sqrt())
}

// The burn from a circular orbit at the safe height that leaves the planet with `velocity`.
pub fn launch_fuel(planet: Planet, velocity: Vector) -> Fuel {
  claim is_launch(result, planet, velocity)

  circling = planet.gravity / planet.safe_radius()
  charge((velocity.length_squared() + 2.0 * circling).sqrt() - circling.sqrt())
}

// The burn at the safe height that just lets the planet hold on to the probe.
pub fn capture_fuel(planet: Planet, velocity: Vector) -> Fuel {
  claim is_capture(result, planet, velocity)

  escaping = 2.0 * planet.gravity / planet.safe_radius()
  charge((velocity.length_squared() + escaping).sqrt() - escaping.sqrt())
}
