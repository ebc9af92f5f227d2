// A swing past a planet. Seen from the planet, gravity turns the probe's velocity and leaves its
// size alone. Whatever else the next leg needs comes from the engine, once the probe is clear.
import vectors { vec2 }
import ./legs { Fuel }
import ./solar { Planet, Vector }

// The velocities are as seen from the planet, far from it, in the same directions as a Leg's.
pub type Flyby {
  pub readonly incoming: Vector,
  // What gravity alone makes of `incoming`.
  pub readonly swung: Vector,
  // What the next leg needs.
  pub readonly outgoing: Vector,
  // Counterclockwise, from `incoming` to `swung`.
  pub readonly turn: F64,
  // Above the surface, at the closest point.
  pub readonly height: F64,
  pub readonly fuel: Fuel,
}

// How far gravity turns a probe that comes in at `speed` and passes at `height`.
fn turn_at(planet: Planet, speed: F64, height: F64) -> F64 {
  eccentricity = 1.0 + (planet.radius + height) * speed * speed / planet.gravity
  2.0 * (1.0 / eccentricity).asin()
}

// The height that comes nearest to turning the probe by `turn`.
fn height_for(planet: Planet, speed: F64, turn: F64) -> F64 {
  ideal = planet.gravity / (speed * speed) * (1.0 / (turn / 2.0).sin() - 1.0) - planet.radius
  within_reach = if ideal > planet.reach { planet.reach } else { ideal }
  if within_reach > planet.safe_height { within_reach } else { planet.safe_height }
}

pub fn Flyby.new(planet: Planet, incoming: Vector, outgoing: Vector) -> Flyby {
  speed = incoming.length()
  wanted = incoming.cross(outgoing).atan2(incoming.dot(outgoing))
  height = height_for(planet, speed, wanted.abs())
  turn = turn_at(planet, speed, height).copysign(wanted)
  swung = incoming.rotate(vec2(turn.cos(), turn.sin()))
  Flyby { incoming, swung, outgoing, turn, height, fuel: legs.charge((outgoing - swung).length()) }
}
