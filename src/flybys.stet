// A swing past a planet. Seen from the planet, gravity turns the probe's velocity and leaves its
// size alone. Whatever else the next leg needs comes from the engine, once the probe is clear.
import vectors { vec2 }
import ./legs { Fuel }
import ./solar { Planet, Vector }

// The highest that a flyby's closest point may be, in km above the surface.
pub type MaxHeight = Int where 1 <= it <= 1_000_000_000

// The velocities are as seen from the planet, far from it, in the same directions as a Leg's.
pub type Flyby {
  pub readonly incoming: Vector,
  // What gravity alone makes of `incoming`.
  pub readonly swung: Vector,
  // What the next leg needs.
  pub readonly outgoing: Vector,
  // Counterclockwise, from `incoming` to `swung`.
  pub readonly turn: F64,
  // Above the surface, at the closest point.
  pub readonly height: F64,
  pub readonly fuel: Fuel,
}
  // The whole gap between what gravity gives and what the next leg needs is charged, rounded up.
  claim F64(@fuel) == ((@outgoing - @swung).length() * 1000.0).ceil()

// How far gravity turns a probe that comes in at `speed` and passes at `height`.
fn turn_at(planet: Planet, speed: F64, height: F64) -> F64 {
  eccentricity = 1.0 + (planet.radius + height) * speed * speed / planet.gravity
  2.0 * (1.0 / eccentricity).asin()
}

// The pass is no lower than the safe height, and gravity is credited only with the turn that it
// makes at that height. A safe height that isn't a number is never read.
pub spec fn Flyby.is_safe_at(self, planet: Planet) -> Bool {
  bend = turn_at(planet, @incoming.length(), @height)
  (@height >= planet.safe_height or planet.safe_height.is_nan())
    and (identical(@turn, bend) or identical(@turn, -bend))
    and identical(@swung, @incoming.rotate(vec2(@turn.cos(), @turn.sin())))
}

// Whether any pass of the planet is both safe and low enough.
pub fn can_pass(planet: Planet, max_height: MaxHeight?) -> Bool {
  km = max_height else return true
  planet.safe_height <= F64(km)
}

// The height that comes nearest to turning the probe by `turn`. The safe height outranks the rest.
fn height_for(planet: Planet, speed: F64, turn: F64, max_height: MaxHeight?) -> F64 {
  ideal = planet.gravity / (speed * speed) * (1.0 / (turn / 2.0).sin() - 1.0) - planet.radius
  var height = if ideal > planet.reach { planet.reach } else { ideal }
  if max_height is some(km) and height > F64(km) { height = F64(km) }
  if height > planet.safe_height { height } else { planet.safe_height }
}

// A height that's over the limit comes down to exactly that, and any other stays as it is.
pub proof fn comes_down_only_as_needed(planet: Planet, speed: F64, turn: F64, km: MaxHeight) {
  require planet.safe_height <= F64(km)

  spec usual = height_for(planet, speed, turn, none)
  spec limited = height_for(planet, speed, turn, km)
  claim if usual > F64(km) { limited == F64(km) } else { identical(limited, usual) }
}

pub fn Flyby.new(
  planet: Planet,
  incoming: Vector,
  outgoing: Vector,
  max_height: MaxHeight?,
) -> Flyby {
  claim result.is_safe_at(planet)
  claim if max_height is some(km) and can_pass(planet, km) { result.height <= F64(km) }
  claim identical(result.incoming, incoming) and identical(result.outgoing, outgoing)

  speed = incoming.length()
  wanted = incoming.cross(outgoing).atan2(incoming.dot(outgoing))
  height = height_for(planet, speed, wanted.abs(), max_height)
  bend = turn_at(planet, speed, height)
  turn = if wanted < 0.0 { -bend } else { bend }
  swung = incoming.rotate(vec2(turn.cos(), turn.sin()))
  Flyby { incoming, swung, outgoing, turn, height, fuel: legs.charge((outgoing - swung).length()) }
}

// A probe on its way in, with what's needed to rule out most ways of leaving at a glance.
pub type Approach {
  pub readonly incoming: Vector,
  speed: F64,
  // The cosine and sine of the turn at the safe height.
  sharpest: Vector,
}

pub fn Approach.new(planet: Planet, incoming: Vector) -> Approach {
  speed = incoming.length()
  turn = turn_at(planet, speed, planet.safe_height)
  Approach { incoming, speed, sharpest: vec2(turn.cos(), turn.sin()) }
}

// False only if leaving with `outgoing`, whose length is `speed`, costs more than `fuel`.
pub fn Approach.may_reach(self, outgoing: Vector, speed: F64, fuel: Int) -> Bool {
  // The extra half allows for floats that round differently here than in a Flyby.
  burn = (F64(fuel) + 0.5) * 0.001
  if (speed - @speed).abs() > burn { return false }
  if @incoming.dot(outgoing) >= @speed * speed * @sharpest.x { return true }
  turn = vec2(@sharpest.x, @sharpest.y.copysign(@incoming.cross(outgoing)))
  (outgoing - @incoming.rotate(turn)).length_squared() <= burn * burn
}
