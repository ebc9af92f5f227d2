// Lambert's problem: which orbit around the star joins two points in a given time?
//
// This uses the variables of Lancaster and Blanchard, as set out in Izzo's "Revisiting Lambert's
// problem" (2015). Unlike the textbook method, they have no singularity at half a lap, which is
// just where the cheapest transfers between circular orbits are.
import math { pi, tau }
import vectors { vec2 }
import ./solar { Vector }

// The velocities at an arc's two ends. In each, x points away from the star, and y points along
// the counterclockwise circular orbit through that end.
pub data Arc { start: Vector, end: Vector }

// Which of the arcs that join two points in a given time. `Path {}` is the usual one, which goes
// the same way as the planets for less than a lap.
pub data Path {
  is_clockwise: Bool = false,
  // The whole laps that come first.
  laps: Size = 0,
  // With whole laps, two orbits take the same time. This picks the one with the larger x.
  is_second: Bool = false,
}

pub fn paths_with(laps: Size) -> List<Path> {
  var paths: List<Path> = [Path { laps }, Path { laps, is_clockwise: true }]
  if laps > 0 { paths += paths.map(path => Path { ..path, is_second: true }) }
  paths
}

// The angle that's flown after the whole laps, to a point that's `angle` counterclockwise.
pub fn Path.last_turn(self, angle: F64) -> F64 {
  (if @is_clockwise { -angle } else { angle }).floor_mod(tau)
}

// Returns the arc to a point that's `angle` counterclockwise from the start. There's none if the
// two points coincide, if the laps don't fit in the time, or if it's absurdly short or long.
pub fn solve(
  gravity: F64,
  start_radius: F64,
  end_radius: F64,
  angle: F64,
  seconds: F64,
  path: Path = Path {},
) -> Arc? {
  half_angle = path.last_turn(angle) / 2.0
  mean_radius = (start_radius * end_radius).sqrt()
  fall = start_radius - end_radius
  across = 2.0 * mean_radius * half_angle.sin()
  chord = (fall * fall + across * across).sqrt()
  if chord == 0.0 { return none }

  semiperimeter = (start_radius + end_radius + chord) / 2.0
  lambda = mean_radius * half_angle.cos() / semiperimeter
  x = try find_x(lambda, path, seconds * (2.0 * gravity / semiperimeter).sqrt() / semiperimeter)
  y = y_of(lambda, x)

  scale = (gravity * semiperimeter / 2.0).sqrt()
  shared_part = scale * (lambda * y - x)
  falling_part = scale * (lambda * y + x) * fall / chord
  sense = if path.is_clockwise { -1.0 } else { 1.0 }
  momentum = sense * scale * (y + lambda * x) * across / chord
  Arc {
    start: vec2(shared_part - falling_part, momentum) / start_radius,
    end: vec2(-shared_part - falling_part, momentum) / end_radius,
  }
}

fn y_of(lambda: F64, x: F64) -> F64 { (1.0 - lambda * lambda * (1.0 - x * x)).sqrt() }

// The time of flight, without units. It falls as x rises from -1: the arc is an ellipse below 1, a
// parabola at 1 and a hyperbola above.
fn flight_time(lambda: F64, x: F64) -> F64 {
  y = y_of(lambda, x)
  eta = y - lambda * x
  if (x - 1.0).abs() < 0.01 {
    // The closed form is 0/0 at a parabola, so Battin's series stands in for it.
    ratio = (1.0 - lambda - x * eta) / 2.0
    var sum = 1.0, term = 1.0
    for n in 0..10 {
      term *= ratio * (3.0 + F64(n)) / (2.5 + F64(n))
      sum += term
    }

    return eta * (eta * eta * sum * 2.0 / 3.0 + 2.0 * lambda)
  }

  energy = (1.0 - x) * (1.0 + x)
  root = energy.abs().sqrt()
  psi = if x < 1.0 { (eta * root).atan2(x * y + lambda * energy) } else { (eta * root).asinh() }
  (psi / root - x + lambda * y) / energy
}

// Only an ellipse has laps. With them, the time falls and then rises again as x goes from -1 to 1.
fn time_with_laps(lambda: F64, laps: Size, x: F64) -> F64 {
  if laps == 0 { return flight_time(lambda, x) }
  energy = (1.0 - x) * (1.0 + x)
  flight_time(lambda, x) + F64(laps) * pi / (energy * energy.sqrt())
}

// An x that's between the two which take `time`. It closes in on the quickest, by the time's slope.
fn between_roots(lambda: F64, laps: Size, time: F64) -> F64? {
  var low = 0.0, high = 1.0, x = 0.0
  for _ in 0..30 {
    taken = time_with_laps(lambda, laps, x)

    // With no margin, x could pass for a root, and the second orbit would be the first again.
    if taken < time * (1.0 - 1e-10) { return x }
    is_rising = 3.0 * taken * x + 2.0 * lambda.powi(3) * x / y_of(lambda, x) > 2.0
    if is_rising { high = x } else { low = x }
    x = (low + high) / 2.0
  }

  none
}

// The logarithm of the time is close to a straight line in ln(1 + x), or in ln(1 - x) for the
// second orbit, so the secant method takes few steps there. A step that would leave the bracket
// around the root halves the bracket instead.
fn find_x(lambda: F64, path: Path, time: F64) -> F64? {
  side = if path.is_second { -1.0 } else { 1.0 }
  var low = -30.0, high = 30.0
  if path.laps > 0 {
    high = (1.0 + side * (try between_roots(lambda, path.laps, time))).ln()
  }

  var guess = min(high, 0.0), last_guess = 0.0, last_miss = 0.0
  for step in 0..100 {
    x = side * (guess.exp() - 1.0)
    miss = (time_with_laps(lambda, path.laps, x) / time).ln()
    if miss.abs() < 1e-11 { return x }
    if miss > 0.0 { low = guess } else { high = guess }

    slope = if step == 0 { -1.25 } else { (miss - last_miss) / (guess - last_guess) }
    next = guess - miss / slope
    last_guess = guess
    last_miss = miss
    guess = if low < next < high { next } else { (low + high) / 2.0 }
  }

  none
}
