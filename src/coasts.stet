// Where a coasting probe is at any time, on any kind of orbit. This is Kepler's problem, in terms
// of the universal anomaly, which measures progress along ellipses and hyperbolas alike.
import math { tau }
import ./solar { Vector }

// The probe's state at time zero, around a body at the origin.
pub data Coast { gravity: F64, position: Vector, velocity: Vector }

pub data Sample { seconds: F64, position: Vector, speed: F64 }

// `seconds` may be negative.
pub fn Coast.after(self, seconds: F64) -> Sample { @at_anomaly(@anomaly_after(seconds)) }

// Samples from time zero to `seconds`. They come more often near the body, where the path bends.
pub fn Coast.path(self, seconds: F64, steps: Int) -> List<Sample> {
  whole = @anomaly_after(seconds)
  List.filled_by(steps + 1, step => @at_anomaly(whole * (F64(step) / F64(steps))))
}

// Whether `holds` is true of each of a run of anomalies, from time zero to `seconds`. From one to
// the next, neither the probe nor a planet near it moves by much more than a twentieth of its
// distance from the body. One is just inside each end, to show which way things are going there.
pub fn Coast.all_marks(self, seconds: F64, holds: fn(F64) -> Bool) -> Bool {
  whole = @anomaly_after(seconds)
  var anomaly = min(@step_from(0.0), whole) / 100.0
  last = whole - min(@step_from(whole), whole) / 100.0
  least_step = min(whole, @lap_anomaly()) / 10_000.0
  if not holds(0.0) { return false }
  while anomaly < last {
    if not holds(anomaly) { return false }
    anomaly += max(@step_from(anomaly), least_step)
  }

  holds(last) and holds(whole)
}

// One over the semi-major axis, which is positive only on an ellipse.
fn Coast.inverse_axis(self) -> F64 {
  2.0 / @position.length() - @velocity.length_squared() / @gravity
}

fn Coast.lap_anomaly(self) -> F64 {
  if @inverse_axis() > 0.0 { tau / @inverse_axis().sqrt() } else { F64.infinity() }
}

fn Coast.step_from(self, anomaly: F64) -> F64 {
  here = @at_anomaly(anomaly)
  0.05 * @gravity.sqrt() / max(here.speed, (@gravity / here.position.length()).sqrt())
}

pub fn Coast.at_anomaly(self, anomaly: F64) -> Sample {
  radius = @position.length()
  root = @gravity.sqrt()
  inverse_axis = @inverse_axis()
  (c, s) = stumpff(inverse_axis * anomaly * anomaly)
  square_term = anomaly * anomaly * c
  cube_term = anomaly * anomaly * anomaly * s
  climb = @position.dot(@velocity) / root
  seconds =
    (climb * square_term + (1.0 - inverse_axis * radius) * cube_term + radius * anomaly) / root
  position = @position * (1.0 - square_term / radius) + @velocity * (seconds - cube_term / root)
  Sample { seconds, position, speed: (@gravity * (2.0 / position.length() - inverse_axis)).sqrt() }
}

// Time rises with the anomaly, so bisection finds it. An anomaly that overflows counts as too far.
fn Coast.anomaly_after(self, seconds: F64) -> F64 {
  var near = 0.0, far = seconds * @gravity.sqrt() / @position.length()
  while @at_anomaly(far).seconds.abs() < seconds.abs() { far *= 2.0 }
  for _ in 0..100 {
    middle = (near + far) / 2.0
    if @at_anomaly(middle).seconds.abs() < seconds.abs() { near = middle } else { far = middle }
  }

  near
}

// Stumpff's functions C and S. Near zero their closed forms lose digits, so a series stands in.
fn stumpff(z: F64) -> (F64, F64) {
  if z.abs() < 1e-3 {
    return (0.5 - z / 24.0 + z * z / 720.0, 1.0 / 6.0 - z / 120.0 + z * z / 5040.0)
  }

  root = z.abs().sqrt()
  (cosine, sine) = if z > 0.0 { (root.cos(), root.sin()) } else { (root.cosh(), root.sinh()) }
  ((1.0 - cosine) / z, (root - sine) / (z * root))
}
