import math { pi, tau }
import ./newton

// Flies the arc from (1, 0) around a star of gravity 1, and compares where and how it ends.
fn check_arc(radius: F64, degrees: F64, time: F64, path: Path = Path {}) {
  angle = degrees.to_radians()
  arc = solve(1.0, 1.0, radius, angle, time, path) else panic("there should be an arc")
  flight = newton.fly(1.0, vec2(1.0, 0.0), arc.start, time)
  outward = vec2(angle.cos(), angle.sin())
  expect (flight.position - outward * radius).length() < 1e-5 * radius
  expect (flight.velocity - arc.end.rotate(outward)).length() < 1e-5 * (1.0 + arc.end.length())
}

test "a quarter of a circular orbit is found" {
  arc = solve(1.0, 1.0, 1.0, pi / 2.0, pi / 2.0) else panic("there should be an arc")
  expect (arc.start - vec2(0.0, 1.0)).length() < 1e-9
  expect (arc.end - vec2(0.0, 1.0)).length() < 1e-9
}

test "exactly half a lap gives Hohmann's transfer" {
  arc = solve(1.0, 1.0, 3.0, pi, pi * 8.0.sqrt()) else panic("there should be an arc")
  expect (arc.start - vec2(0.0, 1.5.sqrt())).length() < 1e-9
  expect (arc.end - vec2(0.0, 1.5.sqrt() / 3.0)).length() < 1e-9
}

test "a probe that flies the arc arrives on time" {
  check_arc(each(0.3, 1.0, 5.0), each(2.0, 90.0, 180.0, 250.0, 340.0), each(0.5, 3.0, 40.0))
}

test "so does one that goes clockwise, or laps the star first" {
  path = each(paths_with(each(0, 1, 3)))
  check_arc(each(0.6, 1.0, 2.0), each(20.0, 90.0, 180.0, 250.0), 50.0, path)
}

test "one of the two orbits with whole laps is the circle, if that takes the time" {
  laps = each(1, 2, 700)
  angle = each(1.0, pi, 5.0)
  speeds = [false, true].map(is_second => {
    arc = solve(1.0, 1.0, 1.0, angle, tau * F64(laps) + angle, Path { laps, is_second })
      else panic("there should be an arc")
    arc.start
  })

  expect speeds.count(velocity => (velocity - vec2(0.0, 1.0)).length() < 1e-6) == 1
}

// No orbit that reaches a radius of 1 has a shorter lap than 2.2.
expect paths_with(2).all(path => solve(1.0, 1.0, 1.0, 1.0, 4.4, path) is none)

test "arcs on both sides of the parabola arrive on time" {
  // By Euler's equation, the parabola through these points takes this long.
  parabola = ((3.0 + 5.0.sqrt()).pow(1.5) - (3.0 - 5.0.sqrt()).pow(1.5)) / 6.0
  check_arc(2.0, 90.0, parabola * each(0.99, 0.995, 1.0, 1.005, 1.01))
}

test "there's an arc for every angle, over a wide range of sizes and times" {
  for radius in [0.001, 0.5, 0.999, 1.0, 2.0, 1000.0] {
    for degrees in 1..360 {
      for power in -8..=16 {
        angle = F64(degrees).to_radians()
        expect solve(1.0, 1.0, radius, angle, 2.0.powi(power)) is not none
      }
    }
  }
}

expect solve(1.0, 2.0, 2.0, 0.0, 1.0) is none
