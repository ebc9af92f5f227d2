import vectors { vec2 }
import ./newton

test "a coast follows Newton's law on ellipses, parabolas and hyperbolas" {
  velocity = vec2(each(-0.6, 0.0, 1.0), each(0.4, 1.0, 30.0))
  seconds = each(0.0, 0.01, 2.0, 25.0)
  sample = Coast { gravity: 1.0, position: vec2(1.0, 0.0), velocity }.after(seconds)
  flight = newton.fly(1.0, vec2(1.0, 0.0), velocity, seconds)
  expect (sample.position - flight.position).length() < 1e-6
  expect sample.speed.is_near(flight.velocity.length(), 1e-6)
}

test "the way in to a periapsis mirrors the way out" {
  coast = Coast { gravity: 1.0, position: vec2(1.0, 0.0), velocity: vec2(0.0, 2.0) }
  later = coast.after(5.0).position
  expect (coast.after(-5.0).position - vec2(later.x, -later.y)).length() < 1e-9
}

test "a path runs from the start to the end, in order" {
  path = Coast { gravity: 1.0, position: vec2(1.0, 0.0), velocity: vec2(0.2, 1.2) }.path(9.0, 10)
  expect path.size == 11 and path[0].seconds == 0.0 and path[10].seconds.is_near(9.0, 1e-9)
  expect path.map(sample => sample.seconds).is_sorted()
}
