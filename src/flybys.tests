import ./any_missions { Headroom }
import ./newton
import ./samples { sol_planet }

fn heading(speed: F64, degrees: F64) -> Vector {
  vec2(degrees.to_radians().cos(), degrees.to_radians().sin()) * speed
}

test "a turn that the planet can make is free, on either side" {
  degrees = each(-60.0, 60.0)
  flyby = Flyby(sol_planet("Jupiter"), heading(10.0, 0.0), heading(10.0, degrees), none)
  expect flyby.turn.to_degrees().is_near(degrees, 1e-9)
  expect flyby.height.is_near(1_195_260.0, 100.0)
  expect flyby.fuel <= 1  // Rounding up can charge for a float's last digit.
}

test "a change in speed is charged in full" {
  flyby =
    Flyby(sol_planet("Jupiter"), heading(10.0, 0.0), heading(each(8.7655, 11.2345), 60.0), none)
  expect flyby.fuel == 1235
}

test "a turn that's too sharp stops at the safe height, and the rest is charged" {
  flyby = Flyby(sol_planet("Mars"), heading(5.0, 0.0), heading(5.0, 90.0), none)
  expect flyby.height == 200.0
  expect flyby.turn.to_degrees().is_near(37.58, 0.01)
  expect flyby.fuel == 4417
}

test "a probe that needs no turn passes at the edge of the planet's reach" {
  mars = sol_planet("Mars")
  flyby = Flyby(mars, heading(5.0, 0.0), heading(5.0, 0.0), none)
  expect flyby.height == mars.reach and flyby.fuel == 30
}

test "a probe at rest beside the planet pays for all its speed" {
  flyby = Flyby(sol_planet("Mars"), heading(0.0, each(0.0, 180.0)), vec2(2.0, 0.0), each(none, 200))
  expect flyby.height >= 200.0 and flyby.fuel == 2000
}

test "a pass that's too high comes down to the limit, and the extra turn is charged" {
  side = each(-1.0, 1.0)
  flyby = Flyby(sol_planet("Jupiter"), heading(10.0, 0.0), heading(10.0, 60.0 * side), 250_000)
  expect flyby.height == 250_000.0
  expect flyby.turn.to_degrees().is_near(105.80 * side, 0.01)
  expect flyby.fuel == 7783
}

test "a pass that's low enough stays as it is" {
  mars = sol_planet("Mars")
  (incoming, outgoing) = (heading(5.0, 0.0), heading(6.0, each(0.0, -10.0, 90.0)))
  usual = Flyby(mars, incoming, outgoing, none)
  just_above = usual.height.ceil().to_int() else panic("a height is finite")
  expect Flyby(mars, incoming, outgoing, each(just_above, 1_000_000_000)) == usual
}

type Speed = Int where 1 <= it <= 40
type Degrees = Int where -180 <= it <= 180

test "Newton's law gives the same height and turn, and the fuel covers the rest" (
  speed_in: Speed,
  speed_out: Speed,
  degrees: Degrees,
  is_giant: Bool,
  headroom: Headroom?,
) {
  planet = sol_planet(if is_giant { "Jupiter" } else { "Venus" })
  max_height = headroom?.above([planet])
  speed = F64(speed_in)
  flyby = Flyby(planet, heading(speed, 0.0), heading(F64(speed_out), F64(degrees)), max_height)

  // Start far away, aimed to one side so as to have the periapsis's angular momentum.
  closest = planet.radius + flyby.height
  aim = closest * (1.0 + 2.0 * planet.gravity / closest / (speed * speed)).sqrt()
  far = 1e6 * max(aim, planet.gravity / (speed * speed))
  start = vec2(-far, -aim.copysign(flyby.turn))
  flight = newton.fly(planet.gravity, start, flyby.incoming, 2.0 * far / speed)

  expect flight.lowest >= planet.safe_radius() * (1.0 - 1e-5)
  expect flight.lowest.is_near(closest, closest * 1e-5)
  expect (flight.velocity - flyby.swung).length() < 1e-4
  expect F64(flyby.fuel).is_near((flyby.outgoing - flight.velocity).length() * 1000.0 + 0.5, 0.6)
}

test "a glance never rules out a flyby that the fuel would pay for" (
  speed_in: Speed,
  speed_out: Speed,
  degrees: Degrees,
  is_giant: Bool,
  headroom: Headroom?,
) {
  planet = sol_planet(if is_giant { "Jupiter" } else { "Venus" })
  max_height = headroom?.above([planet])
  flyby =
    Flyby(planet, heading(F64(speed_in), 40.0), heading(F64(speed_out), F64(degrees)), max_height)
  approach = Approach(planet, flyby.incoming)
  expect approach.may_reach(flyby.outgoing, F64(speed_out), flyby.fuel)

  // It leaves out only the cost of being turned too far.
  if flyby.height < planet.reach and flyby.height != max_height.map(km => F64(km)) {
    expect not approach.may_reach(flyby.outgoing, F64(speed_out), flyby.fuel - 2)
  }
}
