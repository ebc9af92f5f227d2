import ./newton
import ./samples { sol, sol_planet }

test "Earth to Mars has its textbook time and burns" {
  earth = sol_planet("Earth")
  mars = sol_planet("Mars")
  expect hohmann_days(sol().star, earth, mars).is_near(258.9, 0.1)
  expect launch_fuel(earth, vec2(0.0, 2.945)) == 3591
  expect capture_fuel(mars, vec2(2.649, 0.0)) == 674
}

test "fuel is rounded up" {
  expect charge(0.0) == 0 and charge(1e-9) == 1 and charge(1.5) == 1500 and charge(1.5001) == 1501
}

test "a leg has to end after it starts" {
  expect connect(sol().star, sol_planet("Earth"), 9, sol_planet("Mars"), each(8, 9)) is none
}

test "a leg can't outrun light" {
  far = Planet { ..sol_planet("Saturn"), orbit_radius: 2.0 * light_speed * seconds_per_day }
  expect connect(sol().star, sol_planet("Earth"), 200, far, 201) is none
  expect connect(sol().star, sol_planet("Earth"), 200, far, 203) is not none
}

test "a leg meets its planet, and is refused just when it would go through the star" {
  earth = sol_planet("Earth")
  target = sol_planet(each("Venus", "Mars"))
  giant = Star { ..sol().star, radius: 0.4 * solar.km_per_au }
  days = each(40, 200, 600)
  var refused = 0
  for start in 0..800 by 20 {
    leg = connect(Star { ..giant, radius: 1e6 }, earth, start, target, start + days) else continue
    position = earth.position_on(start)
    velocity = (leg.leaving + earth.velocity()).rotate(position / earth.orbit_radius)
    flight = newton.fly(giant.gravity, position, velocity, F64(days) * seconds_per_day)
    expect (flight.position - target.position_on(leg.end)).length() < 100.0
    arriving = (leg.arriving + target.velocity()).rotate(flight.position / target.orbit_radius)
    expect (flight.velocity - arriving).length() < 1e-3

    is_refused = connect(giant, earth, start, target, leg.end) is none
    expect is_refused == (flight.lowest <= giant.radius)
    if is_refused { refused += 1 }
  }

  expect 0 < refused < 40
}

test "so is a leg that goes clockwise, or laps the star first" {
  earth = sol_planet("Earth")
  mars = sol_planet("Mars")
  giant = Star { ..sol().star, radius: 0.4 * solar.km_per_au }
  path = each(lambert.paths_with(each(0, 1)))
  days = 200 + 700 * path.laps
  var refused = 0, flown = 0
  for start in 0..800 by 20 {
    leg = connect(Star { ..giant, radius: 1e7 }, earth, start, mars, start + days, path)
      else continue
    flight = newton.fly_leg(giant, earth, leg, leg.end)
    expect (flight.position - mars.position_on(leg.end)).length() < 100.0

    is_refused = connect(giant, earth, start, mars, leg.end, path) is none
    expect is_refused == (flight.lowest <= giant.radius)
    if is_refused { refused += 1 } else { flown += 1 }
  }

  expect refused > 0 and flown > 0
}

// Follows a probe that's level at the safe height, until the planet has all but let go of it.
fn speed_far_from(planet: Planet, low_speed: F64) -> F64 {
  start = vec2(planet.radius + planet.safe_height, 0.0)
  newton.fly(planet.gravity, start, vec2(0.0, low_speed), 1e15).velocity.length()
}

test "by Newton's law, the first and last burns are enough, and 1 m/s less isn't" {
  planet = sol_planet(each("Earth", "Mars", "Jupiter"))
  velocity = each(vec2(0.0, 0.7), vec2(-3.0, 4.0), vec2(40.0, -9.0))
  circling = (planet.gravity / (planet.radius + planet.safe_height)).sqrt()

  // Run backward, a capture is a launch from the speed of escape.
  (unaided, fuel) = each(
    (circling, launch_fuel(planet, velocity)),
    (circling * 2.0.sqrt(), capture_fuel(planet, velocity)),
  )
  expect speed_far_from(planet, unaided + F64(fuel) / 1000.0) >= velocity.length()
  expect speed_far_from(planet, unaided + F64(fuel - 1) / 1000.0) < velocity.length()
}
