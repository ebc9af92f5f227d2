import math { pi }
import random
import ./any_missions { Percent }
import ./any_trips { OneFlybyTrip }
import ./missions { Mission }
import ./newton
import ./samples
import ./trips { Trip }

// The second leg of a drawn trip, judged against a planet whose safe radius is `radius`.
fn is_clear_of(mission: Mission, trip: Trip, planet: Planet, radius: F64) -> Bool {
  sized = Planet { ..planet, radius, safe_height: 0.0 }
  is_clear(mission.star, trip.planets[1], trip.legs[1], sized)
}

test "a leg is clear of a planet that's smaller than its nearest pass" (sketch: OneFlybyTrip) {
  set_time_limit(120s)
  (mission, trip) = sketch.plan() else return
  (planet, far_end) =
    each((trip.planets[1], trip.arrival()), (mission.destination, trip.legs[1].start))
  nearest = newton.nearest_pass(mission.star, trip.planets[1], trip.legs[1], planet)

  // The test's own steps can miss a pass at the very end of the leg, or put one a little too far.
  apart = (trip.planets[1].position_on(far_end) - mission.destination.position_on(far_end)).length()
  radius = min(min(nearest, apart), planet.orbit_radius) - 0.01 * planet.orbit_radius
  expect is_clear_of(mission, trip, planet, radius)
}

// A small planet that's at `spot` when the leg has lasted `seconds`.
fn obstacle(star: Star, leg: Leg, spot: solar.Vector, seconds: F64) -> Planet {
  orbit_speed = (star.gravity / spot.length()).sqrt()
  Planet {
    ..samples.ember().planets[0],
    radius: 1000.0,
    safe_height: 0.0,
    orbit_radius: spot.length(),
    orbit_speed,
    epoch: leg.start,
    angle_at_epoch: spot.y.atan2(spot.x) - seconds * orbit_speed / spot.length(),
  }
}

test "a small planet that's right in the way is noticed" (sketch: OneFlybyTrip, share: Percent) {
  set_time_limit(120s)
  (mission, trip) = sketch.plan() else return
  leg = trip.legs[1]
  seconds = F64(leg.days()) * seconds_per_day * (0.05 + 0.9 * F64(share) / 200.0)
  velocity = newton.seen_from_star(mission.star, trip.planets[1], leg.start, leg.leaving)
  spot = newton.fly(
    mission.star.gravity,
    trip.planets[1].position_on(leg.start),
    velocity,
    seconds,
  ).position
  planet = obstacle(mission.star, leg, spot, seconds)
  expect not is_clear(mission.star, trip.planets[1], leg, planet)
}

test "a small planet is noticed on any of a thousand laps" (seed: u32) {
  set_time_limit(120s)
  var rng = random.new(seed)
  system = samples.ember()
  (star, home) = (system.star, system.planets[0])

  // These are the probe's speed, as a share of home's, and its angle from home's direction.
  ratio = 0.3 + 1.08 * rng.float()
  heading = 3.0 * rng.float() - 1.5 + each(0.0, pi)
  leaving = vec2(heading.sin(), heading.cos()) * (ratio * home.orbit_speed) - home.velocity()
  lap_days = home.year_in_days() / (2.0 - ratio * ratio).pow(1.5)
  days = (1000.5 * lap_days).to_int() else panic("the orbit is an ellipse")
  leg = Leg { start: home.epoch, end: home.epoch + days, leaving, arriving: leaving }

  // Every lap is the same, so Newton's law need only be followed for part of one.
  part = lap_days * seconds_per_day * (0.01 + 0.99 * rng.float())
  velocity = newton.seen_from_star(star, home, leg.start, leaving)
  spot = newton.fly(star.gravity, home.position_on(leg.start), velocity, part).position
  seconds = F64(rng.below(1000)) * lap_days * seconds_per_day + part
  expect not is_clear(star, home, leg, obstacle(star, leg, spot, seconds))
}
