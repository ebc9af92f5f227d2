import ./invented { AnyTrip, Percent }
import ./missions { Mission }
import ./newton
import ./trips { Trip }

// The second leg of a drawn trip, judged against a planet whose safe radius is `radius`.
fn is_clear_of(mission: Mission, trip: Trip, planet: Planet, radius: F64) -> Bool {
  sized = Planet { ..planet, radius, safe_height: 0.0 }
  is_clear(mission.star, trip.planets[1], trip.legs[1], sized)
}

test "a leg is clear of a planet that's smaller than its nearest pass" (sketch: AnyTrip) {
  set_time_limit(120s)
  (mission, trip) = sketch.plan() else return
  (planet, far_end) =
    each((trip.planets[1], trip.arrival()), (mission.destination, trip.legs[1].start))
  nearest = newton.nearest_pass(mission.star, trip.planets[1], trip.legs[1], planet)

  // The test's own steps can miss a pass at the very end of the leg, or put one a little too far.
  apart = (trip.planets[1].position_on(far_end) - mission.destination.position_on(far_end)).length()
  radius = min(min(nearest, apart), planet.orbit_radius) - 0.01 * planet.orbit_radius
  expect is_clear_of(mission, trip, planet, radius)
}

test "a small planet that's right in the way is noticed" (sketch: AnyTrip, share: Percent) {
  set_time_limit(120s)
  (mission, trip) = sketch.plan() else return
  leg = trip.legs[1]
  seconds = F64(leg.days()) * seconds_per_day * (0.05 + 0.9 * F64(share) / 200.0)
  velocity = newton.seen_from_star(mission.star, trip.planets[1], leg.start, leg.leaving)
  spot = newton.fly(
    mission.star.gravity,
    trip.planets[1].position_on(leg.start),
    velocity,
    seconds,
  ).position
  orbit_speed = (mission.star.gravity / spot.length()).sqrt()
  obstacle = Planet {
    ..mission.home,
    orbit_radius: spot.length(),
    orbit_speed,
    epoch: leg.start,
    angle_at_epoch: spot.y.atan2(spot.x) - seconds * orbit_speed / spot.length(),
  }

  expect not is_clear_of(mission, trip, obstacle, 1000.0)
}
