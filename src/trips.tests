import ./invented { AnyTrip }
import ./newton
import ./solar { Star }

fn check_leg(star: Star, from: Planet, leg: Leg, to: Planet) {
  flight = newton.fly_leg(star, from, leg, leg.end)
  arriving = newton.seen_from_star(star, to, leg.end, leg.arriving)
  expect (flight.position - to.position_on(leg.end)).length() < 100.0
  expect (flight.velocity - arriving).length() < 1e-3
  expect flight.lowest > star.radius
}

test "by Newton's law, a trip meets each planet on its day and stays out of the star" (
  sketch: AnyTrip,
) {
  set_time_limit(120s)
  (mission, trip) = sketch.plan() else return
  check_leg(mission.star, mission.home, trip.first, trip.via)
  check_leg(mission.star, trip.via, trip.second, mission.destination)
}
