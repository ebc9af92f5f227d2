import ./any_missions { Percent, with_wide_berth }
import ./any_trips { AnyTrip }
import ./newton

fn check_leg(star: Star, from: Planet, leg: Leg, to: Planet) {
  flight = newton.fly_leg(star, from, leg, leg.end)
  arriving = newton.seen_from_star(star, to, leg.end, leg.arriving)
  expect (flight.position - to.position_on(leg.end)).length() < 100.0
  expect (flight.velocity - arriving).length() < 1e-3
  expect flight.lowest > star.radius
}

test "by Newton's law, a trip meets each planet on its day and stays out of the star" (
  sketch: AnyTrip,
) {
  set_time_limit(120s)
  (mission, trip) = sketch.plan() else return
  planets = [mission.home] + trip.route() + [mission.destination]
  for at, leg in trip.legs { check_leg(mission.star, planets[at], leg, planets[at + 1]) }
}

test "by Newton's law, no leg passes below the safe height of a planet that the trip visits" (
  sketch: AnyTrip,
  share: Percent,
) {
  set_time_limit(120s)
  (usual, drawn) = sketch.plan() else return
  mission = Mission {
    ..usual,
    home: with_wide_berth(usual.home, share),
    destination: with_wide_berth(usual.destination, share),
  }

  route = drawn.route().map(via => with_wide_berth(via, share))
  trip = plan(mission, route, drawn.dates()) else return
  for planet in [mission.home] + route + [mission.destination] {
    lowest = planet.radius + planet.safe_height

    // A probe that barely pauses as it leaves a planet, or nears it, isn't making another pass.
    waver = 0.001 * planet.orbit_radius
    for at, leg in trip.legs {
      expect newton.nearest_pass(mission.star, trip.planets[at], leg, planet, waver) >= lowest
    }
  }
}
