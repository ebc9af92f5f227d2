import ./samples { TripSketch }

fn is_at(point: Point, planet: Planet, day: Int) -> Bool {
  (point.position - planet.position_on(day)).length() < 1e-5 * planet.orbit_radius
}

test "the drawn path meets each planet on its day" (sketch: TripSketch) {
  (mission, trip) = sketch.plan() else return
  voyage = Voyage(mission, trip)
  expect is_at(voyage.first[0], mission.home, trip.departure())
  expect is_at(voyage.first[steps_per_leg], trip.planets[1], trip.legs[0].end)
  expect is_at(voyage.second[0], trip.planets[1], trip.legs[0].end)
  expect is_at(voyage.second[steps_per_leg], mission.destination, trip.arrival())

  expect voyage.first[0].progress == 0.0
    and voyage.second[steps_per_leg].progress.is_near(1.0, 1e-9)
  expect voyage.second[0].progress.is_near(
    F64(sketch.first) / F64(sketch.first + sketch.second),
    1e-9,
  )
  expect (voyage.first + voyage.second).all(point => point.position.length() > mission.star.radius)
}
