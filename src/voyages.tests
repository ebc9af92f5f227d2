import ./any_trips { AnyTrip, Detours, OneFlybyInEmber }

fn is_at(point: Point, planet: Planet, day: Int) -> Bool {
  (point.position - planet.position_on(day)).length() < 1e-5 * planet.orbit_radius
}

test "the drawn path meets each planet on its day" (sketch: OneFlybyInEmber, detours: Detours) {
  (mission, trip) = AnyTrip { start: :in_ember(sketch), detours }.plan() else return
  voyage = Voyage(mission, trip)
  expect voyage.legs.size == trip.legs.size and voyage.legs[0][0].progress == 0.0
  for at, leg in trip.legs {
    points = voyage.legs[at]
    expect is_at(points[0], trip.planets[at], leg.start)
    expect is_at(points[steps_per_leg], trip.planets[at + 1], leg.end)
    for (point, day) in [(points[0], leg.start), (points[steps_per_leg], leg.end)] {
      expect point.progress.is_near(F64(day - mission.earliest) / F64(mission.max_days), 1e-9)
    }

    expect points.all(point => point.position.length() > mission.star.radius)
  }
}
