import ./samples { TripSketch }

test "the drawn pass is closest at the reported height, and never below the safe one" (
  sketch: TripSketch,
) {
  (_, trip) = sketch.plan() else return
  distances = sample_pass(trip).map(sample => sample.position.length())
  closest = trip.via.radius + trip.flyby.height
  expect distances[steps_each_way].is_near(closest, 1e-9 * closest)
  expect distances.all(distance => distance >= trip.via.safe_radius() * (1.0 - 1e-9))
  expect 3.0 * closest < distances[0] < 5.0 * closest
}

test "the drawn pass comes in and goes out as the flyby does" (sketch: TripSketch) {
  (_, trip) = sketch.plan() else return
  coast = hyperbola(trip)
  speed = trip.flyby.incoming.length()
  long = 1e6 * max(coast.position.length(), coast.gravity / (speed * speed)) / speed
  expect (coast.after(-long).position / -long - trip.flyby.incoming).length() < 1e-3 * speed
  expect (coast.after(long).position / long - trip.flyby.swung).length() < 1e-3 * speed
}
