import ./any_trips { AnyFlyby, OneFlybyInEmber }
import ./picture
import ./viewer { gap, rounding }

test "the drawn pass is closest at the reported height, and never below the safe one" (
  sketch: OneFlybyInEmber,
) {
  (_, trip) = sketch.plan() else return
  encounter = trip.encounters()[0]
  distances = sample_pass(encounter).map(sample => sample.position.length())
  closest = encounter.via.radius + encounter.flyby.height
  expect distances[steps_each_way].is_near(closest, 1e-9 * closest)
  expect distances.all(distance => distance >= encounter.via.safe_radius() * (1.0 - 1e-9))
  expect 3.0 * closest < distances[0] < 5.0 * closest
}

test "the drawn pass comes in and goes out as the flyby does" (sketch: OneFlybyInEmber) {
  (_, trip) = sketch.plan() else return
  encounter = trip.encounters()[0]
  coast = hyperbola(encounter)
  speed = encounter.flyby.incoming.length()
  long = 1e6 * max(coast.position.length(), coast.gravity / (speed * speed)) / speed
  expect (coast.after(-long).position / -long - encounter.flyby.incoming).length() < 1e-3 * speed
  expect (coast.after(long).position / long - encounter.flyby.swung).length() < 1e-3 * speed
}

table Viewpoint | title: Str {
  planet        | "The flyby, seen from"
  star          | "The same flyby, seen from"
}

// The planet's velocity on the screen, where its orbit runs to the right.
fn Viewpoint.drift(self, encounter: Encounter) -> Vector {
  vec2(if self == :star { encounter.via.orbit_speed } else { 0.0 }, 0.0)
}

// The star is up, so away from it is down the screen.
fn upright(vector: Vector) -> Vector { vec2(0.0, 1.0) * vector.x + vec2(1.0, 0.0) * vector.y }

test "both close-ups show one pass to scale, and only the star sees the planet move" (
  sketch: AnyFlyby,
  viewpoint: Viewpoint,
) {
  set_time_limit(120s)
  (mission, trip, nth) = sketch.plan() else return
  encounter = trip.encounters()[nth]
  inks = FlybyInks(trip, nth)
  shown = viewer.panel(picture.draw(mission, trip, none), viewpoint.title, nth)
  drift = viewpoint.drift(encounter)
  coast = hyperbola(encounter)
  whole = -2.0 * sample_pass(encounter)[0].seconds

  // The scale is read from whichever starts farther from the encounter.
  opening = shown.at(0.0)
  center = shown.at(0.5).center(inks.via)
  planet_start = drift * (-whole / 2.0)
  probe_start = planet_start + upright(coast.after(-whole / 2.0).position)
  scale = max(gap(opening.probe(), center), gap(opening.center(inks.via), center))
    / max(probe_start.length(), planet_start.length())

  dots = opening.all(:disc, inks.before) + opening.all(:disc, inks.after)
  expect opening.says(
    "Dots are {words.duration(whole / F64(dots.size - 1))} apart. The star is up."
  )
  expect opening.first(:ring, :engine).radius
    .is_near((encounter.via.radius + encounter.via.safe_height) * scale, rounding)
  expect opening.first(:disc, inks.via).radius
    .is_near(max(encounter.via.radius * scale, 3.0), rounding)
  for at, dot in dots {
    progress = F64(at) / F64(dots.size - 1)
    seconds = (progress - 0.5) * whole
    frame = shown.at(progress)
    planet = center + drift * (seconds * scale)
    expect gap(frame.center(inks.via), planet) < rounding
    expect gap(frame.probe(), planet + upright(coast.after(seconds).position) * scale) < rounding
    expect gap(frame.probe(), dot.start()) < rounding
  }
}

test "the probe is never seen inside the ring of the safe height" (
  sketch: AnyFlyby,
  viewpoint: Viewpoint,
) {
  set_time_limit(120s)
  (mission, trip, nth) = sketch.plan() else return
  inks = FlybyInks(trip, nth)
  shown = viewer.panel(picture.draw(mission, trip, none), viewpoint.title, nth)
  for progress in [0.0, 0.3, 0.45, 0.498, 0.5, 0.504, 0.55, 0.7, 1.0] {
    frame = shown.at(progress)
    ring = frame.first(:ring, :engine)
    expect ring.start() == frame.center(inks.via)
    expect gap(frame.probe(), ring.start()) > ring.radius - rounding
  }
}

test "each close-up gives the speeds that are seen from there" (
  sketch: AnyFlyby,
  viewpoint: Viewpoint,
) {
  set_time_limit(120s)
  (mission, trip, nth) = sketch.plan() else return
  encounter = trip.encounters()[nth]
  frame = viewer.panel(picture.draw(mission, trip, none), viewpoint.title, nth).still()
  before = (viewpoint.drift(encounter) + upright(encounter.flyby.incoming)).length()
  after = (viewpoint.drift(encounter) + upright(encounter.flyby.swung)).length()
  expect frame.says("in at {words.speed(before)}") and frame.says("out at {words.speed(after)}")
  expect frame.says("The moving planet holds it back.") == (viewpoint == :star and after < before)
  expect frame.says("The moving planet drags it along.") == (viewpoint == :star and after >= before)
}

test "a safe pass isn't written in red" (sketch: OneFlybyInEmber) {
  set_time_limit(120s)
  (mission, trip) = sketch.plan() else return
  frame = viewer.panel(picture.draw(mission, trip, none), Viewpoint.planet.title).still()
  expect frame.all(:label, :bright).any(label => label.text.starts_with("Lowest "))
  expect frame.all(:label, :engine).is_empty()
}
