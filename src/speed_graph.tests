import ./any_missions { InventedMission }
import ./any_trips { AnyTrip, OneFlybyTrip }
import ./missions { Mission }
import ./newton
import ./picture
import ./solar { Day, Vector }
import ./viewer { Frame, gap, rounding }

// Where a day and a speed belong, going by the graph's lowest line, and its highest and that one's
// label.
fn place(frame: Frame, trip: Trip, day: Day, speed: F64) -> Vector {
  rules = frame.all(:line(:thin), :faint)
  top = rules.size - 1
  top_speed = frame.all(:label, :muted)[top].text.to_float() else panic("a label is a number")
  share = F64(day - trip.departure()) / F64(trip.arrival() - trip.departure())
  rules[0].start().mix(rules[0].end(), share)
    + (rules[top].start() - rules[0].start()) * (speed / top_speed)
}

test "the graph credits gravity with the report's gain, and the engine with no more than it burns" (
  sketch: AnyTrip,
) {
  set_time_limit(120s)
  (mission, trip) = sketch.plan() else return
  frame = viewer.panel(picture.draw(mission, trip, none), "Speed").still()
  steps = frame.marks.filter(mark => mark.kind == :line(:bold))
  expect steps.size == 2 * trip.flybys.size
  for at, via in trip.route() {
    day = trip.legs[at].end
    planet = vec2(0.0, via.orbit_speed)
    arriving = place(frame, trip, day, (planet + trip.legs[at].arriving).length())
    swung = place(frame, trip, day, (planet + trip.flybys[at].swung).length())
    leaving = place(frame, trip, day, (planet + trip.legs[at + 1].leaving).length())

    gravity = steps[2 * at]
    engine = steps[2 * at + 1]
    expect gravity.ink == planet_ink(trip, via) and engine.ink == :engine
    expect gap(frame.first(:line(:dashed), leg_inks[at]).end(), arriving) < rounding
    expect gap(gravity.start(), arriving) < rounding and gap(gravity.end(), swung) < rounding
    expect gap(engine.start(), swung) < rounding and gap(engine.end(), leaving) < rounding
    expect gap(frame.first(:line(:dashed), leg_inks[at + 1]).start(), leaving) < rounding

    burn =
      gap(place(frame, trip, day, 0.0), place(frame, trip, day, F64(trip.flybys[at].fuel) / 1000.0))
    expect gap(engine.start(), engine.end()) < burn + rounding
  }
}

test "each line across the graph is at the speed on its label, and faster is higher" (
  sketch: AnyTrip,
) {
  set_time_limit(120s)
  (mission, trip) = sketch.plan() else return
  frame = viewer.panel(picture.draw(mission, trip, none), "Speed").still()
  rules = frame.all(:line(:thin), :faint)
  expect rules[1].start().y < rules[0].start().y and rules[0].start().x < rules[0].end().x
  for at, label in frame.all(:label, :muted) {
    speed = label.text.to_float() else panic("a label is a number")
    expect gap(rules[at].start(), place(frame, trip, trip.departure(), speed)) < rounding
    expect gap(rules[at].start(), label.start()) < 10.0
  }
}

test "on any day, the curve has the speed that Newton's law gives" (sketch: AnyTrip, share: u8) {
  set_time_limit(120s)
  (mission, trip) = sketch.plan() else return
  frame = viewer.panel(picture.draw(mission, trip, none), "Speed").still()
  day = trip.departure() + trip.days() * Int(share) / 255
  (leg, flight) = newton.fly_trip(mission.star, trip, day)
  curve = frame.first(:trail, leg_inks[leg])

  // The curve is straight between samples, which cuts corners by less than a pixel.
  expect curve.distance_to(place(frame, trip, day, flight.velocity.length())) < 1.0
}

fn check_within_scale(mission: Mission, trip: Trip) {
  frame = viewer.panel(picture.draw(mission, trip, none), "Speed").still()
  top = frame.all(:line(:thin), :faint).last() else panic("the graph has a scale")
  for mark in frame.marks {
    if mark.kind is :line(_) { expect mark.points.all(point => point.y >= top.start().y) }
  }
}

test "no speed is above the graph's top line" (sketch: AnyTrip) {
  set_time_limit(120s)
  (mission, trip) = sketch.plan() else return
  check_within_scale(mission, trip)
}

test "the scale has room for a gain that the engine takes back" {
  system = InventedMission { orbits: :one_orbit, seed: 0, stops: false }
  (mission, trip) = OneFlybyTrip.elsewhere(system, 133, 128).plan() else panic("it can be flown")
  expect Voyage(mission, trip).legs[1]
    .all(point => point.speed < trip.encounters()[0].speed_after() - 3.0)
  check_within_scale(mission, trip)
}
