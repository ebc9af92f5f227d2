import ./invented { AnyTrip }
import ./picture
import ./solar { Vector }
import ./viewer { Frame, gap, rounding }

// The scale is read from the longest arrow, since a short one is too coarsely rounded.
fn pixels_per_speed(frame: Frame, trip: trips.Trip) -> F64 {
  lengths = [
    (trip.planets[1].orbit_speed, Ink.via_1, Stroke.bold),
    (trip.legs[0].arriving.length(), Ink.leg_1, Stroke.dashed),
    (gap(trip.flybys[0].swung, trip.legs[1].leaving), Ink.engine, Stroke.bold),
  ]
  (speed, ink, stroke) = lengths.max_by(length => length.0) else panic("there are three")
  arrow = frame.first(:arrow(stroke), ink)
  gap(arrow.start(), arrow.end()) / speed
}

// Where the arrow ends for a velocity that the planet sees. It moves right, and the star is up.
fn tip(frame: Frame, trip: trips.Trip, velocity: Vector) -> Vector {
  frame.center(:star)
    + vec2(trip.planets[1].orbit_speed + velocity.y, velocity.x) * pixels_per_speed(frame, trip)
}

// Finds the arrow among the diagram's, which come before the legend's one of each kind.
fn check_arrow(frame: Frame, ink: Ink, stroke: Stroke, from: Vector, to: Vector) {
  match frame.all(:arrow(stroke), ink) {
    [arrow, _] => expect gap(arrow.start(), from) < rounding and gap(arrow.end(), to) < rounding
    [_] => expect gap(from, to) < 1.0 + rounding
    else => panic("the legend should explain each arrow once")
  }
}

test "the inset's arrows are the trip's velocities, all to one scale" (sketch: AnyTrip) {
  set_time_limit(120s)
  (mission, trip) = sketch.plan() else return
  frame = viewer.panel(picture.draw(mission, trip, none), "Why the probe").still()
  origin = frame.center(:star)
  hub = tip(frame, trip, vec2(0.0, 0.0))
  before = tip(frame, trip, trip.legs[0].arriving)
  after = tip(frame, trip, trip.flybys[0].swung)

  check_arrow(frame, :via_1, :bold, origin, hub)
  check_arrow(frame, :leg_1, :dashed, hub, before)
  check_arrow(frame, :leg_2, :dashed, hub, after)
  check_arrow(frame, :leg_1, :bold, origin, before)
  check_arrow(frame, :leg_2, :bold, origin, after)
  check_arrow(frame, :engine, :bold, after, tip(frame, trip, trip.legs[1].leaving))

  circle = frame.first(:ring, :muted)
  expect gap(circle.start(), hub) < rounding
  expect circle.radius.is_near(gap(hub, before), rounding)
    and circle.radius.is_near(gap(hub, after), rounding)
}

test "the inset's hand swings the short way, from the way in to the way out" (sketch: AnyTrip) {
  set_time_limit(120s)
  (mission, trip) = sketch.plan() else return
  shown = viewer.panel(picture.draw(mission, trip, none), "Why the probe")
  incoming = trip.legs[0].arriving
  half = trip.flybys[0].turn / 2.0
  midway = incoming.rotate(vec2(half.cos(), half.sin()))
  for (progress, velocity) in [(0.0, incoming), (0.5, midway), (1.0, trip.flybys[0].swung)] {
    frame = shown.at(progress)
    wanted = tip(frame, trip, velocity)
    if frame.all(:arrow(:thin), :bright) is [hand] {
      expect gap(hand.end(), wanted) < rounding
    } else {
      expect gap(tip(frame, trip, vec2(0.0, 0.0)), wanted) < 1.0 + rounding
    }
  }
}

test "each line of the legend has its own arrow's number" (sketch: AnyTrip) {
  set_time_limit(120s)
  (mission, trip) = sketch.plan() else return
  frame = viewer.panel(picture.draw(mission, trip, none), "Why the probe").still()
  planet = vec2(0.0, trip.planets[1].orbit_speed)
  for (ink, stroke, number) in [
    (Ink.via_1, Stroke.bold, words.speed(planet.length())),
    (Ink.leg_1, Stroke.dashed, words.speed(trip.legs[0].arriving.length())),
    (Ink.leg_2, Stroke.dashed, words.angle(trip.flybys[0].turn)),
    (Ink.leg_1, Stroke.bold, words.speed((planet + trip.legs[0].arriving).length())),
    (Ink.leg_2, Stroke.bold, words.speed((planet + trip.flybys[0].swung).length())),
    (Ink.engine, Stroke.bold, words.fuel(trip.flybys[0].fuel)),
  ] {
    key = frame.all(:arrow(stroke), ink).last() else panic("the legend has each arrow")
    expect frame.all(:label, :bright).any(label => {
      gap(label.start(), key.end()) < 15.0 and label.text.contains(" {number}")
    })
  }
}
