import ./any_trips { AnyFlyby }
import ./picture
import ./solar { Vector }
import ./viewer { Frame, gap, rounding }

// The scale is read from the longest arrow, since a short one is too coarsely rounded.
fn pixels_per_speed(frame: Frame, encounter: Encounter, inks: FlybyInks) -> F64 {
  lengths = [
    (encounter.via.orbit_speed, inks.via, Stroke.bold),
    (encounter.flyby.incoming.length(), inks.before, Stroke.dashed),
    (gap(encounter.flyby.swung, encounter.flyby.outgoing), Ink.engine, Stroke.bold),
  ]
  (speed, ink, stroke) = lengths.max_by(length => length.0) else panic("there are three")
  arrow = frame.first(:arrow(stroke), ink)
  gap(arrow.start(), arrow.end()) / speed
}

// Where the arrow ends for a velocity that the planet sees. It moves right, and the star is up.
fn tip(frame: Frame, encounter: Encounter, inks: FlybyInks, velocity: Vector) -> Vector {
  frame.center(:star)
    + vec2(encounter.via.orbit_speed + velocity.y, velocity.x) * pixels_per_speed(
      frame, encounter, inks,
    )
}

// Finds the arrow among the diagram's, which come before the legend's one of each kind.
fn check_arrow(frame: Frame, ink: Ink, stroke: Stroke, from: Vector, to: Vector) {
  match frame.all(:arrow(stroke), ink) {
    [arrow, _] => expect gap(arrow.start(), from) < rounding and gap(arrow.end(), to) < rounding
    [_] => expect gap(from, to) < 1.0 + rounding
    else => panic("the legend should explain each arrow once")
  }
}

test "the inset's arrows are the trip's velocities, all to one scale" (sketch: AnyFlyby) {
  set_time_limit(120s)
  (mission, trip, nth) = sketch.plan() else return
  encounter = trip.encounters()[nth]
  inks = FlybyInks(trip, nth)
  frame = viewer.panel(picture.draw(mission, trip, none), "Why the probe", nth).still()
  origin = frame.center(:star)
  hub = tip(frame, encounter, inks, vec2(0.0, 0.0))
  before = tip(frame, encounter, inks, encounter.flyby.incoming)
  after = tip(frame, encounter, inks, encounter.flyby.swung)

  check_arrow(frame, inks.via, :bold, origin, hub)
  check_arrow(frame, inks.before, :dashed, hub, before)
  check_arrow(frame, inks.after, :dashed, hub, after)
  check_arrow(frame, inks.before, :bold, origin, before)
  check_arrow(frame, inks.after, :bold, origin, after)
  check_arrow(frame, :engine, :bold, after, tip(frame, encounter, inks, encounter.flyby.outgoing))

  circle = frame.first(:ring, :muted)
  expect gap(circle.start(), hub) < rounding
  expect circle.radius.is_near(gap(hub, before), rounding)
    and circle.radius.is_near(gap(hub, after), rounding)
}

test "the inset's hand swings the short way, from the way in to the way out" (sketch: AnyFlyby) {
  set_time_limit(120s)
  (mission, trip, nth) = sketch.plan() else return
  encounter = trip.encounters()[nth]
  inks = FlybyInks(trip, nth)
  shown = viewer.panel(picture.draw(mission, trip, none), "Why the probe", nth)
  incoming = encounter.flyby.incoming
  half = encounter.flyby.turn / 2.0
  midway = incoming.rotate(vec2(half.cos(), half.sin()))
  for (progress, velocity) in [(0.0, incoming), (0.5, midway), (1.0, encounter.flyby.swung)] {
    frame = shown.at(progress)
    wanted = tip(frame, encounter, inks, velocity)
    if frame.all(:arrow(:thin), :bright) is [hand] {
      expect gap(hand.end(), wanted) < rounding
    } else {
      expect gap(tip(frame, encounter, inks, vec2(0.0, 0.0)), wanted) < 1.0 + rounding
    }
  }
}

test "each line of the legend has its own arrow's number" (sketch: AnyFlyby) {
  set_time_limit(120s)
  (mission, trip, nth) = sketch.plan() else return
  encounter = trip.encounters()[nth]
  inks = FlybyInks(trip, nth)
  frame = viewer.panel(picture.draw(mission, trip, none), "Why the probe", nth).still()
  planet = vec2(0.0, encounter.via.orbit_speed)
  for (ink, stroke, number) in [
    (inks.via, Stroke.bold, words.speed(planet.length())),
    (inks.before, Stroke.dashed, words.speed(encounter.flyby.incoming.length())),
    (inks.after, Stroke.dashed, words.angle(encounter.flyby.turn)),
    (inks.before, Stroke.bold, words.speed((planet + encounter.flyby.incoming).length())),
    (inks.after, Stroke.bold, words.speed((planet + encounter.flyby.swung).length())),
    (Ink.engine, Stroke.bold, words.fuel(encounter.flyby.fuel)),
  ] {
    key = frame.all(:arrow(stroke), ink).last() else panic("the legend has each arrow")
    expect frame.all(:label, :bright).any(label => {
      gap(label.start(), key.end()) < 15.0 and label.text.contains(" {number}")
    })
  }
}
