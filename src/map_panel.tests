import ./invented { AnyChain }
import ./newton
import ./picture
import ./solar { Day }
import ./viewer { Frame, Panel, gap, rounding }

fn map_of(mission: Mission, trip: Trip) -> Panel {
  viewer.panel(picture.draw(mission, trip, none), "The voyage")
}

fn on_day(map: Panel, trip: Trip, day: Day) -> Frame {
  map.at(F64(day - trip.departure()) / F64(trip.arrival() - trip.departure()))
}

// Times are rounded to a millionth of the trip, and a probe may cross the map in its shortest leg.
fn probe_rounding(trip: Trip) -> F64 {
  shortest = trip.legs.map(leg => leg.days()).min() else panic("a trip has legs")
  rounding + 1e-6 * 600.0 * F64(trip.days()) / F64(shortest)
}

// Where a place in the system belongs on the map, going by the star and the largest orbit shown.
fn place(frame: Frame, trip: Trip, position: Vector) -> Vector {
  outermost = trip.planets.max_by(planet => planet.orbit_radius) else panic("a trip has planets")
  scale = frame.first(:ring, planet_ink(trip, outermost)).radius / outermost.orbit_radius
  frame.center(:star) + vec2(position.x, -position.y) * scale
}

test "the probe meets each planet on the report's day, inside that planet's ring" (
  sketch: AnyChain,
) {
  set_time_limit(120s)
  (mission, trip) = sketch.plan() else return
  map = map_of(mission, trip)
  for at, day in trip.dates() {
    ink = planet_ink(trip, trip.planets[at])
    frame = on_day(map, trip, day)
    expect gap(frame.probe(), frame.center(ink)) < probe_rounding(trip)
    expect frame.all(:ring, ink).any(ring => gap(ring.start(), frame.center(ink)) < rounding)
  }
}

test "on any day, the planets are on their orbits and the probe is where Newton's law puts it" (
  sketch: AnyChain,
  share: u8,
) {
  set_time_limit(120s)
  (mission, trip) = sketch.plan() else return
  day = trip.departure() + trip.days() * Int(share) / 255
  frame = on_day(map_of(mission, trip), trip, day)
  for planet in trip.planets {
    ink = planet_ink(trip, planet)
    orbit = frame.first(:ring, ink)
    expect gap(frame.center(ink), place(frame, trip, planet.position_on(day))) < rounding
    expect gap(frame.center(ink), orbit.start()).is_near(orbit.radius, rounding)
  }

  for bystander in frame.all(:disc, :muted) {
    expect mission.waypoints().any(planet => {
      gap(bystander.start(), place(frame, trip, planet.position_on(day))) < rounding
    })
  }

  (_, flight) = newton.fly_trip(mission.star, trip, day)

  // The probe moves in straight lines between samples, which cuts corners by less than a pixel.
  expect gap(frame.probe(), place(frame, trip, flight.position)) < 1.0 + probe_rounding(trip)
}

test "the map lists every event with its date and burn, and numbers the flybys if there are several" (
  sketch: AnyChain,
) {
  set_time_limit(120s)
  (mission, trip) = sketch.plan() else return
  frame = map_of(mission, trip).still()
  labels = frame.marks.filter(mark => mark.kind == :label)
  listed = labels.map(label => label.text).join("|")
  for at, event in report.events(mission, trip) {
    expect listed.contains("{event.action}|{event.date}|burning {event.fuel}")
    ring = place(frame, trip, trip.planets[at].position_on(trip.dates()[at]))
    expect labels.any(label => label.text == "{at}" and gap(label.start(), ring) < 25.0)
      == (event.action.starts_with("Swing") and trip.legs.size > 2)
  }
}
