import ./any_missions { EmberMission }
import ./any_trips { AnyTrip, Detour, HuddledTrip, OneFlybyInEmber }
import ./newton
import ./picture
import ./samples
import ./solar { Day }
import ./viewer { Frame, Panel, gap, rounding }
import ./words

fn map_of(mission: Mission, trip: Trip) -> Panel {
  viewer.panel(picture.draw(mission, trip, none), "The voyage")
}

fn on_day(map: Panel, trip: Trip, day: Day) -> Frame {
  map.at(F64(day - trip.departure()) / F64(trip.arrival() - trip.departure()))
}

// Times are rounded to a millionth of the trip, and a probe may cross the map in its shortest leg.
fn probe_rounding(trip: Trip) -> F64 {
  shortest = trip.legs.map(leg => leg.days()).min() else panic("a trip has legs")
  rounding + 1e-6 * 600.0 * F64(trip.days()) / F64(shortest)
}

// Where a place in the system belongs on the map, going by the star and the largest orbit shown.
fn place(frame: Frame, trip: Trip, position: Vector) -> Vector {
  outermost = trip.planets.max_by(planet => planet.orbit_radius) else panic("a trip has planets")
  scale = frame.first(:ring, planet_ink(trip, outermost)).radius / outermost.orbit_radius
  frame.center(:star) + vec2(position.x, -position.y) * scale
}

test "the probe meets each planet on the report's day, inside that planet's ring" (
  sketch: AnyTrip,
) {
  set_time_limit(120s)
  (mission, trip) = sketch.plan() else return
  map = map_of(mission, trip)
  for at, day in trip.dates() {
    ink = planet_ink(trip, trip.planets[at])
    frame = on_day(map, trip, day)
    expect gap(frame.probe(), frame.center(ink)) < probe_rounding(trip)
    expect frame.all(:ring, ink).any(ring => gap(ring.start(), frame.center(ink)) < rounding)
  }
}

test "on any day, the planets are on their orbits and the probe is where Newton's law puts it" (
  sketch: AnyTrip,
  share: u8,
) {
  set_time_limit(120s)
  (mission, trip) = sketch.plan() else return
  day = trip.departure() + trip.days() * Int(share) / 255
  frame = on_day(map_of(mission, trip), trip, day)
  for planet in trip.planets {
    ink = planet_ink(trip, planet)
    orbit = frame.first(:ring, ink)
    expect gap(frame.center(ink), place(frame, trip, planet.position_on(day))) < rounding
    expect gap(frame.center(ink), orbit.start()).is_near(orbit.radius, rounding)
  }

  for bystander in frame.all(:disc, :muted) {
    expect mission.waypoints().any(planet => {
      gap(bystander.start(), place(frame, trip, planet.position_on(day))) < rounding
    })
  }

  (_, flight) = newton.fly_trip(mission.star, trip, day)

  // The probe moves in straight lines between samples, which cuts corners by less than a pixel.
  expect gap(frame.probe(), place(frame, trip, flight.position)) < 1.0 + probe_rounding(trip)
}

test "the map lists every event with its date and burn, and numbers the flybys if there are several" (
  sketch: AnyTrip,
) {
  set_time_limit(120s)
  (mission, trip) = sketch.plan() else return
  frame = map_of(mission, trip).still()
  labels = frame.marks.filter(mark => mark.kind == :label)
  listed = labels.map(label => label.text).join("|")
  for at, event in report.events(mission, trip) {
    expect listed.contains("{event.action}|{event.date}|burning {event.fuel}")
    ring = place(frame, trip, trip.planets[at].position_on(trip.dates()[at]))
    expect labels.any(label => label.text == "{at}" and gap(label.start(), ring) < 25.0)
      == (event.action.starts_with("Swing") and trip.legs.size > 2)
  }
}

test "the probe and every planet on the route stay in view" (sketch: AnyTrip, share: u8) {
  set_time_limit(120s)
  (mission, trip) = sketch.plan() else return
  map = map_of(mission, trip)
  for progress in [0.0, F64(share) / 255.0] {
    frame = map.at(progress)
    for ink in trip.planets.map(planet => planet_ink(trip, planet)) + [Ink.bright] {
      expect frame.first(:disc, ink).is_in_window(vec2(10.0, 10.0))
    }
  }
}

fn readme_example() -> (Mission, Trip) {
  samples.voyage([("Haven", "2408-05-16"), ("Goliath", "2409-11-07"), ("Rime", "2416-04-19")])
}

test "Rime stays in view as it rounds the top of the map" {
  (mission, trip) = readme_example()
  map = map_of(mission, trip)
  for step in 0..=20 {
    expect map.at(F64(step) / 20.0).first(:disc, :destination).is_in_window(vec2(10.0, 10.0))
  }
}

test "orbits stop short of the heading and the list of events" (sketch: AnyTrip) {
  set_time_limit(120s)
  (mission, trip) = sketch.plan() else return
  frame = map_of(mission, trip).still()
  marks = frame.marks
  heading = marks.first_where(mark => mark.text.starts_with("The voyage")) else panic("no heading")
  event = marks.first_where(mark => mark.text.starts_with("Leave ")) else panic("no events")
  for orbit in marks.filter(mark => mark.kind == :ring and mark.start() == frame.center(:star)) {
    window = orbit.window else panic("an orbit isn't confined")
    expect heading.start().y + 5.0 < window.corner.y
    expect window.corner.y + window.size.y < event.start().y - 14.0
  }
}

fn check_names(mission: Mission, trip: Trip, share: u8) {
  frame = map_of(mission, trip).at(F64(share) / 255.0)
  for planet in trip.planets {
    ink = planet_ink(trip, planet)
    [name] = frame.all(:label, ink).filter(label => label.text == planet.name)
      else panic("{planet.name} should be named once")
    expect name.is_in_window(vec2(50.0, 12.0))
    (low, high) = name.corners()
    if gap(frame.center(ink).max(low).min(high), frame.center(ink)) < 16.0 { continue }
    pointer = frame.first(:line(:thin), ink)
    orbit = frame.first(:ring, ink)
    expect gap(pointer.start(), orbit.start()).is_near(orbit.radius, rounding)
    expect gap(pointer.end(), name.start()) < 7.0
  }
}

test "every planet on the route is named in view, beside it or by a line to its orbit" (
  sketch: AnyTrip,
  share: u8,
) {
  set_time_limit(120s)
  (mission, trip) = sketch.plan() else return
  check_names(mission, trip, share)
}

test "a name keeps off the list of events when the star is low on the map" {
  sketch = EmberMission {
    home: 0,
    destination: 0,
    start: 22329,
    window: 0,
    max_days: 1,
    stops: false,
  }

  start = OneFlybyInEmber { sketch, via: 2, first: 30, second: 233 }
  drawn = AnyTrip { start: :in_ember(start), detours: [Detour { choice: 0, length: 4 }] }
  (mission, trip) = drawn.plan() else panic("these dates can be flown")
  check_names(mission, trip, 0)
}

fn overlap(one: (Vector, Vector), other: (Vector, Vector)) -> Bool {
  common = one.1.min(other.1) - one.0.max(other.0)
  common.x > 0.0 and common.y > 0.0
}

fn check_names_apart(mission: Mission, trip: Trip) {
  drawing = picture.draw(mission, trip, none)
  for title in ["The voyage", "The inner orbits"] {
    if not drawing.contains(title) { continue }
    map = viewer.panel(drawing, title)
    for frame in [map.at(0.0), map.at(1.0)] {
      names = frame.marks.filter(mark => mission.planets.any(planet => planet.name == mark.text))
      expect trip.planets.all(planet => frame.says(planet.name))
      for at, name in names {
        for other in names[..at] { expect not overlap(name.corners(), other.corners()) }
        for planet in trip.planets {
          dot = frame.first(:disc, planet_ink(trip, planet))
          reach = vec2(dot.radius, dot.radius)
          expect not overlap(name.corners(), (dot.start() - reach, dot.start() + reach))
        }
      }
    }
  }
}

test "Goliath doesn't come to rest under Cinder's name" {
  (mission, trip) = samples.voyage([
    ("Haven", "2403-07-30"),
    ("Goliath", "2404-09-20"),
    ("Veil", "2405-12-12"),
    ("Rime", "2409-08-08"),
    ("Cinder", "2414-03-22"),
    ("Veil", "2414-05-22"),
  ])
  check_names_apart(mission, trip)
}

test "at the start and the end, no name covers another, or a planet on the route" (
  sketch: AnyTrip,
) {
  set_time_limit(120s)
  (mission, trip) = sketch.plan() else return
  check_names_apart(mission, trip)
}

test "names keep apart, and in view, when eight planets line up" (sketch: HuddledTrip, share: u8) {
  set_time_limit(120s)
  (mission, trip) = sketch.plan() else return
  check_names_apart(mission, trip)
  check_names(mission, trip, share)
}

test "Haven's name keeps still, since its orbit is small" {
  (mission, trip) = readme_example()
  map = map_of(mission, trip)
  name = map.at(0.0).first(:label, :home)
  expect name.text == "Haven" and map.at(0.3).first(:label, :home) == name
}

test "a star in any corner has room for the names of the longest route" {
  window = svg.box(0.0, 0.0, 600.0, 400.0)
  inside = window.shrunk(margin)
  origin = inside.corner + inside.size * vec2(each(0.0, 1.0), each(0.0, 1.0))
  expect name_spots(window, View { origin, scale: 1.0 }).size >= missions.most_vias + 2
}

test "beside the heading is the date that the probe has reached, at least to the month" (
  sketch: AnyTrip,
  share: u8,
) {
  set_time_limit(120s)
  (mission, trip) = sketch.plan() else return
  elapsed = trip.days() * Int(share) / 256
  noon = map_of(mission, trip).at((F64(elapsed) + 0.5) / F64(trip.days()))
  [shown, _] = noon.all(:label, :bright).filter(label => label.start().y < 30.0)
    else panic("there should be one date, and the heading")

  // Beyond two centuries, months pass faster than a screen's frames, and it may lag by one.
  lag = if trip.days() < 199 * 365 { 0 } else { trip.days() / 1000 }
  day = trip.departure() + elapsed
  expect words.date(max(day - lag, trip.departure()))[..7] <= shown.text <= words.date(day)
}

fn grand_tour() -> (Mission, Trip) {
  samples.voyage([
    ("Haven", "2400-09-11"),
    ("Veil", "2401-02-04"),
    ("Haven", "2401-12-19"),
    ("Veil", "2402-03-22"),
    ("Goliath", "2403-06-08"),
    ("Rime", "2414-05-30"),
  ])
}

test "flybys on small orbits are shown again, far enough apart to follow" {
  (mission, trip) = grand_tour()
  closer = viewer.panel(picture.draw(mission, trip, none), "The inner orbits")
  expect closer.moving_seconds == map_of(mission, trip).moving_seconds
  var places = List<Vector>()
  for at, day in trip.dates()[..4] {
    frame = on_day(closer, trip, day)
    planet = frame.first(:disc, planet_ink(trip, trip.planets[at]))
    expect gap(frame.probe(), planet.start()) < probe_rounding(trip)
    expect planet.is_in_window(margin) and frame.says(trip.planets[at].name)
    expect places.all(other => gap(other, planet.start()) > 100.0)
    places.push(planet.start())
  }
}

test "a map with room for its flybys isn't enlarged" {
  (mission, trip) = each(
    readme_example(),
    samples.voyage([
      ("Haven", "2408-08-06"),
      ("Cinder", "2408-11-20"),
      ("Veil", "2409-01-03"),
      ("Cinder", "2409-05-06"),
    ]),
  )
  expect not picture.draw(mission, trip, none).contains("The inner orbits")
}

test "a voyage with more legs plays for longer" {
  (mission, trip) = readme_example()
  (tour, longer) = grand_tour()
  expect map_of(tour, longer).moving_seconds
    .is_near(2.5 * map_of(mission, trip).moving_seconds, 1e-9)
}
