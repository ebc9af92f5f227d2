import ./invented { AnyTrip }
import ./newton
import ./picture
import ./solar { Day }
import ./viewer { Frame, Panel, gap, rounding }

fn map_of(mission: Mission, trip: Trip) -> Panel {
  viewer.panel(picture.draw(mission, trip, none), "The voyage")
}

fn on_day(map: Panel, trip: Trip, day: Day) -> Frame {
  map.at(F64(day - trip.departure()) / F64(trip.arrival() - trip.departure()))
}

// Times are rounded to a millionth of the trip, and a probe may cross the map in its shorter leg.
fn probe_rounding(trip: Trip) -> F64 {
  rounding + 1e-6 * 600.0 * F64(trip.days()) / F64(min(trip.legs[0].days(), trip.legs[1].days()))
}

// Where a place in the system belongs on the map, going by the star and the largest orbit shown.
fn place(frame: Frame, mission: Mission, trip: Trip, position: Vector) -> Vector {
  orbits = [
    (mission.home.orbit_radius, Ink.home),
    (trip.planets[1].orbit_radius, Ink.via),
    (mission.destination.orbit_radius, Ink.destination),
  ]
  (radius, ink) = orbits.max_by(orbit => orbit.0) else panic("there are three")
  frame.center(:star) + vec2(position.x, -position.y) * (frame.first(:ring, ink).radius / radius)
}

test "the probe meets each planet on the report's day, inside that planet's ring" (
  sketch: AnyTrip,
) {
  set_time_limit(120s)
  (mission, trip) = sketch.plan() else return
  map = map_of(mission, trip)
  for (day, ink) in [
    (trip.departure(), Ink.home),
    (trip.legs[0].end, Ink.via),
    (trip.arrival(), Ink.destination),
  ] {
    frame = on_day(map, trip, day)
    expect gap(frame.probe(), frame.center(ink)) < probe_rounding(trip)
    expect frame.all(:ring, ink).any(ring => gap(ring.start(), frame.center(ink)) < rounding)
  }
}

test "on any day, the planets are on their orbits and the probe is where Newton's law puts it" (
  sketch: AnyTrip,
  share: u8,
) {
  set_time_limit(120s)
  (mission, trip) = sketch.plan() else return
  day = trip.departure() + trip.days() * Int(share) / 255
  frame = on_day(map_of(mission, trip), trip, day)
  for (planet, ink) in [
    (mission.home, Ink.home),
    (trip.planets[1], Ink.via),
    (mission.destination, Ink.destination),
  ] {
    orbit = frame.first(:ring, ink)
    expect gap(frame.center(ink), place(frame, mission, trip, planet.position_on(day))) < rounding
    expect gap(frame.center(ink), orbit.start()).is_near(orbit.radius, rounding)
  }

  for bystander in frame.all(:disc, :muted) {
    expect mission.waypoints.any(planet => {
      gap(bystander.start(), place(frame, mission, trip, planet.position_on(day))) < rounding
    })
  }

  flight = if day <= trip.legs[0].end {
    newton.fly_leg(mission.star, mission.home, trip.legs[0], day)
  } else {
    newton.fly_leg(mission.star, trip.planets[1], trip.legs[1], day)
  }

  // The probe moves in straight lines between samples, which cuts corners by less than a pixel.
  expect gap(frame.probe(), place(frame, mission, trip, flight.position))
    < 1.0 + probe_rounding(trip)
}
