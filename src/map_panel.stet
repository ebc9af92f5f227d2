// The whole trip, seen from above the star.
import markup
import vectors { vec2 }
import ./missions { Mission }
import ./report
import ./solar { Planet, Vector }
import ./svg { Box, Ink, Key, View }
import ./trips { Trip }
import ./voyages { Voyage, loop_seconds }

const itinerary_height = 76.0

// The ink of each of the report's events.
pub const event_inks: [Ink; 3] = [:home, :via, :destination]

pub fn draw(frame: Box, mission: Mission, trip: Trip, voyage: Voyage) -> Html {
  view = choose_view(frame, mission, trip, voyage)
  first =
    voyage.first.map(p => Key { progress: p.progress, point: view.place(north_up(p.position)) })
  second =
    voyage.second.map(p => Key { progress: p.progress, point: view.place(north_up(p.position)) })

  star_size = max(mission.star.radius * view.scale, 5.0)
  var shapes: List<Html> = [
    svg.disc(view.origin, star_size + 6.0, :star, 0.18),
    svg.disc(view.origin, star_size, :star),
  ]
  for planet in mission.waypoints {
    // An orbit that's far out of view would only strain the viewer.
    if planet.name != trip.planets[1].name
        and planet.orbit_radius * view.scale < frame.size.length() {
      shapes.push(orbiting(planet, :muted, 2.5, view, trip))
    }
  }

  for at, planet in [mission.home, trip.planets[1], mission.destination] {
    shapes.push(orbiting(planet, event_inks[at], 6.0, view, trip))
  }

  for at, key in [first[0], second[0], second[second.size - 1]] {
    shapes.push(svg.ring(key.point, 10.0, event_inks[at], :bold))
  }

  shapes.push(svg.flight(first, second, loop_seconds))
  shapes.push(itinerary(frame, mission, trip))
  svg.panel(frame, "The voyage, seen from above {mission.star.name}", shapes)
}

// A screen's y points down.
fn north_up(position: Vector) -> Vector { vec2(position.x, -position.y) }

// Shows the whole path and the two smaller orbits. All of the largest would leave the rest tiny.
fn choose_view(frame: Box, mission: Mission, trip: Trip, voyage: Voyage) -> View {
  radii = [mission.home, trip.planets[1], mission.destination].map(planet => planet.orbit_radius)
  middle = radii.sorted_by(radius => radius)[1]
  path = (voyage.first + voyage.second).map(point => north_up(point.position))
  View.fitting(
    path + [vec2(middle, middle), vec2(-middle, -middle)],
    svg.box(50.0, 64.0, frame.size.x - 100.0, frame.size.y - 88.0 - itinerary_height),
  )
}

fn orbiting(planet: Planet, ink: Ink, size: F64, view: View, trip: Trip) -> Html {
  radius = planet.orbit_radius * view.scale
  start = planet.angle_on(trip.departure()).to_degrees()
  from = start.floor_mod(360.0)
  to = from + planet.angle_on(trip.arrival()).to_degrees() - start

  var body: List<Html> = [svg.disc(vec2(0.0, 0.0), size, ink)]

  // On a small orbit, a name would whirl over its neighbors. Turning it back keeps it upright.
  if radius > 60.0 {
    name = svg.label(vec2(0.0, -15.0), planet.name, ink, align: :center, room: 100.0)
    body.push(svg.turning([name], from, to, loop_seconds))
  }

  lap = svg.turning([svg.shifted(body, vec2(radius, 0.0))], -from, -to, loop_seconds)
  svg.shifted([svg.ring(vec2(0.0, 0.0), radius, ink, :thin), lap], view.origin)
}

fn itinerary(frame: Box, mission: Mission, trip: Trip) -> Html {
  column = (frame.size.x - 24.0) / 3.0
  room = column - 32.0
  var shapes: List<Html> = [
    "<rect width=\"{frame.size.x}\" height=\"{itinerary_height}\" rx=\"10\" fill=\"#1a2442\"/>",
  ]
  for at, event in report.events(mission, trip) {
    left = 42.0 + column * F64(at)
    shapes.extend([
      svg.ring(vec2(left - 17.0, 20.0), 7.0, event_inks[at], :bold),
      svg.label(vec2(left, 25.0), event.action, event_inks[at], size: 14.0, room: room),
      svg.label(vec2(left, 44.0), event.date, :bright),
      svg.label(vec2(left, 62.0), "burning {event.fuel}", :muted, room: room),
    ])
  }

  svg.shifted(shapes, vec2(0.0, frame.size.y - itinerary_height))
}
