// The whole trip, seen from above the star.
part map_layout

import markup
import math { tau }
import vectors { vec2 }
import ./calendar
import ./missions { Mission }
import ./palette { leg_inks, planet_ink }
import ./report
import ./solar { Day, Planet, Vector }
import ./svg { Align, Box, Ink, Key, View, centering_drop }
import ./trips { Trip }
import ./voyages { Voyage, loop_seconds }

const heading_height = 38.0
const date_width = 124.0
const itinerary_height = 76.0

// At the edge of the sky, this leaves room for a planet's name.
const margin = vec2(56.0, 34.0)
const name_room = 100.0

const dot_radius = 6.0

// On an orbit of no more pixels than this, a name would whirl over its neighbors.
const small_orbit = 60.0

// Paths that were enlarged any more would strain the viewer.
const most_zoom = 40.0

pub fn draw(frame: Box, mission: Mission, trip: Trip, voyage: Voyage) -> Html {
  var window =
    svg.box(0.0, heading_height, frame.size.x, frame.size.y - heading_height - itinerary_height)
  crowded = crowded_orbit(trip, choose_view(window, trip, voyage))
  if crowded is not none { window.size.x /= 2.0 }

  view = choose_view(window, trip, voyage)
  date_spot = vec2(frame.size.x - date_width, 27.0)
  shapes = [
    sky(window, view, mission, trip, voyage),
    itinerary(frame, mission, trip),
    calendar.draw(date_spot, trip.departure(), trip.arrival(), loop_seconds(trip)),
  ]
  title = "The voyage, seen from above {mission.star.name}"
  whole = svg.panel(frame, title, shapes, spare: date_width)
  radius = crowded else return whole

  beside = Box { ..window, corner: frame.corner + vec2(window.size.x, heading_height) }
  scale = min(0.3 * window.size.y / radius, most_zoom * view.scale)
  "{whole}{enlargement(beside, scale, mission, trip, voyage)}"
}

// Several flybys can't be told apart on small orbits. If any is on one, this is the radius of the
// route's largest small orbit.
fn crowded_orbit(trip: Trip, view: View) -> F64? {
  if trip.flybys.size == 1 or not trip.route().any(via => is_small(via, view)) { return none }
  small = trip.planets.filter(planet => is_small(planet, view))
  small.max_by(planet => planet.orbit_radius)?.orbit_radius
}

// The middle of the map again, at a larger scale.
fn enlargement(frame: Box, scale: F64, mission: Mission, trip: Trip, voyage: Voyage) -> Html {
  window = svg.box(0.0, heading_height, frame.size.x, frame.size.y - heading_height)
  view = View { origin: window.corner + window.size / 2.0, scale }
  svg.panel(frame, "The inner orbits, enlarged", [
    sky(window, view, mission, trip, voyage),
    svg.line([vec2(0.0, 0.0), vec2(0.0, frame.size.y)], :faint, :bold),
  ])
}

fn sky(window: Box, view: View, mission: Mission, trip: Trip, voyage: Voyage) -> Html {
  paths = voyage.legs.map(points => {
    points.map(p => Key { progress: p.progress, point: view.place(north_up(p.position)) })
  })

  // An orbit that's far out of view would only strain the viewer.
  bystanders = mission.waypoints().filter(planet => {
    planet.orbit_radius * view.scale < window.size.length()
      and not trip.planets.any(visited => visited.name == planet.name)
  })

  path = paths.flat_map(keys => keys.map(key => key.point))
  layout = Layout(window, view, trip, bystanders, path)

  star_size = max(mission.star.radius * view.scale, 5.0)
  var shapes: List<Html> = [
    svg.disc(view.origin, star_size + 6.0, :star, 0.18),
    svg.disc(view.origin, star_size, :star),
  ]
  for planet in bystanders {
    shapes.push(orbiting(planet, :muted, 2.5, view, trip, layout.riders.get(planet.name)))
  }

  for planet in solar.distinct_planets(trip.planets) {
    side = layout.riders.get(planet.name)
    shapes.push(orbiting(planet, planet_ink(trip, planet), dot_radius, view, trip, side))
  }

  shapes += event_rings(trip, view, layout)
  for callout in layout.callouts { shapes += callout.draw(planet_ink(trip, callout.planet)) }
  shapes.push(svg.flight(paths, leg_inks, loop_seconds(trip)))
  svg.clipped(shapes, window)
}

// A screen's y points down.
fn north_up(position: Vector) -> Vector { vec2(position.x, -position.y) }

fn center_of(planet: Planet, day: Day, view: View) -> Vector {
  view.place(north_up(planet.position_on(day)))
}

// Shows the whole path, the smaller orbits, and as much of the largest as its planet covers. All of
// that one would leave the rest tiny.
fn choose_view(window: Box, trip: Trip, voyage: Voyage) -> View {
  planets = solar.distinct_planets(trip.planets).sorted_by(planet => -planet.orbit_radius)
  inner = vec2(1.0, 1.0) * planets[1].orbit_radius
  places = voyage.points().map(point => point.position) + extremes(planets[0], trip)
  View.fitting(places.map(north_up) + [inner, -inner], window.shrunk(margin))
}

// Where the planet starts and ends the trip, and where it crosses the map's axes in between.
fn extremes(planet: Planet, trip: Trip) -> List<Vector> {
  quarter = tau / 4.0
  first = (planet.angle_on(trip.departure()) / quarter).ceil()
  var places: List<Vector> = [
    planet.position_on(trip.departure()),
    planet.position_on(trip.arrival()),
  ]
  for later in 0..4 {
    angle = (first + F64(later)) * quarter
    if angle < planet.angle_on(trip.arrival()) {
      places.push(vec2(angle.cos(), angle.sin()) * planet.orbit_radius)
    }
  }

  places
}

fn is_small(planet: Planet, view: View) -> Bool { planet.orbit_radius * view.scale <= small_orbit }

fn orbiting(planet: Planet, ink: Ink, size: F64, view: View, trip: Trip, name_side: Side?) -> Html {
  radius = planet.orbit_radius * view.scale
  start = planet.angle_on(trip.departure()).to_degrees()
  from = start.floor_mod(360.0)
  to = from + planet.angle_on(trip.arrival()).to_degrees() - start

  var body: List<Html> = [svg.disc(vec2(0.0, 0.0), size, ink)]

  // Turning the name back keeps it upright.
  if name_side is some(side) {
    name = svg.label(side.offset, planet.name, ink, align: side.align, room: name_room)
    body.push(svg.turning([svg.rimmed(name)], from, to, loop_seconds(trip)))
  }

  lap = svg.turning([svg.shifted(body, vec2(radius, 0.0))], -from, -to, loop_seconds(trip))
  svg.shifted([svg.ring(vec2(0.0, 0.0), radius, ink, :thin), lap], view.origin)
}

fn Callout.draw(self, ink: Ink) -> List<Html> {
  [
    svg.line([@foot, @spot], ink, :thin),
    svg.rimmed(svg.label(@start(), @planet.name, ink, align: @align, room: name_room)),
  ]
}

// Where there are several flybys, each goes by its number. That's also its place among the events.
fn is_numbered(trip: Trip, event: Int) -> Bool {
  trip.flybys.size > 1 and 1 <= event <= trip.flybys.size
}

fn number(center: Vector, event: Int, ink: Ink) -> Html {
  svg.label(center + vec2(0.0, centering_drop), "{event}", ink, align: :center)
}

fn event_rings(trip: Trip, view: View, layout: Layout) -> List<Html> {
  var shapes = List<Html>()
  for at, day in trip.dates() {
    ink = planet_ink(trip, trip.planets[at])
    shapes.push(svg.ring(center_of(trip.planets[at], day, view), 10.0, ink, :bold))
    if layout.numbers.get(at) is some(spot) { shapes.push(number(spot, at, ink)) }
  }

  shapes
}

fn itinerary(frame: Box, mission: Mission, trip: Trip) -> Html {
  column = (frame.size.x - 24.0) / F64(trip.planets.size)
  room = column - 32.0
  var shapes: List<Html> = [
    "<rect width=\"{frame.size.x}\" height=\"{itinerary_height}\" rx=\"10\" fill=\"#1a2442\"/>",
  ]
  for at, event in report.events(mission, trip) {
    ink = planet_ink(trip, trip.planets[at])
    left = 42.0 + column * F64(at)
    shapes.extend([
      svg.ring(vec2(left - 17.0, 20.0), 7.0, ink, :bold),
      svg.label(vec2(left, 25.0), event.action, ink, size: 14.0, room: room),
      svg.label(vec2(left, 44.0), event.date, :bright),
      svg.label(vec2(left, 62.0), "burning {event.fuel}", :muted, room: room),
    ])
    if is_numbered(trip, at) { shapes.push(number(vec2(left - 17.0, 39.5), at, ink)) }
  }

  svg.shifted(shapes, vec2(0.0, frame.size.y - itinerary_height))
}
