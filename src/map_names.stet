// Where the planets' names go. At the start and at the end, none covers another, or a planet of the
// route. A name rides beside its planet if it can, and otherwise keeps still, with a line to its
// orbit.
part of map_panel

// What something covers at the start of the trip, and at the end.
data Cover { start: Box, end: Box }

data Names {
  window: Box,
  view: View,
  trip: Trip,
  covers: List<Cover> = [],
  // Which side each name that rides is on.
  riders: Map<Text, Side> = Map(),
}

// The offset is from the planet's center.
table Side | offset: Vector              | align: Align {
  above    | vec2(0.0, -15.0)            | :center
  below    | vec2(0.0, 21.5)             | :center
  right    | vec2(14.0, centering_drop)  | :left
  left     | vec2(-14.0, centering_drop) | :right
}

fn Names.new(window: Box, view: View, trip: Trip) -> Names {
  var names = Names { window, view, trip }
  dot = svg.box(-dot_radius, -dot_radius, 2.0 * dot_radius, 2.0 * dot_radius)
  names.covers = trip.planets.map(planet => names.carried(dot, planet))
  names
}

fn Names.center(self, planet: Planet, day: solar.Day) -> Vector {
  @view.place(north_up(planet.position_on(day)))
}

// What a shape covers as it goes round with the planet.
fn Names.carried(self, shape: Box, planet: Planet) -> Cover {
  Cover {
    start: Box { ..shape, corner: shape.corner + @center(planet, @trip.departure()) },
    end: Box { ..shape, corner: shape.corner + @center(planet, @trip.arrival()) },
  }
}

fn Names.clashes(self, cover: Cover) -> Int {
  @covers.count(other => other.start.overlaps(cover.start) or other.end.overlaps(cover.end))
}

// Of two planets that come to rest together, the higher chooses first, and has its name above. A
// name that's moved aside is added to `taken`, so that a flyby's number keeps off it.
fn Names.place_riders(edit self, edit taken: List<Vector>) {
  arrival = @trip.arrival()
  planets = solar.distinct_planets(@trip.planets).sorted_by(planet => @center(planet, arrival).y)
  for planet in planets {
    side = @ride(planet) else continue
    if side != :above { taken.push(@center(planet, arrival) + side.offset) }
  }
}

// Puts the name on the first side of its planet that's free, if there is one.
fn Names.ride(edit self, planet: Planet) -> Side? {
  if is_small(planet, @view) { return none }
  for side in Side.all {
    cover = @carried(name_box(planet, side.offset, side.align), planet)
    if @clashes(cover) > 0 or not @stays_in_view(planet, side) { continue }
    @covers.push(cover)
    @riders[planet.name] = side
    return side
  }

  none
}

// The map's margin always has room for a name above or below.
fn Names.stays_in_view(self, planet: Planet, side: Side) -> Bool {
  side.align == :center or extremes(planet, @trip).all(place => {
    has_room(@window, @view.place(north_up(place)) + side.offset, side.align)
  })
}

fn name_box(planet: Planet, at: Vector, align: Align) -> Box {
  svg.label_box(at, planet.name, align, name_room)
}

// Each of the route's names that doesn't ride keeps still.
fn Names.draw_the_rest(edit self, edit taken: List<Vector>) -> List<Html> {
  var shapes = List<Html>()
  for planet in solar.distinct_planets(@trip.planets) {
    if @riders.has(planet.name) { continue }
    callout = @around_small_orbits(planet, taken) else @near_resting_place(planet)
    shapes += callout.draw(planet_ink(@trip, planet))
    @covers.push(callout.cover())
    taken.push(callout.spot)
  }

  shapes
}

// A planet on a small orbit has its name outside them all, wherever there's the most room.
fn Names.around_small_orbits(self, planet: Planet, taken: [Vector]) -> Callout? {
  if not is_small(planet, @view) { return none }
  callouts = name_spots(@window, @view).map(spot => Callout(planet, @view, spot))
  free = callouts.filter(callout => @clashes(callout.cover()) == 0)
  try free.max_by(callout => room_at(callout.spot, taken))
}

// Places around the small orbits, a line of type apart, from which a name can run outward.
fn name_spots(window: Box, view: View) -> List<Vector> {
  radius = small_orbit + 24.0
  var spots = List<Vector>()
  for row in -5..=5 {
    y = 16.0 * F64(row)
    for align in [Align.left, Align.right] {
      spot = view.origin + vec2(align.direction * (radius * radius - y * y).sqrt(), y)
      if has_room(window, spot, align) { spots.push(spot) }
    }
  }

  spots
}

// Whether a name that runs from `spot` stays in view.
fn has_room(window: Box, spot: Vector, align: Align) -> Bool {
  window.shrunk(vec2(8.0, 17.0)).holds(spot + vec2(align.direction * name_room, 0.0))
}

// The last resort is the free place, anywhere on the map, that's nearest to where the planet ends.
fn Names.near_resting_place(self, planet: Planet) -> Callout {
  inside = @window.shrunk(margin)
  rest = @center(planet, @trip.arrival())
  var callouts = List<Callout>()
  for row in 0..=40 {
    for column in 0..=40 {
      spot = inside.corner + inside.size * vec2(F64(column), F64(row)) / 40.0
      if (spot - @view.origin).length() < small_orbit or (spot - rest).length() < 20.0 { continue }
      callout = Callout(planet, @view, spot)
      if has_room(@window, spot, callout.align) { callouts.push(callout) }
    }
  }

  callouts.min_by(callout => (@clashes(callout.cover()), (callout.spot - rest).length()))
    else panic("the small orbits don't fill the map")
}

// A name that keeps still, at the end of a line from `foot`, on its planet's orbit, to `spot`.
data Callout { planet: Planet, foot: Vector, spot: Vector, align: Align }

fn Callout.new(planet: Planet, view: View, spot: Vector) -> Callout {
  outward = (spot - view.origin) / (spot - view.origin).length()
  foot = view.place(outward * planet.orbit_radius)
  Callout { planet, foot, spot, align: if spot.x > foot.x { :left } else { :right } }
}

fn Callout.start(self) -> Vector { @spot + vec2(4.0 * @align.direction, centering_drop) }

fn Callout.cover(self) -> Cover {
  shape = name_box(@planet, @start(), @align)
  Cover { start: shape, end: shape }
}

fn Callout.draw(self, ink: Ink) -> List<Html> {
  [
    svg.line([@foot, @spot], ink, :thin),
    svg.rimmed(svg.label(@start(), @planet.name, ink, align: @align, room: name_room)),
  ]
}
