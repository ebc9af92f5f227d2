// Where the planets' names and the flybys' numbers go. Nothing is drawn here. At the start and at
// the end, no name covers another, or a planet of the route. A name rides beside its planet if it
// can, and otherwise keeps still, with a line to its orbit.
part of map_panel

data Layout {
  // Which side each name that rides is on.
  riders: Map<Text, Side> = Map(),
  // The rest of the route's names.
  callouts: List<Callout> = [],
  // The center of each flyby's number, if there are several.
  numbers: Map<Int, Vector> = Map(),
}

// The offset is from the planet's center.
table Side | offset: Vector              | align: Align {
  above    | vec2(0.0, -15.0)            | :center
  below    | vec2(0.0, 21.5)             | :center
  right    | vec2(14.0, centering_drop)  | :left
  left     | vec2(-14.0, centering_drop) | :right
}

// Each step makes way for those before it, so their order decides who gets the best places. `path`
// is the probe's, on the screen.
fn Layout.new(window: Box, view: View, trip: Trip, bystanders: [Planet], path: [Vector]) -> Layout {
  var placer = Placer(window, view, trip, path)
  placer.place_riders()
  placer.place_numbers()
  placer.place_callouts()
  placer.place_bystanders(bystanders)
  placer.layout
}

// What something covers at the start of the trip, and at the end.
data Cover { start: Box, end: Box }

// A layout that's being made. What's in the way is kept in two lists, since it matters in two ways.
data Placer {
  window: Box,
  view: View,
  trip: Trip,
  // What a name mustn't overlap: the route's planets, and the names so far.
  covers: List<Cover> = [],
  // What a number or a callout would rather be far from, but may cross: the probe's path, the star,
  // the numbers and callouts so far, and any of the route's names that isn't above its planet.
  clutter: List<Vector>,
  layout: Layout = Layout {},
}

fn Placer.new(window: Box, view: View, trip: Trip, path: [Vector]) -> Placer {
  var placer = Placer { window, view, trip, clutter: path + [view.origin] }
  dot = svg.box(-dot_radius, -dot_radius, 2.0 * dot_radius, 2.0 * dot_radius)
  placer.covers = trip.planets.map(planet => placer.carried(dot, planet))
  placer
}

fn Placer.resting_place(self, planet: Planet) -> Vector {
  center_of(planet, @trip.arrival(), @view)
}

// What a shape covers as it goes round with the planet.
fn Placer.carried(self, shape: Box, planet: Planet) -> Cover {
  Cover {
    start: Box { ..shape, corner: shape.corner + center_of(planet, @trip.departure(), @view) },
    end: Box { ..shape, corner: shape.corner + @resting_place(planet) },
  }
}

fn Placer.clashes(self, cover: Cover) -> Int {
  @covers.count(other => other.start.overlaps(cover.start) or other.end.overlaps(cover.end))
}

// Of two planets that come to rest together, the higher chooses first, and has its name above.
fn Placer.place_riders(edit self) {
  planets = solar.distinct_planets(@trip.planets).sorted_by(planet => @resting_place(planet).y)
  for planet in planets {
    side = @free_side(planet) else continue
    @put_rider(planet, side)
    if side != :above { @clutter.push(@resting_place(planet) + side.offset) }
  }
}

// A planet that's off the route goes unnamed if it has no free side.
fn Placer.place_bystanders(edit self, bystanders: [Planet]) {
  for planet in bystanders {
    if @free_side(planet) is some(side) { @put_rider(planet, side) }
  }
}

fn Placer.put_rider(edit self, planet: Planet, side: Side) {
  @covers.push(@rider_cover(planet, side))
  @layout.riders[planet.name] = side
}

// The first side of the planet on which its name could ride.
fn Placer.free_side(self, planet: Planet) -> Side? {
  if is_small(planet, @view) { return none }
  for side in Side.all {
    if @clashes(@rider_cover(planet, side)) == 0 and @stays_in_view(planet, side) { return side }
  }

  none
}

fn Placer.rider_cover(self, planet: Planet, side: Side) -> Cover {
  @carried(name_box(planet, side.offset, side.align), planet)
}

// The map's margin always has room for a name above or below.
fn Placer.stays_in_view(self, planet: Planet, side: Side) -> Bool {
  side.align == :center or extremes(planet, @trip).all(place => {
    has_room(@window, @view.place(north_up(place)) + side.offset, side.align)
  })
}

fn name_box(planet: Planet, at: Vector, align: Align) -> Box {
  svg.label_box(at, planet.name, align, name_room)
}

// A flyby's number goes on whichever side of its ring has the most room.
fn Placer.place_numbers(edit self) {
  for at, day in @trip.dates() {
    if not is_numbered(@trip, at) { continue }
    center = center_of(@trip.planets[at], day, @view)
    sides = List.filled_by(12, hour => {
      angle = F64(30 * hour).to_radians()
      center + vec2(angle.cos(), angle.sin()) * 20.0
    })

    spot = sides.max_by(side => @room_at(side)) else panic("a ring has sides")
    @layout.numbers[at] = spot
    @clutter.push(spot)
  }
}

fn Placer.room_at(self, spot: Vector) -> F64 {
  var room = F64.infinity()
  for other in @clutter { room = min(room, (spot - other).length()) }
  room
}

// Each of the route's names that doesn't ride keeps still.
fn Placer.place_callouts(edit self) {
  for planet in solar.distinct_planets(@trip.planets) {
    if @layout.riders.has(planet.name) { continue }
    callout = @around_small_orbits(planet) else @near_resting_place(planet)
    @covers.push(callout.cover())
    @clutter.push(callout.spot)
    @layout.callouts.push(callout)
  }
}

// A planet on a small orbit has its name outside them all, wherever there's the most room.
fn Placer.around_small_orbits(self, planet: Planet) -> Callout? {
  if not is_small(planet, @view) { return none }
  callouts = name_spots(@window, @view).map(spot => Callout(planet, @view, spot))
  free = callouts.filter(callout => @clashes(callout.cover()) == 0)
  try free.max_by(callout => @room_at(callout.spot))
}

// Places around the small orbits, a line of type apart, from which a name can run outward.
fn name_spots(window: Box, view: View) -> List<Vector> {
  radius = small_orbit + 24.0
  var spots = List<Vector>()
  for row in -5..=5 {
    y = 16.0 * F64(row)
    for align in [Align.left, Align.right] {
      spot = view.origin + vec2(align.direction * (radius * radius - y * y).sqrt(), y)
      if has_room(window, spot, align) { spots.push(spot) }
    }
  }

  spots
}

// Whether a name that runs from `spot` stays in view.
fn has_room(window: Box, spot: Vector, align: Align) -> Bool {
  window.shrunk(vec2(8.0, 17.0)).holds(spot + vec2(align.direction * name_room, 0.0))
}

// The last resort is the free place, anywhere on the map, that's nearest to where the planet ends.
fn Placer.near_resting_place(self, planet: Planet) -> Callout {
  inside = @window.shrunk(margin)
  rest = @resting_place(planet)
  var callouts = List<Callout>()
  for row in 0..=40 {
    for column in 0..=40 {
      spot = inside.corner + inside.size * vec2(F64(column), F64(row)) / 40.0
      if (spot - @view.origin).length() < small_orbit or (spot - rest).length() < 20.0 { continue }
      callout = Callout(planet, @view, spot)
      if has_room(@window, spot, callout.align) { callouts.push(callout) }
    }
  }

  callouts.min_by(callout => (@clashes(callout.cover()), (callout.spot - rest).length()))
    else panic("the small orbits don't fill the map")
}

// A name that keeps still, at the end of a line from `foot`, on its planet's orbit, to `spot`.
data Callout { planet: Planet, foot: Vector, spot: Vector, align: Align }

fn Callout.new(planet: Planet, view: View, spot: Vector) -> Callout {
  outward = (spot - view.origin) / (spot - view.origin).length()
  foot = view.place(outward * planet.orbit_radius)
  Callout { planet, foot, spot, align: if spot.x > foot.x { :left } else { :right } }
}

fn Callout.start(self) -> Vector { @spot + vec2(4.0 * @align.direction, centering_drop) }

fn Callout.cover(self) -> Cover {
  shape = name_box(@planet, @start(), @align)
  Cover { start: shape, end: shape }
}
