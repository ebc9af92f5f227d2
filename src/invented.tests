// Solar systems made up from a seed, so that the tests don't rest on two tame ones.
import random { Rng }
import time
import ./missions { Mission, Request }
import ./samples { Headroom, TripSketch }
import ./solar { Planet, System }
import ./trips { Trip }

pub type Layout =
  | scattered   // Orbits are anywhere from 0.2 to 30 au.
  | crowded     // They're within a tenth of one size.
  | one_orbit   // The planets share an orbit.
  | giant_star  // The star fills much of the smallest orbit, and blocks many arcs.

// Each doubling is as likely as any other.
fn spread(edit rng: Rng, low: F64, high: F64) -> F64 { low * (high / low).pow(rng.float()) }

fn planet_json(edit rng: Rng, name: Str, orbit_au: F64) -> Text {
  mass = spread(edit rng, 0.001, 1000.0)
  angle = 360.0 * rng.float()
  safe_height = spread(edit rng, 100.0, 100_000.0)
  """
    \{"name": "{name}", "orbit_au": {orbit_au}, "angle_degrees": {angle}, "mass_earths": {mass},
    "radius_km": {6400.0 * mass.cbrt()}, "safe_height_km": {safe_height}}
    """
}

fn system(edit rng: Rng, layout: Layout, names: [Text]) -> System {
  typical = spread(edit rng, 0.2, 30.0)
  var orbits = List<F64>(), planets = List<Text>()
  for name in names {
    orbit = match layout {
      :scattered | :giant_star => spread(edit rng, 0.2, 30.0)
      :crowded => typical * spread(edit rng, 0.9, 1.1)
      :one_orbit => typical
    }

    orbits.push(orbit)
    planets.push(planet_json(edit rng, name, orbit))
  }

  room = (orbits.min() else panic("a system has planets")) * solar.km_per_au
  radius = if layout == :giant_star { room * spread(edit rng, 0.2, 0.98) } else { 700_000.0 }
  mass = spread(edit rng, 0.2, 3.0)
  source = """
    \{"epoch": "2400-01-01", "planets": [{planets.join(", ")}],
    "star": \{"name": "Star", "mass_suns": {mass}, "radius_km": {radius}}}
    """
  solar.parse(source) catch e { panic("{e.message}") }
}

// A generated mission, which leaves on one day and has the usual limit on its length.
pub data Invented { layout: Layout, seed: u32, stops: Bool }

pub fn Invented.mission(self) -> Mission {
  var rng = random.new(@seed)
  day = time.Date.from_day_number(samples.date("2400-01-01").day_number() + rng.below(40_000))
  samples.mission(system(edit rng, @layout, ["Home", "Waypoint", "Goal"]), Request {
    from: "Home",
    to: "Goal",
    earliest: day,
    latest: day,
    stops: @stops,
  })
}

pub type Percent = Int where 1 <= it <= 200

// A real safe height is seldom in the way, so these are up to half the size of the planet's orbit.
pub fn with_wide_berth(planet: Planet, share: Percent) -> Planet {
  Planet { ..planet, safe_height: planet.orbit_radius * F64(share) / 400.0 }
}

// A generated trip. In an invented system, a leg's length is a share of half the usual limit.
pub type AnyTrip =
  | in_ember(TripSketch)
  | elsewhere(sketch: Invented, first: Percent, second: Percent)

pub fn AnyTrip.plan(self) -> (Mission, Trip)? {
  match self {
    :in_ember(sketch) => sketch.plan()
    :elsewhere(sketch, first, second) => {
      usual = sketch.mission()
      departure = usual.earliest
      encounter = departure + (usual.max_days * first).ceil_div(200)
      arrival = encounter + (usual.max_days * second).ceil_div(200)
      asked = Mission { ..usual, max_days: arrival - departure }
      (asked, try trips.plan(asked, [asked.waypoints()[0]], [departure, encounter, arrival]))
    }
  }
}

// One more flyby: which of the planets that may come next, and the length of the leg after it.
pub data Detour { choice: u8, length: Percent }
pub type Detours = List<Detour> where it.size <= 3

// A generated trip with one to four flybys.
pub data AnyChain { start: AnyTrip, detours: Detours }

pub fn AnyChain.plan(self) -> (Mission, Trip)? {
  (usual, trip) = try @start.plan()
  var route = copy trip.route(), dates = trip.dates()
  for at, detour in @detours {
    var choices = usual.waypoints() + [usual.home]
    if at < @detours.size - 1 { choices.push(usual.destination) }
    choices.retain(planet => planet.name != route[at].name)
    route.push(choices[Int(detour.choice) % choices.size])
    dates.push(dates[at + 2] + (trip.days() * detour.length).ceil_div(200))
  }

  asked = Mission { ..usual, max_days: dates[dates.size - 1] - dates[0] }
  (asked, try trips.plan(asked, route, dates))
}

// Any one flyby of a generated trip, which may be under a limit on height.
pub data AnyFlyby { chain: AnyChain, choice: u8, headroom: Headroom? }

// Also returns the flyby's place among the trip's.
pub fn AnyFlyby.plan(self) -> (Mission, Trip, Int)? {
  (usual, drawn) = try @chain.plan()
  mission = Mission { ..usual, max_height: @headroom?.above(drawn.route()) }
  trip = trips.plan(mission, drawn.route(), drawn.dates()) else panic("the limit is a safe one")
  (mission, trip, Int(@choice) % trip.flybys.size)
}

// A generated trip among eight planets that all but line up as it starts, or as it ends.
pub data Huddle { layout: Layout, seed: u32, flybys: Int where 1 <= it <= 4, is_at_end: Bool }

pub fn Huddle.plan(self) -> (Mission, Trip)? {
  var rng = random.new(@seed)
  var names: List<Text> = [
    "Io", "Ill", "Mars", "Goliath", "WWWWWW", "Mummery", "OOMMOO", "Llanfairpwllgwyngyllgogery",
  ]
  rng.shuffle(edit names)
  var sky = system(edit rng, @layout, names)
  asked = samples.request(names[0], names[1], "2400-01-01", "2400-01-01")
  longest_leg = samples.mission(sky, asked).max_days / 3
  var dates: List<solar.Day> = [asked.earliest.day_number()]
  for at in 0..=@flybys { dates.push(dates[at] + 1 + rng.below(longest_leg)) }

  (departure, arrival) = (dates[0], dates[@flybys + 1])
  (direction, scatter) = (6.3 * rng.float(), spread(edit rng, 0.01, 1.0))
  for edit planet in sky.planets {
    planet.epoch = if @is_at_end { arrival } else { departure }
    planet.angle_at_epoch = direction + scatter * rng.float()
  }

  mission = samples.mission(sky, Request { ..asked, max_days: arrival - departure })
  (mission, try trips.plan(mission, sky.planets[2..2 + @flybys], dates))
}
