// Missions for tests to generate, and limits to vary them by. A test takes one of these types as a
// `sketch`, and `sketch.mission()` makes the mission.
import random { Rng }
import time
import ./flybys { MaxHeight }
import ./missions { Mission, Request }
import ./samples { date, ember }
import ./solar { Planet, System }

type Few = Int where 0 <= it <= 4

// A mission in Ember's system.
pub data EmberMission {
  home: Few,
  destination: Few,
  start: u16,
  window: Int where 0 <= it <= 25,
  max_days: Int where 1 <= it <= 900,
  stops: Bool,
}

pub fn EmberMission.mission(self, flybys: missions.FlybyCount? = none) -> Mission {
  sky = ember()
  other = if @destination == @home { (@home + 1) % 5 } else { @destination }
  first = date("2400-01-01").day_number() + Int(@start)
  samples.mission(sky, Request {
    from: sky.planets[@home].name,
    to: sky.planets[other].name,
    earliest: time.Date.from_day_number(first),
    latest: time.Date.from_day_number(first + @window),
    flybys,
    max_days: @max_days,
    stops: @stops,
  })
}

// The same mission, but with few enough dates for a test to try them all.
pub fn EmberMission.shortened(self, most_window: Int, most_days: Int) -> EmberMission {
  EmberMission { ..self, window: @window % (most_window + 1), max_days: 1 + @max_days % most_days }
}

pub type Orbits =
  | scattered   // Orbits are anywhere from 0.2 to 30 au.
  | crowded     // They're within a tenth of one size.
  | one_orbit   // The planets share an orbit.
  | giant_star  // The star fills much of the smallest orbit, and blocks many arcs.

// Each doubling is as likely as any other.
pub fn spread(edit rng: Rng, low: F64, high: F64) -> F64 { low * (high / low).pow(rng.float()) }

fn planet_json(edit rng: Rng, name: Str, orbit_au: F64) -> Text {
  mass = spread(edit rng, 0.001, 1000.0)
  angle = 360.0 * rng.float()
  safe_height = spread(edit rng, 100.0, 100_000.0)
  """
    \{"name": "{name}", "orbit_au": {orbit_au}, "angle_degrees": {angle}, "mass_earths": {mass},
    "radius_km": {6400.0 * mass.cbrt()}, "safe_height_km": {safe_height}}
    """
}

pub fn invented_system(edit rng: Rng, orbits: Orbits, names: [Text]) -> System {
  typical = spread(edit rng, 0.2, 30.0)
  var radii = List<F64>(), planets = List<Text>()
  for name in names {
    orbit = match orbits {
      :scattered | :giant_star => spread(edit rng, 0.2, 30.0)
      :crowded => typical * spread(edit rng, 0.9, 1.1)
      :one_orbit => typical
    }

    radii.push(orbit)
    planets.push(planet_json(edit rng, name, orbit))
  }

  room = (radii.min() else panic("a system has planets")) * solar.km_per_au
  radius = if orbits == :giant_star { room * spread(edit rng, 0.2, 0.98) } else { 700_000.0 }
  mass = spread(edit rng, 0.2, 3.0)
  source = """
    \{"epoch": "2400-01-01", "planets": [{planets.join(", ")}],
    "star": \{"name": "Star", "mass_suns": {mass}, "radius_km": {radius}}}
    """
  solar.parse(source) catch e { panic("{e.message}") }
}

// A mission in a system that's made up from a seed, so that the tests don't rest on two tame ones.
// It leaves on one day, and has the usual limit on its length.
pub data InventedMission { orbits: Orbits, seed: u32, stops: Bool }

pub fn InventedMission.mission(self) -> Mission {
  var rng = random.new(@seed)
  day = time.Date.from_day_number(date("2400-01-01").day_number() + rng.below(40_000))
  samples.mission(invented_system(edit rng, @orbits, ["Home", "Waypoint", "Goal"]), Request {
    from: "Home",
    to: "Goal",
    earliest: day,
    latest: day,
    stops: @stops,
  })
}

pub type Percent = Int where 1 <= it <= 200

// A real safe height is seldom in the way, so these are up to half the size of the planet's orbit.
pub fn with_wide_berth(planet: Planet, share: Percent) -> Planet {
  Planet { ..planet, safe_height: planet.orbit_radius * F64(share) / 400.0 }
}

// A limit on the height of flybys, which is often low enough to matter.
pub data Headroom { doublings: Int where 0 <= it <= 20 }

// With no doublings, it's the lowest that lets a probe pass all of the planets.
pub fn Headroom.above(self, planets: [Planet]) -> MaxHeight {
  highest = planets.max_by(planet => planet.safe_height) else panic("a route has a planet")
  km = highest.safe_height.ceil().to_int() else panic("a safe height is finite")
  km + (1 << @doublings) - 1
}
