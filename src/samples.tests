// Solar systems and missions that the tests share.
import time
import ./flybys { MaxHeight }
import ./missions { Mission, Request }
import ./trips { Trip }
import ./solar { Day, Planet, System }

pub const ember_json: [u8] = embed "../examples/ember.json"

// Our own system, flattened into circles, so that answers can be compared with published ones.
pub const sol_json = """
  \{"epoch": "2000-01-01", "star": \{"name": "Sun", "mass_suns": 1, "radius_km": 696000},
  "planets": [
  \{"name": "Venus", "orbit_au": 0.7233, "angle_degrees": 181.98,
    "mass_earths": 0.815, "radius_km": 6052, "safe_height_km": 300},
  \{"name": "Earth", "orbit_au": 1, "angle_degrees": 100.46,
    "mass_earths": 1, "radius_km": 6378, "safe_height_km": 300},
  \{"name": "Mars", "orbit_au": 1.5237, "angle_degrees": 355.45,
    "mass_earths": 0.107, "radius_km": 3390, "safe_height_km": 200},
  \{"name": "Jupiter", "orbit_au": 5.2029, "angle_degrees": 34.40,
    "mass_earths": 317.8, "radius_km": 71492, "safe_height_km": 200000},
  \{"name": "Saturn", "orbit_au": 9.5367, "angle_degrees": 49.95,
    "mass_earths": 95.2, "radius_km": 60268, "safe_height_km": 80000}]}
  """

pub fn ember() -> System {
  solar.parse(ember_json) catch e { panic("{e.message}") }
}

pub fn sol() -> System {
  solar.parse(sol_json) catch e { panic("{e.message}") }
}

pub fn sol_planet(name: Str) -> Planet {
  sol().planet(name) catch e { panic("{e.message}") }
}

pub fn date(text: Str) -> time.Date { time.Date.parse(text) else panic("{text} isn't a date") }

pub fn request(from: Str, to: Str, earliest: Str, latest: Str) -> Request {
  Request { from, to, earliest: date(earliest), latest: date(latest) }
}

pub fn mission(system: System, asked: Request) -> Mission {
  Mission(system, asked) catch e { panic("{e.message}") }
}

// A generated limit on the height of flybys, which is often low enough to matter.
pub data Headroom { doublings: Int where 0 <= it <= 20 }

// With no doublings, it's the lowest that lets a probe pass all of the planets.
pub fn Headroom.above(self, planets: [Planet]) -> MaxHeight {
  highest = planets.max_by(planet => planet.safe_height) else panic("a route has a planet")
  km = highest.safe_height.ceil().to_int() else panic("a safe height is finite")
  km + (1 << @doublings) - 1
}

type Few = Int where 0 <= it <= 4

// A generated mission in Ember's system.
pub data Sketch {
  home: Few,
  destination: Few,
  start: u16,
  window: Int where 0 <= it <= 25,
  max_days: Int where 1 <= it <= 900,
  stops: Bool,
}

pub fn Sketch.mission(self, flybys: missions.FlybyCount? = none) -> Mission {
  system = ember()
  other = if @destination == @home { (@home + 1) % 5 } else { @destination }
  first = date("2400-01-01").day_number() + Int(@start)
  mission(system, Request {
    from: system.planets[@home].name,
    to: system.planets[other].name,
    earliest: time.Date.from_day_number(first),
    latest: time.Date.from_day_number(first + @window),
    flybys,
    max_days: @max_days,
    stops: @stops,
  })
}

type LegDays = Int where 1 <= it <= 5000

// A generated trip. Its dates aren't searched for, so most are far stranger than a cheap one.
pub data TripSketch { sketch: Sketch, via: Int where 0 <= it <= 2, first: LegDays, second: LegDays }

pub fn TripSketch.plan(self) -> (Mission, Trip)? {
  asked = Mission { ..@sketch.mission(), max_days: @first + @second }
  departure = asked.earliest
  dates: List<Day> = [departure, departure + @first, departure + @first + @second]
  (asked, try trips.plan(asked, [asked.waypoints()[@via]], dates))
}

// The trip in Ember's system that's at each of these planets on its date.
pub fn voyage(stops: [(Str, Str)]) -> (Mission, Trip) {
  (from, departure) = stops[0]
  dates = stops.map(stop => date(stop.1).day_number())
  asked = request(from, stops[stops.size - 1].0, departure, departure)
  setting = mission(ember(), Request { ..asked, max_days: dates[dates.size - 1] - dates[0] })
  route = stops[1..stops.size - 1].map(stop => ember().planet(stop.0)) catch e {
    panic("{e.message}")
  }

  (setting, trips.plan(setting, route, dates) else panic("these dates can't be flown"))
}
