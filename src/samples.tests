// Fixed systems, missions and trips that the tests share. Generated ones are in any_missions.tests
// and any_trips.tests.
import time
import ./missions { Mission, Request }
import ./trips { Trip }
import ./solar { Planet, System }

pub const ember_json: [u8] = embed "../examples/ember.json"

// Our own system, flattened into circles, so that answers can be compared with published ones.
pub const sol_json = """
  \{"epoch": "2000-01-01", "star": \{"name": "Sun", "mass_suns": 1, "radius_km": 696000},
  "planets": [
  \{"name": "Venus", "orbit_au": 0.7233, "angle_degrees": 181.98,
    "mass_earths": 0.815, "radius_km": 6052, "safe_height_km": 300},
  \{"name": "Earth", "orbit_au": 1, "angle_degrees": 100.46,
    "mass_earths": 1, "radius_km": 6378, "safe_height_km": 300},
  \{"name": "Mars", "orbit_au": 1.5237, "angle_degrees": 355.45,
    "mass_earths": 0.107, "radius_km": 3390, "safe_height_km": 200},
  \{"name": "Jupiter", "orbit_au": 5.2029, "angle_degrees": 34.40,
    "mass_earths": 317.8, "radius_km": 71492, "safe_height_km": 200000},
  \{"name": "Saturn", "orbit_au": 9.5367, "angle_degrees": 49.95,
    "mass_earths": 95.2, "radius_km": 60268, "safe_height_km": 80000}]}
  """

pub fn ember() -> System {
  solar.parse(ember_json) catch e { panic("{e.message}") }
}

pub fn sol() -> System {
  solar.parse(sol_json) catch e { panic("{e.message}") }
}

pub fn sol_planet(name: Str) -> Planet {
  sol().planet(name) catch e { panic("{e.message}") }
}

pub fn date(text: Str) -> time.Date { time.Date.parse(text) else panic("{text} isn't a date") }

pub fn request(from: Str, to: Str, earliest: Str, latest: Str) -> Request {
  Request { from, to, earliest: date(earliest), latest: date(latest) }
}

pub fn mission(system: System, asked: Request) -> Mission {
  Mission(system, asked) catch e { panic("{e.message}") }
}

// The trip in Ember's system that's at each of these planets on its date.
pub fn voyage(stops: [(Str, Str)]) -> (Mission, Trip) {
  (from, departure) = stops[0]
  dates = stops.map(stop => date(stop.1).day_number())
  asked = request(from, stops[stops.size - 1].0, departure, departure)
  setting = mission(ember(), Request { ..asked, max_days: dates[dates.size - 1] - dates[0] })
  route = stops[1..stops.size - 1].map(stop => ember().planet(stop.0)) catch e {
    panic("{e.message}")
  }

  (setting, trips.plan(setting, route, dates) else panic("these dates can't be flown"))
}
