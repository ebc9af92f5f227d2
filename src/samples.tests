// Solar systems that the tests share.
import ./solar { Planet, System }

pub const ember_json: [u8] = embed "../examples/ember.json"

// Our own system, flattened into circles, so that answers can be compared with published ones.
pub const sol_json = """
  \{"epoch": "2000-01-01", "star": \{"name": "Sun", "mass_suns": 1, "radius_km": 696000},
  "planets": [
  \{"name": "Venus", "orbit_au": 0.7233, "angle_degrees": 181.98,
    "mass_earths": 0.815, "radius_km": 6052, "safe_height_km": 300},
  \{"name": "Earth", "orbit_au": 1, "angle_degrees": 100.46,
    "mass_earths": 1, "radius_km": 6378, "safe_height_km": 300},
  \{"name": "Mars", "orbit_au": 1.5237, "angle_degrees": 355.45,
    "mass_earths": 0.107, "radius_km": 3390, "safe_height_km": 200},
  \{"name": "Jupiter", "orbit_au": 5.2029, "angle_degrees": 34.40,
    "mass_earths": 317.8, "radius_km": 71492, "safe_height_km": 200000},
  \{"name": "Saturn", "orbit_au": 9.5367, "angle_degrees": 49.95,
    "mass_earths": 95.2, "radius_km": 60268, "safe_height_km": 80000}]}
  """

pub fn ember() -> System {
  solar.parse(ember_json) catch e { panic("{e.message}") }
}

pub fn sol() -> System {
  solar.parse(sol_json) catch e { panic("{e.message}") }
}

pub fn sol_planet(name: Str) -> Planet {
  sol().planet(name) catch e { panic("{e.message}") }
}
