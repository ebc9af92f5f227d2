import ./samples { sol, sol_json, sol_planet }

// The message for our own system's file, after one change to it.
fn complaint(original: Str, changed: Str) -> Text {
  _ = parse(sol_json.replace(original, changed)) catch e { return e.message }
  "accepted"
}

test "Earth has its known year, speed and sphere of influence" {
  earth = sol_planet("Earth")
  expect earth.year_in_days().is_near(365.257, 0.001)
  expect earth.orbit_speed.is_near(29.785, 0.001)
  expect (earth.reach + earth.radius).is_near(925_000.0, 1000.0)
}

test "a planet starts at its angle, and goes counterclockwise" {
  earth = sol_planet("Earth")
  start = earth.position_on(earth.epoch)
  later = earth.position_on(earth.epoch + 91)
  expect start.y.atan2(start.x).to_degrees().is_near(100.46, 1e-9)
  expect start.cross(later).atan2(start.dot(later)).to_degrees().is_near(89.69, 0.01)
}

test "a planet is found by its name, in any case" {
  expect sol().planet("mARS").name == "Mars"
  expect sol().planet("Pluto") fails Mistake {
    message: "no planet is named Pluto. The planets are: Venus, Earth, Mars, Jupiter, Saturn",
  }
}

test "an impossible system is refused" {
  expect complaint("Mars", "EARTH") == "two planets are named EARTH"
  expect complaint("317.8", "400000") == "Jupiter must be lighter than its star"
  expect complaint("0.7233", "0.004") == "Venus, with its safe height, reaches into the star"
  expect complaint("696000", "2") == "Sun is so small for its mass that it would be a black hole"
  expect complaint("71492", "0.001").starts_with("Jupiter is so small")
}

test "a bad field is named" {
  expect complaint("0.107", each("0", "-1", "1e13")).contains("planets[2].mass_earths")
  expect complaint("80000", "-1").contains("planets[4].safe_height_km")
  expect complaint("355.45", "361").contains("planets[2].angle_degrees")
  expect complaint("Mars", each(" ", `a\nb`, `a\u001bb`)).contains("planets[2].name")
  expect complaint("mass_suns", "mass").contains("Did you mean mass_suns?")
  expect complaint("2000-01-01", "2000-02-30").contains("epoch")
}
