// An invented solar system, read from JSON. Its planets circle the star counterclockwise, in one
// plane. Once read, everything is in kilometers, seconds and radians.
import json { Json }
import math { tau }
import time
import unicode
import vectors { Vec2, vec2 }

pub const km_per_au = 149_597_870.7
pub const seconds_per_day = 86_400.0
pub const light_speed = 299_792.458

// A body's gravity is its mass times the constant of gravitation, in km³/s².
const sun_gravity = 1.32712440018e11
const earth_gravity = 398_600.4418

pub type Vector = Vec2<F64>
pub type Day = time.DayNumber

pub data Star { name: Text, gravity: F64, radius: F64 }

pub data Planet {
  name: Text,
  gravity: F64,
  radius: F64,
  safe_height: F64,
  orbit_radius: F64,
  orbit_speed: F64,
  epoch: Day,
  angle_at_epoch: F64,
  // The greatest height at which the planet, and not the star, steers a probe.
  reach: F64,
}

pub data System { star: Star, planets: List<Planet> }

// A mistake in what the user gave, with a message for her.
pub data Mistake { message: Text }

pub fn Planet.year_in_days(self) -> F64 { tau * @orbit_radius / @orbit_speed / seconds_per_day }

pub fn Planet.safe_radius(self) -> F64 { @radius + @safe_height }

// In the planet's own directions: x is away from the star, and y is along its orbit.
pub fn Planet.velocity(self) -> Vector { vec2(0.0, @orbit_speed) }

// The angle keeps growing from one lap to the next.
pub fn Planet.angle_on(self, day: Day) -> F64 {
  @angle_at_epoch + tau * F64(day - @epoch) / @year_in_days()
}

pub fn Planet.position_on(self, day: Day) -> Vector {
  angle = @angle_on(day)
  vec2(angle.cos(), angle.sin()) * @orbit_radius
}

pub fn Planet.is_named(self, name: Str) -> Bool {
  unicode.name_key(@name) == unicode.name_key(name)
}

// Leaves out each planet that has come before.
pub fn distinct_planets(planets: [Planet]) -> List<Planet> {
  var seen = List<Planet>()
  for planet in planets {
    if not seen.any(other => other.name == planet.name) { seen.push(planet) }
  }

  seen
}

pub fn System.planet(self, name: Str) -> Planet {
  @planets.first_where(planet => planet.is_named(name)) else {
    names = @planets.map(planet => planet.name).join(", ")
    fail Mistake { message: "no planet is named {name}. The planets are: {names}" }
  }
}

// These ranges are far wider than any real system's, and keep the arithmetic finite.
type Amount = F64 where 1e-12 <= it <= 1e12, "must be from 1e-12 to 1e12"
type Height = F64 where 0.0 <= it <= 1e12, "must be from 0 to 1e12"
type Degrees = F64 where -360.0 <= it <= 360.0, "must be from -360 to 360"
type Name = Text where is_name(it), "must be one line of text, and not blank"

fn is_name(text: Str) -> Bool {
  not text.is_blank() and not text.char_list().any(c => c < ' ' or c.is_unsafe_to_print())
}

data StarEntry is Json { name: Name, mass_suns: Amount, radius_km: Amount }

data PlanetEntry is Json {
  name: Name,
  orbit_au: Amount,
  angle_degrees: Degrees,
  mass_earths: Amount,
  radius_km: Amount,
  safe_height_km: Height,
}

data SystemFile is Json { epoch: time.Date, star: StarEntry, planets: List<PlanetEntry> }

pub fn parse(source: [u8]) -> System {
  file = json.decode_strict<SystemFile>(source) catch e { fail Mistake { message: "{e}" } }
  star = Star {
    name: file.star.name,
    gravity: file.star.mass_suns * sun_gravity,
    radius: file.star.radius_km,
  }

  refuse_black_hole(star.name, star.gravity, star.radius)

  var planets = List<Planet>()
  for entry in file.planets {
    if planets.any(planet => planet.is_named(entry.name)) {
      fail Mistake { message: "two planets are named {entry.name}" }
    }

    planets.push(entry.to_planet(star, file.epoch.day_number()))
  }

  System { star, planets }
}

fn PlanetEntry.to_planet(self, star: Star, epoch: Day) -> Planet {
  gravity = @mass_earths * earth_gravity
  orbit_radius = @orbit_au * km_per_au
  refuse_black_hole(@name, gravity, @radius_km)
  if gravity >= star.gravity {
    fail Mistake { message: "{@name} must be lighter than its star" }
  }

  if orbit_radius <= star.radius + @radius_km + @safe_height_km {
    fail Mistake { message: "{@name}, with its safe height, reaches into the star" }
  }

  sphere_of_influence = orbit_radius * (gravity / star.gravity).pow(0.4)
  Planet {
    name: @name,
    gravity,
    radius: @radius_km,
    safe_height: @safe_height_km,
    orbit_radius,
    orbit_speed: (star.gravity / orbit_radius).sqrt(),
    epoch,
    angle_at_epoch: @angle_degrees.to_radians(),
    reach: max(sphere_of_influence - @radius_km, @safe_height_km),
  }
}

fn refuse_black_hole(name: Str, gravity: F64, radius: F64) {
  if (2.0 * gravity / radius).sqrt() >= light_speed {
    fail Mistake { message: "{name} is so small for its mass that it would be a black hole" }
  }
}
