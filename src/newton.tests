// The tests' own physics: Newton's law, followed in small steps. It shares no formula with the
// program.
import vectors { vec2 }
import ./legs { Leg }
import ./solar { Day, Planet, Star, Vector }
import ./trips { Trip }

pub data Flight { position: Vector, velocity: Vector, lowest: F64 }

fn pull(gravity: F64, position: Vector) -> Vector {
  position * (-gravity / position.length().powi(3))
}

// Follows a probe around a body at the origin, by the fourth-order Runge-Kutta method.
pub fn fly(gravity: F64, position: Vector, velocity: Vector, seconds: F64) -> Flight {
  var p = position, v = velocity, left = seconds, lowest = position.length()
  while left > 0.0 {
    distance = p.length()
    dt = min(left, 0.002 * distance / max(v.length(), (gravity / distance).sqrt()))
    a1 = pull(gravity, p)
    a2 = pull(gravity, p + v * (dt / 2.0))
    a3 = pull(gravity, p + (v + a1 * (dt / 2.0)) * (dt / 2.0))
    a4 = pull(gravity, p + (v + a2 * (dt / 2.0)) * dt)
    p = p + (v + (a1 + a2 + a3) * (dt / 6.0)) * dt
    v = v + (a1 + (a2 + a3) * 2.0 + a4) * (dt / 6.0)
    left -= dt
    lowest = min(lowest, p.length())
  }

  Flight { position: p, velocity: v, lowest }
}

// What the star sees of a probe that's beside the planet, and has `velocity` as seen from there.
pub fn seen_from_star(star: Star, planet: Planet, day: Day, velocity: Vector) -> Vector {
  outward = planet.position_on(day) / planet.orbit_radius
  circling = (star.gravity / planet.orbit_radius).sqrt()
  outward * velocity.x + outward.perpendicular() * (velocity.y + circling)
}

// Follows a probe from the start of a leg until `day`.
pub fn fly_leg(star: Star, from: Planet, leg: Leg, day: Day) -> Flight {
  velocity = seen_from_star(star, from, leg.start, leg.leaving)
  fly(star.gravity, from.position_on(leg.start), velocity, F64(day - leg.start) * 86_400.0)
}

// How near a probe comes to the center of `planet`, where it draws near and then away again in the
// course of a leg, each by more than `waver` km. So the leg's own two ends don't count.
pub fn nearest_pass(star: Star, from: Planet, leg: Leg, planet: Planet, waver: F64 = 0.0) -> F64 {
  var flight = fly_leg(star, from, leg, leg.start), seconds = 0.0
  var nearest = F64.infinity(), turning_point = 0.0, is_closing = false
  whole = F64(leg.days()) * 86_400.0
  while seconds < whole {
    angle = planet.angle_on(leg.start) + seconds * planet.orbit_speed / planet.orbit_radius
    gap = (flight.position - vec2(angle.cos(), angle.sin()) * planet.orbit_radius).length()
    turning_point = if is_closing { min(turning_point, gap) } else { max(turning_point, gap) }
    if (gap - turning_point).abs() > waver {
      if is_closing { nearest = min(nearest, turning_point) }
      is_closing = not is_closing
      turning_point = gap
    }

    distance = flight.position.length()
    dt = 0.002 * distance / max(flight.velocity.length(), (star.gravity / distance).sqrt())
    flight = fly(star.gravity, flight.position, flight.velocity, dt)
    seconds += dt
  }

  nearest
}

// Which leg of a trip the probe is on, and its flight from the start of that leg until `day`.
pub fn fly_trip(star: Star, trip: Trip, day: Day) -> (Int, Flight) {
  at = trip.legs.find_where(leg => day <= leg.end) else panic("the trip is over by then")
  (at, fly_leg(star, trip.planets[at], trip.legs[at], day))
}
