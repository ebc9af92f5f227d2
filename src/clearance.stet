// Whether a leg keeps its distance from a planet. A leg is aimed at the centers of the planets at
// its ends, where the burns and the flyby take over, so only the passes in between are judged.
import vectors { vec2 }
import ./coasts { Coast }
import ./legs { Leg }
import ./solar { Planet, Star, seconds_per_day }

// Wherever the probe draws near to `planet` and then away again, it's above the safe height.
pub fn is_clear(star: Star, from: Planet, leg: Leg, planet: Planet) -> Bool {
  coast = leg.coast(star, from)
  var before: Mark? = none, here: Mark? = none
  coast.all_marks(F64(leg.days()) * seconds_per_day, anomaly => {
    after = Mark { anomaly, gap: gap_at(coast, anomaly, leg, planet) }
    if before is some(start)
        and here is some(dip)
        and dip.gap <= start.gap
        and dip.gap <= after.gap {
      nearest = lowest(start.anomaly, anomaly, between => gap_at(coast, between, leg, planet))
      if nearest < planet.safe_radius() { return false }
    }

    before = here
    here = after
    true
  })
}

data Mark { anomaly: F64, gap: F64 }

// The distance from the probe to the planet's center.
fn gap_at(coast: Coast, anomaly: F64, leg: Leg, planet: Planet) -> F64 {
  probe = coast.at_anomaly(anomaly)
  angle = planet.angle_on(leg.start) + probe.seconds * planet.orbit_speed / planet.orbit_radius
  (probe.position - vec2(angle.cos(), angle.sin()) * planet.orbit_radius).length()
}

// The bottom of a function that has one dip between `start` and `end`.
fn lowest(start: F64, end: F64, height: fn(F64) -> F64) -> F64 {
  var low = start, high = end
  for _ in 0..50 {
    third = (high - low) / 3.0
    if height(low + third) < height(high - third) { high -= third } else { low += third }
  }

  height(low)
}
