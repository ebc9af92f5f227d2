// Each leg and each planet of a trip has one color, in every panel.
import ./solar { Planet }
import ./svg { Ink }
import ./trips { Trip }

pub const leg_inks: [Ink; 5] = [:leg_1, :leg_2, :leg_3, :leg_4, :leg_5]
const via_inks: [Ink; 4] = [:via_1, :via_2, :via_3, :via_4]

pub fn planet_ink(trip: Trip, planet: Planet) -> Ink {
  if planet.name == trip.planets[0].name { return :home }
  if planet.name == trip.planets[trip.legs.size].name { return :destination }
  first_visit = trip.route().find_where(via => via.name == planet.name) else return :muted
  via_inks[first_visit]
}

// The inks of a flyby's planet, and of the legs on either side.
pub data FlybyInks { via: Ink, before: Ink, after: Ink }

pub fn FlybyInks.new(trip: Trip, at: Int) -> FlybyInks {
  FlybyInks {
    via: planet_ink(trip, trip.route()[at]),
    before: leg_inks[at],
    after: leg_inks[at + 1],
  }
}
