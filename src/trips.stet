// A whole trip: a leg to the planet, the flyby, and a leg to the destination.
import ./clearance
import ./flybys { Flyby }
import ./lambert { Path }
import ./legs { Fuel, Leg }
import ./missions { Mission }
import ./solar { Day, Planet }

pub data Dates { departure: Day, encounter: Day, arrival: Day }

pub type Trip {
  pub readonly via: Planet,
  pub readonly first: Leg,
  pub readonly flyby: Flyby,
  pub readonly second: Leg,
  pub readonly launch_fuel: Fuel,
  pub readonly arrival_fuel: Fuel,
}
  claim @flyby.is_safe_at(@via)
  // The flyby joins the two legs, with no jump in time or in velocity that goes uncharged.
  claim @first.end == @second.start
  claim identical(@flyby.incoming, @first.arriving) and identical(@flyby.outgoing, @second.leaving)

// Works out the trip that keeps these dates. The search only proposes dates, so every rule about a
// trip is enforced here.
pub fn plan(mission: Mission, via: Planet, dates: Dates) -> Trip? {
  claim if result is some(trip) { trip.keeps_to(mission) and trip.flies(mission) }
  claim if result is some(trip) {
    identical(trip.via, via)
      and trip.first.start == dates.departure
      and trip.first.end == dates.encounter
      and trip.second.end == dates.arrival
  }

  if not mission.allows(dates.departure, dates.arrival) { return none }
  first = try legs.connect(mission.star, mission.home, dates.departure, via, dates.encounter)
  second = try legs.connect(mission.star, via, dates.encounter, mission.destination, dates.arrival)
  if not keeps_clear(mission, via, mission.home, first) { return none }
  if not keeps_clear(mission, via, via, second) { return none }
  Trip {
    via,
    first,
    flyby: Flyby(via, first.arriving, second.leaving),
    second,
    launch_fuel: mission.launch_fuel(first),
    arrival_fuel: mission.arrival_fuel(second),
  }
}

// On its way from `from`, the leg passes below the safe height of none of a trip's planets.
pub fn keeps_clear(mission: Mission, via: Planet, from: Planet, leg: Leg) -> Bool {
  clearance.is_clear(mission.star, from, leg, mission.home)
    and clearance.is_clear(mission.star, from, leg, via)
    and clearance.is_clear(mission.star, from, leg, mission.destination)
}

pub spec fn Trip.keeps_to(self, mission: Mission) -> Bool {
  mission.earliest <= @first.start <= mission.latest
    and @second.end - @first.start <= mission.max_days
}

// The legs run from home to the destination, clear of all three planets, and the first and last
// burns are the ones they need.
pub spec fn Trip.flies(self, mission: Mission) -> Bool {
  @first.joins(mission.star, mission.home, @via, Path {})
    and @second.joins(mission.star, @via, mission.destination, Path {})
    and keeps_clear(mission, @via, mission.home, @first)
    and keeps_clear(mission, @via, @via, @second)
    and legs.is_launch(@launch_fuel, mission.home, @first.leaving)
    and if mission.stops {
      legs.is_capture(@arrival_fuel, mission.destination, @second.arriving)
    } else {
      @arrival_fuel == 0
    }
}

pub fn Trip.days(self) -> Int {
  claim result == @first.days() + @second.days()

  @second.end - @first.start
}

pub fn Trip.fuel(self) -> Int {
  claim result == @launch_fuel + @flyby.fuel + @arrival_fuel

  // No part of the trip can pay for another's burn.
  claim result >= @launch_fuel and result >= @flyby.fuel and result >= @arrival_fuel

  @launch_fuel + @flyby.fuel + @arrival_fuel
}

// The probe's speeds as seen from the star: on its way in, and once gravity has turned it.
pub fn Trip.speed_before(self) -> F64 { (@flyby.incoming + @via.velocity()).length() }
pub fn Trip.speed_after(self) -> F64 { (@flyby.swung + @via.velocity()).length() }
