// A whole trip: a leg to the planet, the flyby, and a leg to the destination.
import ./flybys { Flyby }
import ./legs { Fuel, Leg }
import ./missions { Mission }
import ./solar { Day, Planet }

pub data Dates { departure: Day, encounter: Day, arrival: Day }

pub type Trip {
  pub readonly via: Planet,
  pub readonly first: Leg,
  pub readonly flyby: Flyby,
  pub readonly second: Leg,
  pub readonly launch_fuel: Fuel,
  pub readonly arrival_fuel: Fuel,
}
  claim @flyby.is_safe_at(@via)
  // The flyby joins the two legs, with no jump in time or in velocity that goes uncharged.
  claim @first.end == @second.start
  claim identical(@flyby.incoming, @first.arriving) and identical(@flyby.outgoing, @second.leaving)

// Works out the trip that keeps these dates. The search only proposes dates, so every rule about a
// trip is enforced here.
pub fn plan(mission: Mission, via: Planet, dates: Dates) -> Trip? {
  claim if result is some(trip) { trip.keeps_to(mission) }

  if not mission.allows(dates.departure, dates.arrival) { return none }
  first = try legs.connect(mission.star, mission.home, dates.departure, via, dates.encounter)
  second = try legs.connect(mission.star, via, dates.encounter, mission.destination, dates.arrival)
  Trip {
    via,
    first,
    flyby: Flyby(via, first.arriving, second.leaving),
    second,
    launch_fuel: mission.launch_fuel(first),
    arrival_fuel: mission.arrival_fuel(second),
  }
}

pub spec fn Trip.keeps_to(self, mission: Mission) -> Bool {
  mission.earliest <= @first.start <= mission.latest
    and @second.end - @first.start <= mission.max_days
}

pub fn Trip.days(self) -> Int {
  claim result == @first.days() + @second.days()

  @second.end - @first.start
}

pub fn Trip.fuel(self) -> Int {
  // No part of the trip can pay for the flyby's burn.
  claim result >= @flyby.fuel

  @launch_fuel + @flyby.fuel + @arrival_fuel
}

// The probe's speeds as seen from the star: on its way in, and once gravity has turned it.
pub fn Trip.speed_before(self) -> F64 { (@flyby.incoming + @via.velocity()).length() }
pub fn Trip.speed_after(self) -> F64 { (@flyby.swung + @via.velocity()).length() }
