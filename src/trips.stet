// A whole trip: legs from planet to planet, with a flyby between each and the next.
import ./clearance
import ./flybys { Flyby }
import ./lambert { Path }
import ./legs { Fuel, Leg }
import ./missions { Mission }
import ./solar { Day, Planet, Star }

pub type Trip {
  // Home, the planet of each flyby, and the destination.
  pub readonly planets: List<Planet>,
  pub readonly legs: List<Leg>,
  pub readonly flybys: List<Flyby>,
  pub readonly launch_fuel: Fuel,
  pub readonly arrival_fuel: Fuel,
}
  claim @legs.size == @flybys.size + 1 and @planets.size == @flybys.size + 2
  claim every at in 0..@flybys.size { @flybys[at].is_safe_at(@planets[at + 1]) }
  claim every at in 0..@flybys.size { joins(@flybys[at], @legs[at], @legs[at + 1]) }

// There's no jump in time between the legs, nor one in velocity that goes uncharged.
spec fn joins(flyby: Flyby, before: Leg, after: Leg) -> Bool {
  before.end == after.start
    and identical(flyby.incoming, before.arriving)
    and identical(flyby.outgoing, after.leaving)
}

// Works out the trip that swings past the planets of `route`. The dates are those of its departure,
// each flyby and its arrival. The search only proposes dates, so every rule about a trip is
// enforced here.
pub fn plan(mission: Mission, route: [Planet], dates: [Day]) -> Trip? {
  require dates.size == route.size + 2
  claim if result is some(trip) { trip.keeps_to(mission) and trip.flies(mission) }
  claim if result is some(trip) {
    trip.follows(route)
      and every at, leg in trip.legs { leg.start == dates[at] and leg.end == dates[at + 1] }
  }

  if not mission.allows(dates[0], dates[dates.size - 1]) { return none }
  if not mission.max_height_allows(route) { return none }
  planets = mission.planets_on(route)
  var flown = List<Leg>()
  for at in 0..route.size + 1 {
    invariant every done, earlier in flown {
      earlier.start == dates[done]
        and earlier.end == dates[done + 1]
        and earlier.joins(mission.star, planets[done], planets[done + 1], Path {})
        and keeps_clear(mission.star, planets, planets[done], earlier)
    }

    leg = try legs.connect(mission.star, planets[at], dates[at], planets[at + 1], dates[at + 1])
    if not keeps_clear(mission.star, planets, planets[at], leg) { return none }
    flown.push(leg)
  }

  var swings = List<Flyby>()
  for at, via in route {
    swings.push(Flyby(via, flown[at].arriving, flown[at + 1].leaving, mission.max_height))
  }

  launch_fuel = mission.launch_fuel(flown[0])
  arrival_fuel = mission.arrival_fuel(flown[route.size])
  Trip { planets, legs: flown, flybys: swings, launch_fuel, arrival_fuel }
}

// On its way from `from`, the leg passes below the safe height of none of the planets.
pub fn keeps_clear(star: Star, planets: [Planet], from: Planet, leg: Leg) -> Bool {
  planets.all(planet => clearance.is_clear(star, from, leg, planet))
}

pub spec fn Trip.keeps_to(self, mission: Mission) -> Bool {
  mission.earliest <= @departure() <= mission.latest
    and @arrival() - @departure() <= mission.max_days
    and if mission.max_height is some(km) {
      every flyby in @flybys { flyby.height <= F64(km) }
    }
}

// The flybys are of just these planets, in this order.
pub spec fn Trip.follows(self, route: [Planet]) -> Bool {
  @planets.size == route.size + 2 and every at, via in route { identical(@planets[at + 1], via) }
}

// The legs run from home to the destination, each from the planet where the last one ended and
// clear of them all. The first and last burns are the ones they need.
pub spec fn Trip.flies(self, mission: Mission) -> Bool {
  identical(@planets[0], mission.home)
    and identical(@planets[@legs.size], mission.destination)
    and every at, leg in @legs {
      leg.joins(mission.star, @planets[at], @planets[at + 1], Path {})
        and keeps_clear(mission.star, @planets, @planets[at], leg)
    }
    and legs.is_launch(@launch_fuel, mission.home, @legs[0].leaving)
    and if mission.stops {
      legs.is_capture(@arrival_fuel, mission.destination, @legs[@flybys.size].arriving)
    } else {
      @arrival_fuel == 0
    }
}

pub fn Trip.departure(self) -> Day { @legs[0].start }
pub fn Trip.arrival(self) -> Day { @legs[@legs.size - 1].end }

// The day on which the probe is at each of its planets.
pub fn Trip.dates(self) -> List<Day> { [@departure()] + @legs.map(leg => leg.end) }

pub fn Trip.route(self) -> [Planet] { @planets[1..@planets.size - 1] }

pub fn Trip.days(self) -> Int {
  claim result == @legs.sum(leg => leg.end - leg.start)

  @arrival() - @departure()
}

pub fn Trip.fuel(self) -> Int {
  claim result == @launch_fuel + @flybys.sum(flyby => flyby.fuel) + @arrival_fuel

  // No part of the trip can pay for another's burn.
  claim result >= @launch_fuel and result >= @arrival_fuel
  claim every flyby in @flybys { result >= flyby.fuel }

  @launch_fuel + @flybys.sum(flyby => flyby.fuel) + @arrival_fuel
}

// One of a trip's flybys, with its planet.
pub data Encounter { via: Planet, flyby: Flyby }

pub fn Trip.encounters(self) -> List<Encounter> {
  List.filled_by(@flybys.size, at => Encounter { via: @planets[at + 1], flyby: @flybys[at] })
}

// The probe's speeds as seen from the star: on its way in, and once gravity has turned it.
pub fn Encounter.speed_before(self) -> F64 { (@flyby.incoming + @via.velocity()).length() }
pub fn Encounter.speed_after(self) -> F64 { (@flyby.swung + @via.velocity()).length() }
