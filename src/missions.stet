// What the writer asks for.
import time
import ./legs { Fuel, Leg }
import ./solar { Day, Mistake, Planet, Star, System }

const last_calendar_day = 2_932_896  // 9999-12-31

pub const most_vias = 4

pub type TripDays = Int where 1 <= it <= 3_652_424  // the whole calendar

pub data Request {
  from: Text,
  to: Text,
  earliest: time.Date,
  latest: time.Date,
  via: Text? = none,
  max_days: TripDays? = none,
  stops: Bool = true,
}

pub data Mission {
  star: Star,
  home: Planet,
  destination: Planet,
  // The planets to try swinging past.
  waypoints: List<Planet>,
  // The first and last days on which the probe may leave.
  earliest: Day,
  latest: Day,
  max_days: TripDays,
  // Whether the probe brakes at its destination, or flies past.
  stops: Bool,
}

pub fn Mission.new(system: System, request: Request) -> Mission {
  claim if succeeds {
    result.earliest == request.earliest.day_number()
      and result.latest == request.latest.day_number()
      and (request.max_days is none or request.max_days == result.max_days)
      and result.stops == request.stops
  }

  home = system.planet(request.from)
  destination = system.planet(request.to)
  if home.name == destination.name {
    fail Mistake { message: "--from and --to are both {home.name}" }
  }

  if request.latest < request.earliest { fail Mistake { message: "--latest is before --earliest" } }

  var waypoints = system.planets.filter(p => p.name != home.name and p.name != destination.name)
  var ample_days = 3.0 * legs.hohmann_days(system.star, home, destination)
  if request.via is some(name) {
    via = system.planet(name)
    waypoints.retain(planet => planet.name == via.name)
    if waypoints.is_empty() {
      fail Mistake { message: "--via must differ from --from and --to" }
    }

    detour_days =
      legs.hohmann_days(system.star, home, via) + legs.hohmann_days(system.star, via, destination)
    ample_days = max(ample_days, 1.5 * detour_days)
  }

  Mission {
    star: system.star,
    home,
    destination,
    waypoints,
    earliest: request.earliest.day_number(),
    latest: request.latest.day_number(),
    // A trip with a flyby takes at least two days, and none can outlast the calendar.
    max_days: request.max_days else ample_days.ceil().to_int_clamped(2, 3_652_424),
    stops: request.stops,
  }
}

// Every planet of a trip that swings past those of `route`, in order.
pub fn Mission.planets_on(self, route: [Planet]) -> List<Planet> {
  [@home] + route + [@destination]
}

pub fn Mission.last_arrival(self, departure: Day) -> Day {
  min(departure + @max_days, last_calendar_day)
}

pub fn Mission.allows(self, departure: Day, arrival: Day) -> Bool {
  @earliest <= departure <= @latest and arrival <= @last_arrival(departure)
}

pub fn Mission.launch_fuel(self, leg: Leg) -> Fuel {
  claim legs.is_launch(result, @home, leg.leaving)

  legs.launch_fuel(@home, leg.leaving)
}

pub fn Mission.arrival_fuel(self, leg: Leg) -> Fuel {
  claim if @stops { legs.is_capture(result, @destination, leg.arriving) } else { result == 0 }

  if @stops { legs.capture_fuel(@destination, leg.arriving) } else { 0 }
}
