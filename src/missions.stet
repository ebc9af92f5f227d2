// What the writer asks for.
import time
import ./flybys { MaxHeight }
import ./legs { Fuel, Leg }
import ./solar { Day, Mistake, Planet, Star, System }

const last_calendar_day = 2_932_896  // 9999-12-31

pub const most_vias = 4

pub type FlybyCount = Int where 1 <= it <= 3
pub type TripDays = Int where 1 <= it <= 3_652_424  // the whole calendar

// The planets that a trip swings past, in order.
pub type Route = List<Planet>

pub data Request {
  from: Text,
  to: Text,
  earliest: time.Date,
  latest: time.Date,
  via: List<Text> = [],
  flybys: FlybyCount? = none,
  max_days: TripDays? = none,
  max_height: MaxHeight? = none,
  stops: Bool = true,
}

pub data Mission {
  star: Star,
  // All of the system's, in the order of its file.
  planets: List<Planet>,
  home: Planet,
  destination: Planet,
  // The routes to try.
  routes: List<Route>,
  // The first and last days on which the probe may leave.
  earliest: Day,
  latest: Day,
  max_days: TripDays,
  max_height: MaxHeight?,
  // Whether the probe brakes at its destination, or flies past.
  stops: Bool,
}

pub fn Mission.new(system: System, request: Request) -> Mission {
  claim if succeeds {
    result.earliest == request.earliest.day_number()
      and result.latest == request.latest.day_number()
      and (request.max_days is none or request.max_days == result.max_days)
      and result.max_height == request.max_height
      and result.stops == request.stops
  }

  home = system.planet(request.from)
  destination = system.planet(request.to)
  if home.name == destination.name {
    fail Mistake { message: "--from and --to are both {home.name}" }
  }

  if request.latest < request.earliest { fail Mistake { message: "--latest is before --earliest" } }

  if request.flybys is not none and not request.via.is_empty() {
    fail Mistake { message: "--flybys can't be given together with --via" }
  }

  if request.via.size > most_vias {
    fail Mistake { message: "--via can be given at most {most_vias} times" }
  }

  via = request.via.map(name => system.planet(name))
  var ample_days = 3.0 * legs.hohmann_days(system.star, home, destination)
  if not via.is_empty() {
    planets = [home] + via + [destination]
    if repeated(planets) is some(name) {
      fail Mistake { message: "{name} comes twice running in the route that --via gives" }
    }

    ample_days = max(ample_days, 1.5 * transfer_days(system.star, planets))
  }

  routes: List<Route> = if via.is_empty() {
    routes_between(system, home, destination, request.flybys else 1)
  } else {
    [via]
  }

  Mission {
    star: system.star,
    planets: system.planets,
    home,
    destination,
    routes,
    earliest: request.earliest.day_number(),
    latest: request.latest.day_number(),
    // Each leg takes at least a day, and no trip can outlast the calendar.
    max_days: request.max_days
      else ample_days.ceil().to_int_clamped(max(via.size + 1, 2), 3_652_424),
    max_height: request.max_height,
    stops: request.stops,
  }
}

// The missions are the same, except that this one may go on to try more routes.
pub spec fn Mission.adds_routes_to(self, other: Mission) -> Bool {
  other.routes.size <= @routes.size
    and identical(other.routes[..], @routes[..other.routes.size])
    and identical(other, Mission { ..self, routes: other.routes })
}

// The name of a planet that comes twice running.
fn repeated(planets: [Planet]) -> Text? {
  for at in 1..planets.size {
    if planets[at].name == planets[at - 1].name { return planets[at].name }
  }

  none
}

fn transfer_days(star: Star, planets: [Planet]) -> F64 {
  var days = 0.0
  for at in 1..planets.size {
    days += legs.hohmann_days(star, planets[at - 1], planets[at])
  }

  days
}

// Every route with from one to `most_flybys` flybys. The shortest come first, so allowing more only
// adds to the end.
fn routes_between(
  system: System,
  home: Planet,
  destination: Planet,
  most_flybys: FlybyCount,
) -> List<Route> {
  var routes = List<Route>(), openings: List<Route> = [[]]
  for _ in 0..most_flybys {
    openings = openings.flat_map(opening => system.planets.map(via => opening + [via]))
    routes += openings.filter(route => repeated([home] + route + [destination]) is none)
  }

  routes
}

// The planets on any of the routes, apart from home and the destination.
pub fn Mission.waypoints(self) -> List<Planet> {
  solar.distinct_planets([@home, @destination] + @routes.flat_map(route => route))[2..]
}

// Every planet of a trip that swings past those of `route`, in order.
pub fn Mission.planets_on(self, route: [Planet]) -> List<Planet> {
  [@home] + route + [@destination]
}

pub fn Mission.last_arrival(self, departure: Day) -> Day {
  min(departure + @max_days, last_calendar_day)
}

pub fn Mission.allows(self, departure: Day, arrival: Day) -> Bool {
  @earliest <= departure <= @latest and arrival <= @last_arrival(departure)
}

// Whether each planet of the route can be passed both safely and low enough.
pub fn Mission.max_height_allows(self, route: [Planet]) -> Bool {
  route.all(via => flybys.can_pass(via, @max_height))
}

// The planets that some route would swing past, but for the limit on height.
pub fn Mission.impassable(self) -> List<Planet> {
  @planets.filter(planet => {
    not flybys.can_pass(planet, @max_height)
      and @routes.any(route => route.any(via => via.name == planet.name))
  })
}

pub fn Mission.launch_fuel(self, leg: Leg) -> Fuel {
  claim legs.is_launch(result, @home, leg.leaving)

  legs.launch_fuel(@home, leg.leaving)
}

pub fn Mission.arrival_fuel(self, leg: Leg) -> Fuel {
  claim if @stops { legs.is_capture(result, @destination, leg.arriving) } else { result == 0 }

  if @stops { legs.capture_fuel(@destination, leg.arriving) } else { 0 }
}
