// What the writer asks for.
import time
import ./flybys { MaxHeight }
import ./legs { Fuel, Leg }
import ./solar { Day, Mistake, Planet, Star, System }

const last_calendar_day = 2_932_896  // 9999-12-31
const days_in_calendar = 3_652_424

pub const most_vias = 4

// The usual limit on days, as a multiple of Hohmann's transfer from home to the destination.
const direct_slack = 3.0

// For a named route, it's at least this multiple of the transfers along it.
const route_slack = 1.5

pub type FlybyCount = Int where 1 <= it <= 3
pub type TripDays = Int where 1 <= it <= days_in_calendar

// The planets that a trip swings past, in order.
pub type Route = List<Planet>

pub data Request {
  from: Text,
  to: Text,
  earliest: time.Date,
  latest: time.Date,
  via: List<Text> = [],
  flybys: FlybyCount? = none,
  max_days: TripDays? = none,
  max_height: MaxHeight? = none,
  stops: Bool = true,
}

pub data Mission {
  star: Star,
  // All of the system's, in the order of its file.
  planets: List<Planet>,
  home: Planet,
  destination: Planet,
  // The routes to try.
  routes: List<Route>,
  // The first and last days on which the probe may leave.
  earliest: Day,
  latest: Day,
  max_days: TripDays,
  max_height: MaxHeight?,
  // Whether the probe brakes at its destination, or flies past.
  stops: Bool,
}

pub fn Mission.new(system: System, request: Request) -> Mission {
  claim if succeeds {
    result.earliest == request.earliest.day_number()
      and result.latest == request.latest.day_number()
      and (request.max_days is none or request.max_days == result.max_days)
      and result.max_height == request.max_height
      and result.stops == request.stops
  }

  named = checked_planets(system, request)
  routes: List<Route> = if named.via.is_empty() {
    routes_between(system, named.home, named.destination, request.flybys else 1)
  } else {
    [named.via]
  }

  Mission {
    star: system.star,
    planets: system.planets,
    home: named.home,
    destination: named.destination,
    routes,
    earliest: request.earliest.day_number(),
    latest: request.latest.day_number(),
    max_days: request.max_days else usual_max_days(system.star, named),
    max_height: request.max_height,
    stops: request.stops,
  }
}

// The planets that a request names.
data NamedPlanets { home: Planet, via: Route, destination: Planet }

fn NamedPlanets.in_order(self) -> List<Planet> { [@home] + @via + [@destination] }

// Looks up the request's planets, and fails at the first mistake in any part of it.
fn checked_planets(system: System, request: Request) -> NamedPlanets {
  home = system.planet(request.from)
  destination = system.planet(request.to)
  if home.name == destination.name {
    fail Mistake { message: "--from and --to are both {home.name}" }
  }

  if request.latest < request.earliest { fail Mistake { message: "--latest is before --earliest" } }

  if request.flybys is not none and not request.via.is_empty() {
    fail Mistake { message: "--flybys can't be given together with --via" }
  }

  if request.via.size > most_vias {
    fail Mistake { message: "--via can be given at most {most_vias} times" }
  }

  named = NamedPlanets { home, via: request.via.map(name => system.planet(name)), destination }
  if repeated(named.in_order()) is some(name) {
    fail Mistake { message: "{name} comes twice running in the route that --via gives" }
  }

  named
}

// The limit on days when the writer gives none.
fn usual_max_days(star: Star, named: NamedPlanets) -> TripDays {
  var days = direct_slack * legs.hohmann_days(star, named.home, named.destination)
  if not named.via.is_empty() {
    days = max(days, route_slack * transfer_days(star, named.in_order()))
  }

  // Each leg takes at least a day, and no trip can outlast the calendar.
  fewest_legs = max(named.via.size, 1) + 1
  days.ceil().to_int_clamped(fewest_legs, days_in_calendar)
}

// The missions are the same, except that this one may go on to try more routes.
pub spec fn Mission.adds_routes_to(self, other: Mission) -> Bool {
  other.routes.size <= @routes.size
    and identical(other.routes[..], @routes[..other.routes.size])
    and identical(other, Mission { ..self, routes: other.routes })
}

// The name of a planet that comes twice running.
fn repeated(planets: [Planet]) -> Text? {
  for at in 1..planets.size {
    if planets[at].name == planets[at - 1].name { return planets[at].name }
  }

  none
}

fn transfer_days(star: Star, planets: [Planet]) -> F64 {
  var days = 0.0
  for at in 1..planets.size {
    days += legs.hohmann_days(star, planets[at - 1], planets[at])
  }

  days
}

// Every route with from one to `most_flybys` flybys. The shortest come first, so allowing more only
// adds to the end.
fn routes_between(
  system: System,
  home: Planet,
  destination: Planet,
  most_flybys: FlybyCount,
) -> List<Route> {
  var routes = List<Route>(), openings: List<Route> = [[]]
  for _ in 0..most_flybys {
    openings = openings.flat_map(opening => system.planets.map(via => opening + [via]))
    routes += openings.filter(route => repeated([home] + route + [destination]) is none)
  }

  routes
}

// The planets on any of the routes, apart from home and the destination.
pub fn Mission.waypoints(self) -> List<Planet> {
  solar.distinct_planets([@home, @destination] + @routes.flat_map(route => route))[2..]
}

// Every planet of a trip that swings past those of `route`, in order.
pub fn Mission.planets_on(self, route: [Planet]) -> List<Planet> {
  [@home] + route + [@destination]
}

pub fn Mission.last_arrival(self, departure: Day) -> Day {
  min(departure + @max_days, last_calendar_day)
}

pub fn Mission.allows(self, departure: Day, arrival: Day) -> Bool {
  @earliest <= departure <= @latest and arrival <= @last_arrival(departure)
}

// Whether each planet of the route can be passed both safely and low enough.
pub fn Mission.max_height_allows(self, route: [Planet]) -> Bool {
  route.all(via => flybys.can_pass(via, @max_height))
}

// The planets that some route would swing past, but for the limit on height.
pub fn Mission.impassable(self) -> List<Planet> {
  @planets.filter(planet => {
    not flybys.can_pass(planet, @max_height)
      and @routes.any(route => route.any(via => via.name == planet.name))
  })
}

pub fn Mission.launch_fuel(self, leg: Leg) -> Fuel {
  claim legs.is_launch(result, @home, leg.leaving)

  legs.launch_fuel(@home, leg.leaving)
}

pub fn Mission.arrival_fuel(self, leg: Leg) -> Fuel {
  claim if @stops { legs.is_capture(result, @destination, leg.arriving) } else { result == 0 }

  if @stops { legs.capture_fuel(@destination, leg.arriving) } else { 0 }
}
