// The search along a route of one flyby. It tries a grid of dates, and then refines the most
// promising ones to the day.
import parallel
import ./flybys { Flyby }
import ./grids
import ./legs { Fuel }
import ./missions { Mission }
import ./schedules { Rank, Schedule }
import ./solar { Day, Planet, Vector }
import ./trips

// The grid has this many dates in a planet's year, in a typical leg and in the trip, except where
// `widened` thins it out.
const grid_density = 96.0

// About this many combinations of the three dates can be tried in ten seconds.
const quick_combinations = 2e9

// How many of the grid's dips in cost are refined, for each planet.
const dips_to_refine = 32

// Each round of refining tries this many dates on both sides of each of the three.
const refining_reach = 8

// Returns none if it finds no trip.
pub fn cheapest(mission: Mission, via: Planet) -> Schedule? {
  grid = Grid(mission, via)
  samples = parallel.map(grid.encounters(mission), encounter => {
    departures = grid.departures(mission, encounter)
    best_on(mission, via, departures, encounter, grid.arrivals(mission, encounter))
  })

  dips = grids.deepest_dips(samples, dips_to_refine)
  schedules.best_of(parallel.map(dips, dip => refine_safely(mission, via, grid, dip)))
}

// The days between neighboring dates of each kind.
data Grid { departure: Int, encounter: Int, arrival: Int }

fn Grid.new(mission: Mission, via: Planet) -> Grid {
  // A low limit on days makes the grid finer, but only as far as that stays quick.
  limit = F64(mission.max_days)
  combinations = F64(mission.latest - mission.earliest + 1) * limit * limit
  longest_leg = max(limit, grid_density * (combinations / quick_combinations).cbrt().ceil())
  first_leg = min(legs.hohmann_days(mission.star, mission.home, via), longest_leg)
  second_leg = min(legs.hohmann_days(mission.star, via, mission.destination), longest_leg)
  Grid {
    departure: step_for(mission.home, first_leg),
    encounter: step_for(via, min(first_leg, second_leg)),
    arrival: step_for(mission.destination, second_leg),
  }
}

fn step_for(planet: Planet, leg_days: F64) -> Int {
  step = min(planet.year_in_days(), leg_days) / grid_density
  max(step.to_int() else panic("a leg is within the calendar"), 1)
}

// Steps grow with the length of the leg, so that a generous limit on the trip's days stays cheap.
fn widened(step: Int, leg_days: Int) -> Int { max(step, leg_days / 256) }

fn Grid.encounters(self, mission: Mission) -> List<Day> {
  last = mission.last_arrival(mission.latest) - 1
  grids.days_between(mission.earliest + 1, last, day => widened(@encounter, day - mission.latest))
}

fn Grid.departures(self, mission: Mission, encounter: Day) -> List<Day> {
  first = max(mission.earliest, encounter + 1 - mission.max_days)
  last = min(mission.latest, encounter - 1)
  grids.days_between(first, last, day => widened(@departure, encounter - day))
}

fn Grid.arrivals(self, mission: Mission, encounter: Day) -> List<Day> {
  last = mission.last_arrival(min(mission.latest, encounter - 1))
  grids.days_between(encounter + 1, last, day => widened(@arrival, day - encounter))
}

// A leg to or from the flyby: the day and the fuel at its far end, and its velocity at the planet.
data Half { day: Day, fuel: Fuel, velocity: Vector, speed: F64 }

fn Half.new(day: Day, fuel: Fuel, velocity: Vector) -> Half {
  Half { day, fuel, velocity, speed: velocity.length() }
}

// The best pair of a departure and an arrival for one encounter. Each leg is solved only once.
fn best_on(
  mission: Mission,
  via: Planet,
  departures: [Day],
  encounter: Day,
  arrivals: [Day],
  checks_clearance: Bool = false,
) -> Schedule? {
  planets = mission.planets_on([via])
  var inbound = departures.filter_map(day => {
    leg = try legs.connect(mission.star, mission.home, day, via, encounter)
    if checks_clearance and not trips.keeps_clear(mission.star, planets, mission.home, leg) {
      return none
    }

    Half(day, mission.launch_fuel(leg), leg.arriving)
  })

  var outbound = arrivals.filter_map(day => {
    leg = try legs.connect(mission.star, via, encounter, mission.destination, day)
    if checks_clearance and not trips.keeps_clear(mission.star, planets, via, leg) { return none }

    Half(day, mission.arrival_fuel(leg), leg.leaving)
  })

  inbound.sort_by_int(half => half.fuel)
  outbound.sort_by_int(half => half.fuel)

  // The lead changes often, and a rank is far cheaper to make than a schedule.
  var best: Rank? = none
  for first in inbound {
    for second in outbound {
      end_fuel = first.fuel + second.fuel
      if best is some((least, _, _)) {
        if end_fuel > least { break }

        // No flyby can change the speed that the planet sees, so that much is sure to be charged.
        if (second.speed - first.speed).abs() * 1000.0 > F64(least - end_fuel) { continue }
      }

      if not mission.allows(first.day, second.day) { continue }
      flyby = Flyby(via, first.velocity, second.velocity, mission.max_height)
      rank = schedules.rank_of(end_fuel + flyby.fuel, first.day, second.day)
      best = min(rank, best else rank)
    }
  }

  (fuel, days, departure) = try best
  Schedule { dates: [departure, encounter, departure + days], fuel }
}

// Checking that a leg keeps clear of the planets takes far longer than solving it, and it nearly
// always does. So every leg is checked only around a trip that turns out to come too close.
fn refine_safely(mission: Mission, via: Planet, grid: Grid, dip: Schedule) -> Schedule? {
  found = try refine(mission, via, grid, dip.dates, checks_clearance: false)
  if trips.plan(mission, [via], found.dates) is not none { return found }
  refine(mission, via, grid, found.dates, checks_clearance: true)
}

// Cheap trips lie along narrow valleys, where all three dates have to move together. So each round
// searches a whole box of dates, and the box shrinks only when it holds nothing better.
fn refine(
  mission: Mission,
  via: Planet,
  grid: Grid,
  start: [Day],
  checks_clearance: Bool,
) -> Schedule? {
  first_leg = start[1] - start[0]
  second_leg = start[2] - start[1]
  var best: Schedule? = none, center = copy start
  var steps = Grid {
    departure: widened(grid.departure, first_leg),
    encounter: widened(grid.encounter, first_leg),
    arrival: widened(grid.arrival, second_leg),
  }

  loop {
    [departure, encounter, arrival] = center else panic("a trip with one flyby has three dates")
    departures = grids.days_around(departure, steps.departure, refining_reach)
    arrivals = grids.days_around(arrival, steps.arrival, refining_reach)
    for day in grids.days_around(encounter, steps.encounter, refining_reach) {
      found = best_on(mission, via, departures, day, arrivals, checks_clearance) else continue
      if found.beats(best) { best = found }
    }

    leader = try best
    if leader.dates != center {
      center = leader.dates
    } else {
      if steps == steps.halved() { return best }
      steps = steps.halved()
    }
  }
}

fn Grid.halved(self) -> Grid {
  Grid {
    departure: @departure.ceil_div(2),
    encounter: @encounter.ceil_div(2),
    arrival: @arrival.ceil_div(2),
  }
}
