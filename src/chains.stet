// The search along a route of several flybys. It sweeps a rough grid of dates to learn what a trip
// costs, and then a finer one for trips that could cost less. Each time, it refines the most
// promising to the day.
import parallel
import ./grids
import ./legs
import ./missions { Mission }
import ./solar { Day, Planet }
import ./sweeps { Schedule, Sweep }
import ./trips

const rough_density = 24
const fine_density = 128

// Where the first departure and the last arrival are no further apart, the fine grid has every day.
const every_day_span = 2000

// A long range of dates is swept this many departures at a time, to save memory.
const departures_at_once = 1024

// How many of a sweep's periods make up the limit on days.
const departure_periods = 32

const dips_to_refine = 64

// Each round of refining tries this many dates on both sides of each of a trip's.
const refining_reach = 12

// Returns none if it finds no trip. It may also pass over those that cost more than `rival_fuel`.
pub fn cheapest(mission: Mission, route: [Planet], rival_fuel: Int?) -> Schedule? {
  planets = mission.planets_on(route)
  is_short = mission.last_arrival(mission.latest) - mission.earliest <= every_day_span
  var best: Schedule? = none, fuel_to_beat = rival_fuel
  for density in [rough_density, if is_short { every_day_span } else { fine_density }] {
    grid = Grid(mission, planets, density)
    var sweep = Sweep { mission, planets, period: max(mission.max_days / departure_periods, 1) }
    if fuel_to_beat is some(fuel) { sweep.ceiling = fuel + grid.margin(fuel) }

    dips = grids.deepest_dips(grid.sample(sweep), dips_to_refine, dip => dip.rank())
    found = refine_safely(sweep, grid, dips) else continue
    if found.beats(best) { best = found }
    fuel_to_beat = min(found.fuel, fuel_to_beat else found.fuel)
  }

  best
}

// A grid has at least `density` dates in a planet's year, in a typical leg and in the trip, except
// where it thins out. `steps` has the days between them at each stop.
data Grid { density: Int, steps: List<Int> }

fn Grid.new(mission: Mission, planets: [Planet], density: Int) -> Grid {
  steps = List.filled_by(planets.size, stop => {
    var span = min(planets[stop].year_in_days(), F64(mission.max_days))
    for neighbor in [stop - 1, stop + 1] {
      other = planets.get(neighbor) else continue
      span = min(span, legs.hohmann_days(mission.star, planets[stop], other))
    }

    (span.to_int() else panic("a trip is within the calendar")) / density
  })

  Grid { density, steps }
}

// How much more than `fuel` a trip on the grid may cost, and still be worth refining.
fn Grid.margin(self, fuel: Int) -> Int { fuel * 16 / @density }

// Steps grow with the leg and with the days since the last departure, so that a generous limit
// stays cheap. They're powers of two, so that legs of any length end on the same dates.
fn Grid.step(self, stop: Int, leg_days: Int, days_out: Int) -> Int {
  widest = max(@steps[stop], max(leg_days, days_out / 8) / @density)
  var step = 1
  while 2 * step <= widest { step *= 2 }
  step
}

// The days from `first` to `last` that are multiples of their step, and both of those too.
fn days_between(first: Int, last: Int, step_at: fn(Int) -> Int) -> List<Day> {
  var days = List<Day>(), day = first
  while day < last {
    days.push(day)
    step = step_at(day)
    day += step - day.floor_mod(step)
  }

  if first <= last { days.push(last) }
  days
}

fn Grid.sample(self, sweep: Sweep) -> List<Schedule?> {
  mission = sweep.mission
  departures = days_between(mission.earliest, mission.latest, _ => @step(0, 0, 0))
  var samples = List<Schedule?>()
  for batch in departures.chunks(departures_at_once) {
    latest = batch[batch.size - 1]
    samples += sweep.run(batch, (stop, start) => {
      legs_after = sweep.planets.size - stop - 2
      last = mission.last_arrival(min(latest, start - stop)) - legs_after
      days_between(start + 1, last, day => @step(stop + 1, day - start, day - latest))
    })
  }

  samples
}

// The best trip near any of the dips. Checking that a leg keeps clear of the planets takes far
// longer than solving it. So every leg is checked only around a trip that would have been the best,
// but comes too close.
fn refine_safely(sweep: Sweep, grid: Grid, dips: [Schedule]) -> Schedule? {
  var bottoms = parallel
    .map(dips, dip => refine(Sweep { ..sweep, ceiling: dip.fuel }, grid, dip.dates))
    .filter_map(trip => trip)
  bottoms.sort_by(trip => trip.rank())
  bottoms.dedup()

  route = sweep.planets[1..sweep.planets.size - 1]
  first_clear = bottoms.find_where(trip => trips.plan(sweep.mission, route, trip.dates) is not none)
  var clear = parallel.map(bottoms[..first_clear else bottoms.size], blocked => {
    refine(Sweep { ..sweep, checks_clearance: true }, grid, blocked.dates)
  })

  if first_clear is some(at) { clear.push(bottoms[at]) }
  try clear.filter_map(trip => trip).min_by(trip => trip.rank())
}

// Each round sweeps a box of dates around the best trip, and the box shrinks only when it holds
// nothing better.
fn refine(take sweep: Sweep, grid: Grid, start: [Day]) -> Schedule? {
  var steps = List.filled_by(start.size, stop => {
    grid.step(stop, start[stop] - start[max(stop - 1, 0)], start[stop] - start[0])
  })

  var best: Schedule? = none, center = copy start
  sweep.period = 1
  loop {
    choices = List.filled_by(
      center.size,
      stop => grids.days_around(center[stop], steps[stop], refining_reach),
    )
    samples = sweep.run(choices[0], (stop, _) => choices[stop + 1]).filter_map(trip => trip)
    found = try samples.min_by(trip => trip.rank())
    if not found.beats(best) {
      if steps.all(step => step == 1) { return best }
      steps = steps.map(step => step.ceil_div(2))
    } else {
      best = found
      center = found.dates
      sweep.ceiling = found.fuel
    }
  }
}
