// The search along a route of several flybys. It sweeps a rough grid of dates to learn what a trip
// costs, and then a finer one for trips that could cost less. Each time, it refines the most
// promising to the day.
import parallel
import ./efforts { Effort }
import ./grids
import ./legs
import ./missions { Mission }
import ./schedules { Schedule }
import ./solar { Day, Planet }
import ./sweeps { Sweep }
import ./trips

// How closely a grid looks. It has at least `density` dates in a planet's year and in a typical
// leg, except where it thins out, and `trip_density` in the longest trip that's allowed. `daily` is
// enough for every day of a short search.
table Look | density: Int | trip_density: Int {
  rough    | 24           | 24
  usual    | 128          | 24
  close    | 128          | 128
  daily    | 2000         | 2000
}

// A search is short if its first departure and its last arrival are no further apart.
const short_search_days = 2000

// What a whole search may spend on close looks, which is about ten seconds on four cores.
pub const close_look_allowance: Effort = 5_000_000_000

// A long range of dates is swept this many departures at a time, to save memory.
const departures_at_once = 1024

// How many of a sweep's periods make up the limit on days.
const departure_periods = 32

const dips_to_refine = 64

// Each round of refining tries this many dates on both sides of each of a trip's.
const refining_reach = 12

// Returns none if it finds no trip. It may also pass over those that cost more than `rival_fuel`.
//
// A short search, or a low limit on days, calls for a closer look than the planets alone do. That
// can take far longer than a larger search would, so it's paid for out of `allowance`, and the
// usual grid stands in if that runs out.
pub fn cheapest(
  mission: Mission,
  route: [Planet],
  rival_fuel: Int?,
  edit allowance: Effort,
) -> Schedule? {
  planets = mission.planets_on(route)
  is_short = mission.last_arrival(mission.latest) - mission.earliest <= short_search_days
  rough = Grid(mission, planets, :rough)
  usual = Grid(mission, planets, :usual)
  close = Grid(mission, planets, if is_short { :daily } else { :close })

  var search = Search { mission, planets, fuel_to_beat: rival_fuel }
  search.try_grid(rough)
  if close != usual and close.sample_within(search.sweep(close), edit allowance) is some(samples) {
    search.refine_dips(close, samples)
  } else {
    search.try_grid(usual)
  }

  search.best
}

data Search { mission: Mission, planets: List<Planet>, fuel_to_beat: Int?, best: Schedule? = none }

fn Search.try_grid(edit self, grid: Grid) { @refine_dips(grid, grid.sample(@sweep(grid))) }

// A sweep that drops the grid's trips that are too dear to be worth refining.
fn Search.sweep(self, grid: Grid) -> Sweep {
  period = max(@mission.max_days / departure_periods, 1)
  var sweep = Sweep { mission: @mission, planets: @planets, period }
  if @fuel_to_beat is some(fuel) { sweep.ceiling = fuel + grid.margin(fuel) }
  sweep
}

// Refines the most promising of the grid's samples, and keeps the best trip so far.
fn Search.refine_dips(edit self, grid: Grid, samples: [Schedule?]) {
  dips = grids.deepest_dips(samples, dips_to_refine)
  found = refine_safely(@sweep(grid), grid, dips) else return
  @fuel_to_beat = min(found.fuel, @fuel_to_beat else found.fuel)
  if found.beats(@best) { @best = found }
}

// `steps` has the days between dates at each stop. Two looks may come to the same grid.
data Grid { density: Int, steps: List<Int> }

fn Grid.new(mission: Mission, planets: [Planet], look: Look) -> Grid {
  steps = List.filled_by(planets.size, stop => {
    var span = planets[stop].year_in_days()
    for neighbor in [stop - 1, stop + 1] {
      other = planets.get(neighbor) else continue
      span = min(span, legs.hohmann_days(mission.star, planets[stop], other))
    }

    widest = min(span / F64(look.density), F64(mission.max_days / look.trip_density))
    power_of_two_within(widest.to_int() else panic("a trip is within the calendar"))
  })

  Grid { density: look.density, steps }
}

// How much more than `fuel` a trip on the grid may cost, and still be worth refining.
fn Grid.margin(self, fuel: Int) -> Int { fuel * 16 / @density }

// Steps grow with the leg and with the days since the last departure, so that a generous limit
// stays cheap. They're powers of two, so that legs of any length end on the same dates.
fn Grid.step(self, stop: Int, leg_days: Int, days_out: Int) -> Int {
  power_of_two_within(max(@steps[stop], max(leg_days, days_out / 8) / @density))
}

// It's never less than 1.
fn power_of_two_within(widest: Int) -> Int {
  var step = 1
  while 2 * step <= widest { step *= 2 }
  step
}

fn Grid.departures(self, mission: Mission) -> List<Day> {
  grids.round_days_between(mission.earliest, mission.latest, _ => @step(0, 0, 0))
}

// The days on which to try ending a leg that leaves `stop` on `start`, for a batch of departures.
fn Grid.leg_ends(self, sweep: Sweep, batch: [Day], stop: Int, start: Day) -> List<Day> {
  latest = batch[batch.size - 1]
  legs_after = sweep.planets.size - stop - 2
  last = sweep.mission.last_arrival(min(latest, start - stop)) - legs_after
  grids.round_days_between(start + 1, last, day => @step(stop + 1, day - start, day - latest))
}

fn Grid.sample(self, sweep: Sweep) -> List<Schedule?> {
  var samples = List<Schedule?>()
  for batch in @departures(sweep.mission).chunks(departures_at_once) {
    samples += sweep.run(batch, (stop, start) => @leg_ends(sweep, batch, stop, start))
  }

  samples
}

// The same, or none if the allowance runs out first.
fn Grid.sample_within(self, sweep: Sweep, edit allowance: Effort) -> List<Schedule?>? {
  var samples = List<Schedule?>()
  for batch in @departures(sweep.mission).chunks(departures_at_once) {
    samples += try sweep.run_within(edit allowance, batch, (stop, start) => {
      @leg_ends(sweep, batch, stop, start)
    })
  }

  samples
}

// The best trip near any of the dips. Checking that a leg keeps clear of the planets takes far
// longer than solving it. So every leg is checked only around a trip that would have been the best,
// but comes too close.
fn refine_safely(sweep: Sweep, grid: Grid, dips: [Schedule]) -> Schedule? {
  var bottoms = parallel
    .map(dips, dip => refine(Sweep { ..sweep, ceiling: dip.fuel }, grid, dip.dates))
    .filter_map(trip => trip)
  bottoms.sort_by(trip => trip.rank())
  bottoms.dedup()

  route = sweep.planets[1..sweep.planets.size - 1]
  first_clear = bottoms.find_where(trip => trips.plan(sweep.mission, route, trip.dates) is not none)
  var clear = parallel.map(bottoms[..first_clear else bottoms.size], blocked => {
    refine(Sweep { ..sweep, checks_clearance: true }, grid, blocked.dates)
  })

  if first_clear is some(at) { clear.push(bottoms[at]) }
  schedules.best_of(clear)
}

// Each round sweeps a box of dates around the best trip, and the box shrinks only when it holds
// nothing better.
fn refine(take sweep: Sweep, grid: Grid, start: [Day]) -> Schedule? {
  var steps = List.filled_by(start.size, stop => {
    grid.step(stop, start[stop] - start[max(stop - 1, 0)], start[stop] - start[0])
  })

  var best: Schedule? = none, center = copy start
  sweep.period = 1
  loop {
    choices = List.filled_by(
      center.size,
      stop => grids.days_around(center[stop], steps[stop], refining_reach),
    )
    found = try schedules.best_of(sweep.run(choices[0], (stop, _) => choices[stop + 1]))
    if not found.beats(best) {
      if steps.all(step => step == 1) { return best }
      steps = steps.map(step => step.ceil_div(2))
    } else {
      best = found
      center = found.dates
      sweep.ceiling = found.fuel
    }
  }
}
