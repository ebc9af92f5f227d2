// The cheapest trips along a route, among a given choice of dates. There are far too many
// combinations to try each. But a flyby's burn depends only on the legs on either side, so this
// goes a planet at a time, and keeps only the best ways onto each leg.
import ./efforts { Effort }
import ./flybys { Approach, Flyby }
import ./legs { Leg }
import ./missions { Mission, most_vias }
import ./schedules { Schedule }
import ./solar { Day, Planet }
import ./trips

pub data Sweep {
  mission: Mission,
  // Home, the planet of each flyby, and the destination. A `stop` is a place in this list.
  planets: List<Planet>,
  // Trips that cost more than this are dropped.
  ceiling: Int = Int.max_value(),
  // A dearer way onto a leg is worth keeping if it left home later, since it has more days to
  // spare. Only the cheapest is kept of those that left in the same period of this many days.
  period: Int = 1,
  checks_clearance: Bool = false,
}

// A trip as far as some stop, before the burn there. Its later dates aren't filled in yet.
data Partial { dates: [Day; most_vias + 2], fuel: Int, approach: Approach }

// The trips that reach a stop on one day, with the last to leave home first.
data Gathering { day: Day, partials: List<Partial> }

// Returns the best trip for each date of the last flyby, in order. `ends(stop, day)` gives the days
// on which to try ending a leg that leaves that stop on that day.
pub fn Sweep.run(self, departures: [Day], ends: pure fn(Int, Day) -> List<Day>) -> List<Schedule?> {
  var gatherings = at_home(departures)
  for stop in 0..@last_flyby() {
    onward = efforts.map_freely(gatherings, (here, edit spent) => {
      @go_on(here, stop, ends(stop, here.day), edit spent)
    })

    gatherings = gather(onward, stop + 1)
  }

  efforts.map_freely(gatherings, (here, edit spent) => {
    @finish(here, ends(@last_flyby(), here.day), edit spent)
  })
}

// The same, but it gives up once it has spent all of `allowance`.
pub fn Sweep.run_within(
  self,
  edit allowance: Effort,
  departures: [Day],
  ends: pure fn(Int, Day) -> List<Day>,
) -> List<Schedule?>? {
  var gatherings = at_home(departures)
  for stop in 0..@last_flyby() {
    onward = try efforts.map_within(gatherings, edit allowance, (here, edit spent) => {
      @go_on(here, stop, ends(stop, here.day), edit spent)
    })

    gatherings = gather(onward, stop + 1)
  }

  efforts.map_within(gatherings, edit allowance, (here, edit spent) => {
    @finish(here, ends(@last_flyby(), here.day), edit spent)
  })
}

fn Sweep.last_flyby(self) -> Int { @planets.size - 2 }

// No trip has begun yet, so these have only their days.
fn at_home(departures: [Day]) -> List<Gathering> {
  departures.map(day => Gathering { day, partials: [] })
}

fn gather(take batches: List<List<Partial>>, stop: Int) -> List<Gathering> {
  var by_day = Map<Day, List<Partial>>()
  for batch in take batches {
    for partial in batch { by_day.get_or_insert(partial.dates[stop], []).push(partial) }
  }

  var gatherings = List<Gathering>()
  for day, partials in take by_day { gatherings.push(Gathering { day, partials }) }
  gatherings.sort_by_int(here => here.day)
  gatherings.parallel_each(
    (_, edit here) => here.partials.sort_by_int(partial => -partial.dates[0])
  )
  gatherings
}

// The ways to reach the next stop on one of the days in `ends`.
fn Sweep.go_on(self, here: Gathering, stop: Int, ends: [Day], edit spent: Effort) -> List<Partial> {
  if stop == 0 { @launch(here.day, ends, edit spent) } else { @swing(here, stop, ends, edit spent) }
}

fn Sweep.launch(self, day: Day, ends: [Day], edit spent: Effort) -> List<Partial> {
  ends.filter_map(end => {
    leg = try @connect(0, day, end, edit spent)
    fuel = @mission.launch_fuel(leg)
    if fuel > @ceiling or not @mission.allows(day, end) or @is_blocked(0, leg) { return none }
    var dates = [day; most_vias + 2]
    dates[1] = end
    Partial { dates, fuel, approach: Approach(@planets[1], leg.arriving) }
  })
}

fn Sweep.swing(self, here: Gathering, stop: Int, ends: [Day], edit spent: Effort) -> List<Partial> {
  var onward = List<Partial>()
  for end in ends {
    leg = @connect(stop, here.day, end, edit spent) else continue
    onward.append(@ways_onto(here, stop, leg, @ceiling, edit spent))
  }

  onward
}

fn Sweep.finish(self, here: Gathering, ends: [Day], edit spent: Effort) -> Schedule? {
  stop = @last_flyby()
  var best: Schedule? = none
  for end in ends {
    leg = @connect(stop, here.day, end, edit spent) else continue
    braking = @mission.arrival_fuel(leg)
    for way in @ways_onto(here, stop, leg, (best?.fuel else @ceiling) - braking, edit spent) {
      found = Schedule { dates: way.dates[..@planets.size], fuel: way.fuel + braking }
      if found.beats(best) { best = found }
    }
  }

  best
}

// The trips that fly `leg` next for no more than `most_fuel` in all, each cheaper than any that
// left home later.
fn Sweep.ways_onto(
  self,
  here: Gathering,
  stop: Int,
  leg: Leg,
  most_fuel: Int,
  edit spent: Effort,
) -> List<Partial> {
  var ways = List<Partial>(), limit = most_fuel
  speed = leg.leaving.length()
  for partial in here.partials {
    spent += efforts.per_glance
    if not partial.approach.may_reach(leg.leaving, speed, limit - partial.fuel) { continue }
    departure = partial.dates[0]
    if leg.end > @mission.last_arrival(departure) { break }
    spent += efforts.per_flyby
    flyby = Flyby(@planets[stop], partial.approach.incoming, leg.leaving, @mission.max_height)
    fuel = partial.fuel + flyby.fuel
    if fuel > limit { continue }

    if ways.last() is some(dearer) and dearer.dates[0] / @period == departure / @period {
      _ = ways.pop()
    }

    ways.push(Partial { ..partial, fuel })
    limit = fuel - 1
  }

  if ways.is_empty() or @is_blocked(stop, leg) { return [] }
  approach = Approach(@planets[stop + 1], leg.arriving)
  for edit way in ways {
    way.dates[stop + 1] = leg.end
    way.approach = approach
  }

  ways
}

fn Sweep.connect(self, stop: Int, start: Day, end: Day, edit spent: Effort) -> Leg? {
  spent += efforts.per_leg
  legs.connect(@mission.star, @planets[stop], start, @planets[stop + 1], end)
}

fn Sweep.is_blocked(self, stop: Int, leg: Leg) -> Bool {
  @checks_clearance and not trips.keeps_clear(@mission.star, @planets, @planets[stop], leg)
}
