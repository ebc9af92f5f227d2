import ./any_missions { Headroom }
import ./any_trips { AnyTrip }
import ./samples
import ./schedules { Rank }

// Plans every way of going on from `dates` with one day from each of the later choices.
fn ranks_of_all(
  mission: Mission,
  route: [Planet],
  choices: [List<Day>],
  dates: [Day],
) -> List<Rank> {
  if dates.size < choices.size {
    return choices[dates.size].flat_map(day => ranks_of_all(mission, route, choices, dates + [day]))
  }

  trip = trips.plan(mission, route, dates) else return []
  [(trip.fuel(), trip.days(), trip.departure())]
}

fn best_rank(sweep: Sweep, choices: [List<Day>]) -> Rank? {
  sweep.run(choices[0], (stop, _) => choices[stop + 1]).filter_map(found => found?.rank()).min()
}

// The limit on days rules out the latest arrivals for the earliest departures.
test "a sweep finds what planning every combination of its dates does" (
  sketch: AnyTrip,
  spread: u8,
  headroom: Headroom?,
) {
  set_time_limit(120s)
  (usual, trip) = sketch.plan() else return
  step = 1 + Int(spread)
  max_height = headroom?.above(trip.route())
  mission = Mission { ..usual, latest: usual.earliest + step, max_height }
  choices: List<List<Day>> = trip.dates().map(day => [day, day + step])
  best = ranks_of_all(mission, trip.route(), choices, []).min() else panic("the drawn trip is one")

  sweep = Sweep { mission, planets: trip.planets, checks_clearance: true }
  expect best_rank(sweep, choices) == best
  expect best_rank(Sweep { ..sweep, ceiling: best.0 }, choices) == best
  expect best_rank(Sweep { ..sweep, ceiling: best.0 - 1 }, choices) is none
}

test "a sweep that's paid for finds the same trips, or gives up" (sketch: AnyTrip, spread: u8) {
  set_time_limit(120s)
  (mission, trip) = sketch.plan() else return
  choices: List<List<Day>> = trip.dates().map(day => [day, day + 1 + Int(spread)])
  sweep = Sweep { mission, planets: trip.planets }
  var ample: Effort = 1_000_000, too_little: Effort = 1
  expect sweep.run_within(edit ample, choices[0], (stop, _) => choices[stop + 1])
    == sweep.run(choices[0], (stop, _) => choices[stop + 1])
  expect sweep.run_within(edit too_little, choices[0], (stop, _) => choices[stop + 1]) is none
}

test "a dearer start is kept if it leaves more days for the rest" {
  asked = samples.request("Haven", "Cinder", "2407-01-01", "2407-05-01")
  mission = samples.mission(samples.ember(), missions.Request { ..asked, max_days: each(160, 240) })
  route = ["Veil", "Haven"].map(name => samples.ember().planet(name))
  days: List<Day> = List.filled_by(18, at => mission.earliest + 20 * at)
  choices = List.filled(4, days)
  sweep = Sweep { mission, planets: mission.planets_on(route) }
  expect best_rank(sweep, choices) == ranks_of_all(mission, route, choices, []).min()
}
