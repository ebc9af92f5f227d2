// The search for the cheapest flight with no flyby. A flight is "clear" once it's known to keep
// above the safe heights of home and the destination, and "unchecked" until then.
import parallel
import ./clearance
import ./courses { Course, Record }
import ./lambert { Path }
import ./legs { Leg }
import ./missions { Mission }
import ./solar { Day }

// The fuel, in meters per second, is for both ends.
pub data Direct { leg: Leg, fuel: Int, path: Path = Path {} }

// The flight goes from home to the destination within the mission's limits, and pays for both ends.
pub spec fn Direct.flies(self, mission: Mission) -> Bool {
  mission.earliest <= @leg.start <= mission.latest
    and @leg.end - @leg.start <= mission.max_days
    and @leg.joins(mission.star, mission.home, mission.destination, @path)
    and @fuel == mission.launch_fuel(@leg) + mission.arrival_fuel(@leg)
}

// On the way, the flight passes below the safe height of neither home nor the destination.
fn Direct.keeps_clear(self, mission: Mission) -> Bool {
  clearance.is_clear(mission.star, mission.home, @leg, mission.home)
    and clearance.is_clear(mission.star, mission.home, @leg, mission.destination)
}

// If there's an `other` flight, there's a `chosen` one that costs no more.
spec fn is_no_dearer(chosen: Direct?, other: Direct?) -> Bool {
  if other is some(rival) { chosen is some(flight) and flight.fuel <= rival.fuel } else { true }
}

// No flight on the course is cheaper that leaves on this day, and arrives on the last day that's
// allowed or a whole number of steps before it.
spec fn beats_samples(chosen: Direct?, mission: Mission, course: Course, departure: Day) -> Bool {
  last = min(mission.last_arrival(departure), departure + course.most_days)
  step = sample_step(mission, course, departure)
  every steps_back in 0..=(last - departure - course.fewest_days) / step {
    is_no_dearer(chosen, fly(mission, course, departure, last - steps_back * step))
  }
}

// The same, of just the flights that keep clear.
spec fn beats_clear_samples(
  chosen: Direct?,
  mission: Mission,
  course: Course,
  departure: Day,
) -> Bool {
  last = min(mission.last_arrival(departure), departure + course.most_days)
  step = sample_step(mission, course, departure)
  every steps_back in 0..=(last - departure - course.fewest_days) / step {
    beats_if_clear(chosen, mission, fly(mission, course, departure, last - steps_back * step))
  }
}

spec fn beats_if_clear(chosen: Direct?, mission: Mission, other: Direct?) -> Bool {
  if other is some(rival) and rival.keeps_clear(mission) { is_no_dearer(chosen, other) }
}

// Every flight that goes the same way as the planets, for less than a lap.
fn usual_course(mission: Mission) -> Course {
  claim result.path == Path { is_clockwise: false, laps: 0, is_second: false }
  claim result.fewest_days == 0 and result.most_days == mission.max_days

  Course { path: Path {}, fewest_days: 0, most_days: mission.max_days }
}

pub fn cheapest(mission: Mission) -> Direct? {
  claim if result is some(flight) { flight.flies(mission) and flight.keeps_clear(mission) }
  claim every day in mission.earliest..=mission.latest {
    beats_clear_samples(result, mission, usual_course(mission), day)
  }

  usual = cheapest_clear_on_course(mission, usual_course(mission), none)
  best = try_other_courses(mission, usual)
  prove every day in mission.earliest..=mission.latest {
    beats_clear_samples(best, mission, usual_course(mission), day)
  }

  best
}

// When the planets don't line up for the usual course, it can be far cheaper to lap the star until
// they do, or, in a hurry, to go round it the other way.
fn try_other_courses(mission: Mission, usual: Direct?) -> Direct? {
  claim is_no_dearer(result, usual)
  claim if result is some(flight) {
    (flight.flies(mission) and flight.keeps_clear(mission)) or identical(result, usual)
  }

  var best = usual
  for laps in 0..=courses.most_laps(mission) {
    record = best.map(flight => Record { fuel: flight.fuel, days: flight.leg.days() })
    others = courses.worth_trying(mission, laps, record)
    if others.is_empty() { break }
    for course in others {
      if course.path != Path {} { best = cheapest_clear_on_course(mission, course, best) }
    }
  }

  best
}

// The best of `holder` and the course's flights that keep clear. It tries every day of the range,
// so that a flyby is never praised for beating a poor direct flight.
fn cheapest_clear_on_course(mission: Mission, course: Course, holder: Direct?) -> Direct? {
  claim is_no_dearer(result, holder)
  claim if result is some(flight) {
    (flight.flies(mission) and flight.keeps_clear(mission)) or identical(result, holder)
  }

  claim every day in mission.earliest..=mission.latest {
    beats_clear_samples(result, mission, course, day)
  }

  var flights = parallel.filled_by(mission.latest - mission.earliest + 1, offset => {
    cheapest_unchecked_on_day(mission, course, mission.earliest + offset)
  })

  // Checking that a flight keeps clear takes far longer than solving it, and it nearly always does.
  // So only the best is checked, and its day is searched again if it comes too close.
  loop {
    invariant every found in flights {
      if found is some(flight) { flight.flies(mission) }
    }

    invariant every day in mission.earliest..=mission.latest {
      beats_clear_samples(cheaper(holder, flights[day - mission.earliest]), mission, course, day)
    }

    best = best_of(holder, flights)
    if best is some(leader) and is_better(best, holder) and not leader.keeps_clear(mission) {
      start = leader.leg.start
      flights[start - mission.earliest] = cheapest_clear_on_day(mission, course, start, holder)
      continue
    }

    prove every day in mission.earliest..=mission.latest {
      beats_clear_samples(best, mission, course, day)
    } by {
      prove beats_clear_samples(
        cheaper(holder, flights[day - mission.earliest]),
        mission,
        course,
        day,
      )
    }

    return best
  }
}

// Of flights that tie, the first wins, and the holder comes before them all.
fn best_of(holder: Direct?, flights: [Direct?]) -> Direct? {
  claim is_no_dearer(result, holder) and every flight in flights { is_no_dearer(result, flight) }
  claim identical(result, holder)
    or (is_better(result, holder) and any flight in flights { identical(result, flight) })

  var best = holder
  for flight in flights { best = cheaper(best, flight) }
  best
}

// The best flight that leaves on this day and keeps clear, if it beats `holder`. That needn't be at
// the bottom of a dip in the cost, so this tries every arrival.
fn cheapest_clear_on_day(
  mission: Mission,
  course: Course,
  departure: Day,
  holder: Direct?,
) -> Direct? {
  claim if result is some(flight) { flight.flies(mission) }
  claim beats_clear_samples(cheaper(holder, result), mission, course, departure)

  first = departure + course.fewest_days
  last = last_arrival(mission, course, departure)
  var rivals = List<Direct>()
  for arrival in min(first, last)..last + 1 {
    invariant every rival in rivals { rival.flies(mission) }
    invariant every done in min(first, last)..arrival {
      is_no_dearer(holder, fly(mission, course, departure, done)) or any rival in rivals {
        identical(some(rival), fly(mission, course, departure, done))
      }
    }

    flight = fly(mission, course, departure, arrival) else continue
    if is_better(flight, holder) { rivals.push(flight) }
  }

  best = first_clear_by_fuel(mission, rivals)
  prove every arrival in min(first, last)..=last {
    beats_if_clear(cheaper(holder, best), mission, fly(mission, course, departure, arrival))
  }

  best
}

// Checks the flights from the cheapest up, until one keeps clear. They come in order of days, which
// the sort keeps among those that cost the same.
fn first_clear_by_fuel(mission: Mission, take flights: List<Direct>) -> Direct? {
  claim if result is some(best) {
    any flight in old flights { identical(flight, best) }
  }

  claim every flight in old flights { beats_if_clear(result, mission, flight) }

  flights.sort_by_int(flight => flight.fuel)
  flights[try parallel.find_where(flights, flight => flight.keeps_clear(mission))]
}

fn fly(mission: Mission, course: Course, departure: Day, arrival: Int) -> Direct? {
  claim if result is some(flight) {
    flight.flies(mission) and flight.leg.start == departure and flight.leg.end == arrival
  }

  // No leg that's within the limits is turned down.
  claim if Day.of(arrival) is some(end)
      and mission.earliest <= departure <= mission.latest
      and end - departure <= min(mission.max_days, course.most_days)
      and legs.connect(mission.star, mission.home, departure, mission.destination, end, course.path)
        is not none {
    result is not none
  }

  day = try Day.of(arrival)
  if not mission.allows(departure, day) or day - departure > course.most_days { return none }
  leg = try legs.connect(
    mission.star, mission.home, departure, mission.destination, day, course.path,
  )
  Direct { leg, fuel: mission.launch_fuel(leg) + mission.arrival_fuel(leg), path: course.path }
}

fn last_arrival(mission: Mission, course: Course, departure: Day) -> Day {
  min(mission.last_arrival(departure), departure + course.most_days)
}

// Of two that cost the same, the shorter wins.
fn is_better(challenger: Direct?, holder: Direct?) -> Bool {
  a = challenger else return false
  b = holder else return true
  (a.fuel, a.leg.days()) < (b.fuel, b.leg.days())
}

fn cheaper(holder: Direct?, challenger: Direct?) -> Direct? {
  if is_better(challenger, holder) { challenger } else { holder }
}

// The days between the arrivals that are sampled.
fn sample_step(mission: Mission, course: Course, departure: Day) -> Int {
  claim 1 <= result <= max(mission.max_days / 32, 1)

  choices = last_arrival(mission, course, departure) - departure - course.fewest_days
  hohmann = legs.hohmann_days(mission.star, mission.home, mission.destination)
  span = min(min(mission.destination.year_in_days(), hohmann), F64(choices))
  max((span / 32.0).to_int() else panic("the span is within the calendar"), 1)
}

// Samples the arrival dates, and follows each dip in the cost to its bottom. The flight that it
// gives may not keep clear.
fn cheapest_unchecked_on_day(mission: Mission, course: Course, departure: Day) -> Direct? {
  claim if result is some(flight) { flight.flies(mission) }
  claim beats_samples(result, mission, course, departure)

  last = last_arrival(mission, course, departure)
  step = sample_step(mission, course, departure)
  var best: Direct? = none, before: Direct? = none, here: Direct? = none

  // The samples end on the last day that's allowed, which is often the cheapest.
  count = (last - departure - course.fewest_days) / step + 1
  for steps_back in reverse -1..count {
    invariant if here is some(flight) {
      flight.flies(mission)
        and flight.leg.start == departure
        and flight.leg.end == last - steps_back * step
    }

    // A sample that's cheaper than the best so far is on the way down to a dip that's still ahead.
    invariant every done in steps_back..count {
      is_no_dearer(best, fly(mission, course, departure, last - done * step))
        or (is_better(here, before)
          and is_no_dearer(here, fly(mission, course, departure, last - done * step)))
    }

    invariant is_no_dearer(best, here) or is_better(here, before)

    after = fly(mission, course, departure, last - steps_back * step)
    if here is some(dip) and is_better(here, before) and is_better(here, after) {
      best = cheaper(best, comb(mission, course, descend(mission, course, dip, step)))
    }

    before = here
    here = after
  }

  prove beats_samples(best, mission, course, departure)

  // Where the star blocks every sample, a quicker and straighter flight may still get past it.
  if best is none and dash(mission, course, departure, step) is some(quick) {
    best = cheaper(best, comb(mission, course, descend(mission, course, quick, step)))
  }

  best
}

// A flight of less than `step` days. The very quickest may have to outrun light.
fn dash(mission: Mission, course: Course, departure: Day, step: Int) -> Direct? {
  claim if result is some(flight) { flight.flies(mission) }

  var days = 1
  while days < step {
    if fly(mission, course, departure, departure + days) is some(flight) { return flight }
    days *= 2
  }

  none
}

// The bottom is less than `step` days from `dip`. But where a lapping flight's two orbits are
// nearly the same, there's often a second dip close by, so that looks further to each side.
fn descend(mission: Mission, course: Course, dip: Direct, step: Int) -> Direct {
  claim result.fuel <= dip.fuel
  claim if dip.flies(mission) { result.flies(mission) }

  reach = if course.path.laps == 0 { 1 } else { 8 }
  var best = dip, distance = step
  while distance > 1 {
    distance = distance.ceil_div(2)
    center = best.leg.end
    for offset in -reach..=reach {
      if offset == 0 { continue }
      arrival = center + offset * distance
      if fly(mission, course, best.leg.start, arrival) is some(flight) and is_better(flight, best) {
        best = flight
      }
    }
  }

  best
}

// Rounding two burns up adds under 2 m/s, which makes a dip's floor bumpy. So this tries each day
// on both sides, until the cost has risen by more than rounding could explain.
fn comb(mission: Mission, course: Course, bottom: Direct) -> Direct {
  claim result.fuel <= bottom.fuel
  claim if bottom.flies(mission) { result.flies(mission) }

  var best = bottom
  for direction in [-1, 1] {
    var arrival: Int = bottom.leg.end + direction
    while fly(mission, course, bottom.leg.start, arrival) is some(flight)
        and flight.fuel < best.fuel + 2 {
      if is_better(flight, best) { best = flight }
      arrival += direction
    }
  }

  best
}
