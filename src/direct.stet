// The search for the cheapest flight with no flyby.
import parallel
import ./lambert { Path }
import ./legs { Leg }
import ./missions { Mission }
import ./solar { Day }

// The fuel, in meters per second, is for both ends.
pub data Direct { leg: Leg, fuel: Int }

// The flight goes from home to the destination within the mission's limits, and pays for both ends.
pub spec fn Direct.flies(self, mission: Mission) -> Bool {
  mission.earliest <= @leg.start <= mission.latest
    and @leg.end - @leg.start <= mission.max_days
    and @leg.joins(mission.star, mission.home, mission.destination, Path {})
    and @fuel == mission.launch_fuel(@leg) + mission.arrival_fuel(@leg)
}

// If there's an `other` flight, there's a `chosen` one that costs no more.
spec fn is_no_dearer(chosen: Direct?, other: Direct?) -> Bool {
  if other is some(rival) { chosen is some(flight) and flight.fuel <= rival.fuel } else { true }
}

// No flight is cheaper that leaves on this day, and arrives on the last day that's allowed or a
// whole number of steps before it.
spec fn beats_samples(chosen: Direct?, mission: Mission, departure: Day) -> Bool {
  last = mission.last_arrival(departure)
  step = sample_step(mission, departure)
  every steps_back in 0..=(last - departure) / step {
    is_no_dearer(chosen, fly(mission, departure, last - steps_back * step))
  }
}

// Tries every day of the range, so that a flyby is never praised for beating a poor direct flight.
pub fn cheapest(mission: Mission) -> Direct? {
  claim if result is some(flight) { flight.flies(mission) }
  claim every day in mission.earliest..=mission.latest { beats_samples(result, mission, day) }

  flights = parallel.filled_by(mission.latest - mission.earliest + 1, offset => {
    cheapest_leaving_on(mission, mission.earliest + offset)
  })

  var best: Direct? = none
  for flight in flights { best = cheaper(best, flight) }

  prove every day in mission.earliest..=mission.latest { beats_samples(best, mission, day) } by {
    prove beats_samples(flights[day - mission.earliest], mission, day)
    prove is_no_dearer(best, flights[day - mission.earliest])
  }

  best
}

fn fly(mission: Mission, departure: Day, arrival: Int) -> Direct? {
  claim if result is some(flight) {
    flight.flies(mission) and flight.leg.start == departure and flight.leg.end == arrival
  }

  // No leg that's within the limits is turned down.
  claim if Day.of(arrival) is some(end)
      and mission.earliest <= departure <= mission.latest
      and end - departure <= mission.max_days
      and legs.connect(mission.star, mission.home, departure, mission.destination, end)
        is not none {
    result is not none
  }

  day = try Day.of(arrival)
  if not mission.allows(departure, day) { return none }
  leg = try legs.connect(mission.star, mission.home, departure, mission.destination, day)
  Direct { leg, fuel: mission.launch_fuel(leg) + mission.arrival_fuel(leg) }
}

// Of two that cost the same, the shorter wins.
fn is_better(challenger: Direct?, holder: Direct?) -> Bool {
  a = challenger else return false
  b = holder else return true
  (a.fuel, a.leg.days()) < (b.fuel, b.leg.days())
}

fn cheaper(holder: Direct?, challenger: Direct?) -> Direct? {
  if is_better(challenger, holder) { challenger } else { holder }
}

// The days between the arrivals that are sampled.
fn sample_step(mission: Mission, departure: Day) -> Int {
  claim 1 <= result <= max(mission.max_days / 32, 1)

  last = mission.last_arrival(departure)
  hohmann = legs.hohmann_days(mission.star, mission.home, mission.destination)
  span = min(min(mission.destination.year_in_days(), hohmann), F64(last - departure))
  max((span / 32.0).to_int() else panic("the span is within the calendar"), 1)
}

// Samples the arrival dates, and follows each dip in the cost to its bottom.
fn cheapest_leaving_on(mission: Mission, departure: Day) -> Direct? {
  claim if result is some(flight) { flight.flies(mission) }
  claim beats_samples(result, mission, departure)

  last = mission.last_arrival(departure)
  step = sample_step(mission, departure)
  var best: Direct? = none, before: Direct? = none, here: Direct? = none

  // The samples end on the last day that's allowed, which is often the cheapest.
  count = (last - departure) / step + 1
  for steps_back in reverse -1..count {
    invariant if here is some(flight) {
      flight.flies(mission)
        and flight.leg.start == departure
        and flight.leg.end == last - steps_back * step
    }

    // A sample that's cheaper than the best so far is on the way down to a dip that's still ahead.
    invariant every done in steps_back..count {
      is_no_dearer(best, fly(mission, departure, last - done * step))
        or (is_better(here, before)
          and is_no_dearer(here, fly(mission, departure, last - done * step)))
    }

    invariant is_no_dearer(best, here) or is_better(here, before)

    after = fly(mission, departure, last - steps_back * step)
    if here is some(dip) and is_better(here, before) and is_better(here, after) {
      best = cheaper(best, comb(mission, descend(mission, dip, step)))
    }

    before = here
    here = after
  }

  // Where the star blocks every sample, a quicker and straighter flight may still get past it.
  if best is none and dash(mission, departure, step) is some(quick) {
    best = cheaper(best, comb(mission, descend(mission, quick, step)))
  }

  best
}

// A flight of less than `step` days. The very quickest may have to outrun light.
fn dash(mission: Mission, departure: Day, step: Int) -> Direct? {
  claim if result is some(flight) { flight.flies(mission) }

  var days = 1
  while days < step {
    if fly(mission, departure, departure + days) is some(flight) { return flight }
    days *= 2
  }

  none
}

// The bottom is less than `step` days from `dip`.
fn descend(mission: Mission, dip: Direct, step: Int) -> Direct {
  claim result.fuel <= dip.fuel
  claim if dip.flies(mission) { result.flies(mission) }

  var best = dip, distance = step
  while distance > 1 {
    distance = distance.ceil_div(2)
    for arrival in [best.leg.end - distance, best.leg.end + distance] {
      if fly(mission, best.leg.start, arrival) is some(flight) and is_better(flight, best) {
        best = flight
      }
    }
  }

  best
}

// Rounding two burns up adds under 2 m/s, which makes a dip's floor bumpy. So this tries each day
// on both sides, until the cost has risen by more than rounding could explain.
fn comb(mission: Mission, bottom: Direct) -> Direct {
  claim result.fuel <= bottom.fuel
  claim if bottom.flies(mission) { result.flies(mission) }

  var best = bottom
  for direction in [-1, 1] {
    var arrival: Int = bottom.leg.end + direction
    while fly(mission, bottom.leg.start, arrival) is some(flight) and flight.fuel < best.fuel + 2 {
      if is_better(flight, best) { best = flight }
      arrival += direction
    }
  }

  best
}
