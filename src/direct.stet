// The search for the cheapest flight with no flyby.
import parallel
import ./legs { Leg }
import ./missions { Mission }
import ./solar { Day }

// The fuel, in meters per second, is for both ends.
pub data Direct { leg: Leg, fuel: Int }

// Tries every day of the range, so that a flyby is never praised for beating a poor direct flight.
pub fn cheapest(mission: Mission) -> Direct? {
  flights = parallel.filled_by(mission.latest - mission.earliest + 1, offset => {
    cheapest_leaving_on(mission, mission.earliest + offset)
  })

  var best: Direct? = none
  for flight in flights { best = cheaper(best, flight) }
  best
}

fn fly(mission: Mission, departure: Day, arrival: Int) -> Direct? {
  day = try Day.of(arrival)
  if not mission.allows(departure, day) { return none }
  leg = try legs.connect(mission.star, mission.home, departure, mission.destination, day)
  Direct { leg, fuel: mission.launch_fuel(leg) + mission.arrival_fuel(leg) }
}

// Of two that cost the same, the shorter wins.
fn is_better(challenger: Direct?, holder: Direct?) -> Bool {
  a = challenger else return false
  b = holder else return true
  (a.fuel, a.leg.days()) < (b.fuel, b.leg.days())
}

fn cheaper(holder: Direct?, challenger: Direct?) -> Direct? {
  if is_better(challenger, holder) { challenger } else { holder }
}

// Samples the arrival dates, and follows each dip in the cost to its bottom.
fn cheapest_leaving_on(mission: Mission, departure: Day) -> Direct? {
  last = mission.last_arrival(departure)
  hohmann = legs.hohmann_days(mission.star, mission.home, mission.destination)
  span = min(min(mission.destination.year_in_days(), hohmann), F64(last - departure))
  step = max((span / 32.0).to_int() else panic("the span is within the calendar"), 1)

  var best: Direct? = none, before: Direct? = none, here: Direct? = none

  // The samples end on the last day that's allowed, which is often the cheapest.
  for steps_back in reverse -1..=(last - departure) / step {
    after = fly(mission, departure, last - steps_back * step)
    if here is some(dip) and is_better(here, before) and is_better(here, after) {
      best = cheaper(best, comb(mission, descend(mission, dip, step)))
    }

    before = here
    here = after
  }

  // Where the star blocks the first sample, a quicker and straighter flight may still get past it.
  first_sample = departure + 1 + (last - departure - 1) % step
  if fly(mission, departure, first_sample) is none
      and dash(mission, departure, step) is some(quick) {
    best = cheaper(best, comb(mission, descend(mission, quick, step)))
  }

  best
}

// A flight of less than `step` days. The very quickest may have to outrun light.
fn dash(mission: Mission, departure: Day, step: Int) -> Direct? {
  var days = 1
  while days < step {
    if fly(mission, departure, departure + days) is some(flight) { return flight }
    days *= 2
  }

  none
}

// The bottom is less than `step` days from `dip`.
fn descend(mission: Mission, dip: Direct, step: Int) -> Direct {
  var best = dip, distance = step
  while distance > 1 {
    distance = distance.ceil_div(2)
    for arrival in [best.leg.end - distance, best.leg.end + distance] {
      if fly(mission, best.leg.start, arrival) is some(flight) and is_better(flight, best) {
        best = flight
      }
    }
  }

  best
}

// Rounding two burns up adds under 2 m/s, which makes a dip's floor bumpy. So this tries each day
// on both sides, until the cost has risen by more than rounding could explain.
fn comb(mission: Mission, bottom: Direct) -> Direct {
  var best = bottom
  for direction in [-1, 1] {
    var arrival: Int = bottom.leg.end + direction
    while fly(mission, bottom.leg.start, arrival) is some(flight) and flight.fuel < best.fuel + 2 {
      if is_better(flight, best) { best = flight }
      arrival += direction
    }
  }

  best
}
