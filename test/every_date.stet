// Compares the search for a direct flight with all 20 million pairs of dates in the README's
// example, by every path. It does so for each day of departure too, since any of them could be a
// writer's only one.
import parallel
import time
import ../src/direct
import ../src/lambert
import ../src/legs
import ../src/missions { Mission, Request }
import ../src/solar { Day }

const ember_json: [u8] = embed "../examples/ember.json"

// No orbit that reaches Rime has a shorter lap, in days, so the limit has room for only one.
const quickest_lap = 3000

// The least fuel of any flight that leaves on `start`, and the fewest days at that cost.
fn best_of_all(mission: Mission, start: Day) -> (Int, Int)? {
  paths = lambert.paths_with(0) + lambert.paths_with(1)
  var costs = List<(Int, Int)>()
  for days in 1..=mission.max_days {
    for path in paths {
      if path.laps * quickest_lap > days { continue }
      leg = legs.connect(mission.star, mission.home, start, mission.destination, start + days, path)
        else continue
      launch = legs.launch_fuel(mission.home, leg.leaving)
      costs.push((launch + legs.capture_fuel(mission.destination, leg.arriving), days))
    }
  }

  costs.min()
}

fn best_found(mission: Mission) -> (Int, Int)? {
  direct.cheapest(mission).map(flight => (flight.fuel, flight.leg.days()))
}

fn date(text: Str) -> time.Date { time.Date.parse(text) else panic("{text} isn't a date") }

fn main() {
  mission = Mission(solar.parse(ember_json), Request {
    from: "Haven",
    to: "Rime",
    earliest: date("2400-01-01"),
    latest: date("2409-12-31"),
  })

  if mission.max_days != 5652 { panic("this should be the README's example") }

  daily = parallel.filled_by(mission.latest - mission.earliest + 1, offset => {
    best_of_all(mission, mission.earliest + offset) else panic("each day has a flight")
  })

  var one_day = copy mission
  for offset, best in daily {
    day = mission.earliest + offset
    one_day.earliest = day
    one_day.latest = day
    if best_found(one_day) != best {
      panic("the search misses {best}, leaving on {time.Date.from_day_number(day)}")
    }
  }

  if best_found(mission) != daily.min() { panic("the search misses the best day") }
}
