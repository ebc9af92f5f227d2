// The dates of a trip with what it costs, which is what the searches along a route compare.
import ./solar { Day }

// The dates are those of the departure, each flyby and the arrival.
pub data Schedule { dates: List<Day>, fuel: Int }

// A trip's fuel, days and departure. The lowest wins.
pub type Rank = (Int, Int, Int)

// Of two that cost the same, the shorter wins, and then the earlier.
pub fn rank_of(fuel: Int, departure: Day, arrival: Day) -> Rank {
  (fuel, arrival - departure, departure)
}

pub fn Schedule.rank(self) -> Rank { rank_of(@fuel, @dates[0], @dates[@dates.size - 1]) }

pub fn Schedule.beats(self, holder: Schedule?) -> Bool {
  leader = holder else return true
  @rank() < leader.rank()
}

// Of those that tie, the first wins.
pub fn best_of(found: [Schedule?]) -> Schedule? {
  try found.filter_map(schedule => schedule).min_by(schedule => schedule.rank())
}
