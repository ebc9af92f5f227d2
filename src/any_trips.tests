// Trips for tests to generate. Their dates aren't searched for, so most are far stranger than a
// cheap one. `sketch.plan()` makes the trip and its mission, or none if it can't be flown.
//
// Most tests want AnyTrip. It adds flybys to a trip of one, which the first two types make.
import random
import ./any_missions {
  EmberMission, Headroom, InventedMission, Orbits, Percent, invented_system, spread,
}
import ./missions { Mission, Request }
import ./samples
import ./solar { Day }
import ./trips { Trip }

type LegDays = Int where 1 <= it <= 5000

// A trip with one flyby, in Ember's system.
pub data OneFlybyInEmber {
  sketch: EmberMission,
  via: Int where 0 <= it <= 2,
  first: LegDays,
  second: LegDays,
}

pub fn OneFlybyInEmber.plan(self) -> (Mission, Trip)? {
  with_one_flyby(@sketch.mission(), @via, @first, @second)
}

// `via` is the planet's place among the mission's waypoints. The limit on days is made to fit.
fn with_one_flyby(usual: Mission, via: Int, first_days: Int, second_days: Int) -> (Mission, Trip)? {
  mission = Mission { ..usual, max_days: first_days + second_days }
  departure = mission.earliest
  dates: List<Day> = [departure, departure + first_days, departure + mission.max_days]
  (mission, try trips.plan(mission, [mission.waypoints()[via]], dates))
}

// A trip with one flyby, in any system. In an invented one, a leg's length is a share of half the
// usual limit.
pub type OneFlybyTrip =
  | in_ember(OneFlybyInEmber)
  | elsewhere(sketch: InventedMission, first: Percent, second: Percent)

pub fn OneFlybyTrip.plan(self) -> (Mission, Trip)? {
  match self {
    :in_ember(sketch) => sketch.plan()
    :elsewhere(sketch, first, second) => {
      usual = sketch.mission()
      first_days = (usual.max_days * first).ceil_div(200)
      second_days = (usual.max_days * second).ceil_div(200)
      with_one_flyby(usual, 0, first_days, second_days)
    }
  }
}

// One more flyby: which of the planets that may come next, and the length of the leg after it.
pub data Detour { choice: u8, length: Percent }
pub type Detours = List<Detour> where it.size <= 3

// A trip with one to four flybys.
pub data AnyTrip { start: OneFlybyTrip, detours: Detours }

pub fn AnyTrip.plan(self) -> (Mission, Trip)? {
  (usual, trip) = try @start.plan()
  var route = copy trip.route(), dates = trip.dates()
  for at, detour in @detours {
    var choices = usual.waypoints() + [usual.home]
    if at < @detours.size - 1 { choices.push(usual.destination) }
    choices.retain(planet => planet.name != route[at].name)
    route.push(choices[Int(detour.choice) % choices.size])
    dates.push(dates[at + 2] + (trip.days() * detour.length).ceil_div(200))
  }

  mission = Mission { ..usual, max_days: dates[dates.size - 1] - dates[0] }
  (mission, try trips.plan(mission, route, dates))
}

// Any one flyby of a trip, which may be under a limit on height.
pub data AnyFlyby { trip: AnyTrip, choice: u8, headroom: Headroom? }

// Also returns the flyby's place among the trip's.
pub fn AnyFlyby.plan(self) -> (Mission, Trip, Int)? {
  (usual, drawn) = try @trip.plan()
  mission = Mission { ..usual, max_height: @headroom?.above(drawn.route()) }
  trip = trips.plan(mission, drawn.route(), drawn.dates()) else panic("the limit is a safe one")
  (mission, trip, Int(@choice) % trip.flybys.size)
}

// A trip among eight planets that all but line up as it starts, or as it ends.
pub data HuddledTrip { orbits: Orbits, seed: u32, flybys: Int where 1 <= it <= 4, is_at_end: Bool }

pub fn HuddledTrip.plan(self) -> (Mission, Trip)? {
  var rng = random.new(@seed)
  var names: List<Text> = [
    "Io", "Ill", "Mars", "Goliath", "WWWWWW", "Mummery", "OOMMOO", "Llanfairpwllgwyngyllgogery",
  ]
  rng.shuffle(edit names)
  var sky = invented_system(edit rng, @orbits, names)
  asked = samples.request(names[0], names[1], "2400-01-01", "2400-01-01")
  longest_leg = samples.mission(sky, asked).max_days / 3
  var dates: List<Day> = [asked.earliest.day_number()]
  for at in 0..=@flybys { dates.push(dates[at] + 1 + rng.below(longest_leg)) }

  (departure, arrival) = (dates[0], dates[@flybys + 1])
  (direction, scatter) = (6.3 * rng.float(), spread(edit rng, 0.01, 1.0))
  for edit planet in sky.planets {
    planet.epoch = if @is_at_end { arrival } else { departure }
    planet.angle_at_epoch = direction + scatter * rng.float()
  }

  mission = samples.mission(sky, Request { ..asked, max_days: arrival - departure })
  (mission, try trips.plan(mission, sky.planets[2..2 + @flybys], dates))
}
