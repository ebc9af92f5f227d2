import random
import ./any_trips { AnyTrip }
import ./samples { date, request, sol }

fn day(text: Str) -> Day { date(text).day_number() }

test "the note on the direct flight says which is cheaper, down to 1 m/s" {
  mission = samples.mission(sol(), request("Earth", "Saturn", "1977-09-05", "1977-09-05"))
  dates = ["1977-09-05", "1979-03-05", "1980-11-12"].map(text => day(text))
  trip = trips.plan(mission, [samples.sol_planet("Jupiter")], dates) else panic("Voyager 1 flew it")
  (difference, opening) = each(
    (-1, "A direct flight is cheaper by 0.001 km/s: it burns "),
    (0, "The flyby saves 0.000 km/s: "),
    (1, "The flyby saves 0.001 km/s: "),
  )
  flight = Direct { leg: trip.legs[0], fuel: trip.fuel() + difference }
  expect direct_note(trip, flight).starts_with(opening)
}

test "a system with two planets has no flyby" {
  mission = Mission {
    ..samples.mission(sol(), request("Earth", "Mars", "2000-01-01", "2000-01-02")),
    routes: [],
  }

  expect lines(mission, none, none) == [
    "There's no third planet to swing past.",
    "",
    "No direct flight was found.",
    "Searched departures from 2000-01-01 to 2000-01-02, and trips of up to 777 days.",
  ]
}

test "a route between just two planets doesn't need a third" {
  asked = request("Earth", "Mars", "2000-01-01", "2000-01-02")
  mission = samples.mission(sol(), missions.Request { ..asked, via: ["Mars", "Earth"] })
  expect lines(mission, none, none)[0] == "No trip with a flyby was found."
}

// The number that follows `opening`, in units of its last digit.
fn figure(line: Str, opening: Str) -> Int {
  rest = line.cut_text(opening).1 else panic("{line} doesn't say {opening}")
  rest.cut(' ').0.replace(",", "").replace(".", "").to_int() else panic("{rest} isn't a number")
}

test "as they're printed, the days and the burns add up, and the pass is safe" (sketch: AnyTrip) {
  (mission, trip) = sketch.plan() else return
  printed = lines(mission, trip, none)
  total = printed[0]
  itinerary = List.filled_by(trip.planets.size, at => copy printed[2 + 2 * at])
  days = itinerary.map(line => day(line.trim().cut(' ').0))
  expect days == trip.legs.map(leg => leg.start) + [trip.arrival()]
  for at, planet in trip.planets { expect itinerary[at].contains(" {planet.name}, ") }
  for at in 0..trip.legs.size {
    expect figure(printed[3 + 2 * at], "for ") == days[at + 1] - days[at]
  }

  expect figure(total, ": ") == days[trip.legs.size] - days[0]

  burns = itinerary.map(line => figure(line, "burning "))
  expect burns == [trip.launch_fuel] + trip.flybys.map(flyby => flyby.fuel) + [trip.arrival_fuel]
  expect figure(total, " days and ") == burns.sum()

  for at, via in trip.route() {
    pass = printed[2 + 2 * trip.planets.size + 3 * at]
    expect pass.contains(" above {via.name}, ")
    expect figure(pass, "passes ") >= figure(pass, "safe height is ")
    expect F64(figure(pass, "passes ")).is_near(trip.flybys[at].height, 1.0)
    expect F64(figure(pass, "safe height is ")).is_near(via.safe_height, 1.0)
  }
}

test "several flybys are listed in the title, and share the credit" {
  (mission, trip) = samples.voyage([
    ("Haven", "2407-03-25"),
    ("Veil", "2407-06-24"),
    ("Haven", "2408-04-03"),
    ("Goliath", "2409-10-19"),
  ])
  expect title(mission, trip) == "Haven to Goliath by way of Veil and Haven"
  expect direct_note(trip, Direct { leg: trip.legs[0], fuel: 5717 })
    .starts_with("The flybys save 0.752 km/s: ")
}

// A route's planets go by how far along the system's file each is from the one before.
type Hop = Int where 1 <= it <= 4
type Hops = List<Hop> where 1 <= it.size <= missions.most_vias
type Routes = by_default | up_to(missions.FlybyCount) | named(Hops)

test "just the planets that a route can't swing past get a line, before the last" (
  seed: u32,
  routes: Routes,
) {
  var system = samples.ember(), rng = random.new(seed)
  rng.shuffle(edit system.planets)
  names = system.planets.map(planet => copy planet.name)
  var at = rng.below(5)
  var asked = request(names[at], names[(at + 1 + rng.below(4)) % 5], "2400-01-01", "2400-01-01")
  match routes {
    :by_default => {}
    :up_to(count) => asked.flybys = count
    :named(hops) => for hop in hops {
      at = (at + hop) % 5
      asked.via.push(names[at])
    }
  }

  if names[at] == asked.to { return }
  swung_past = match routes {
    :by_default | :up_to(1) => names.filter(name => name != asked.from and name != asked.to)
    :up_to(_) => copy names
    :named(_) => copy asked.via
  }

  km = each(100, 300, 400, 3000, 200_000) - each(0, 1)
  asked.max_height = km
  expected = system.planets
    .filter(planet => swung_past.has(planet.name) and planet.safe_height > F64(km))
    .map(planet => {
      height = "{planet.safe_height}".with_commas()
      "{planet.name} can't be swung past: its safe height, {height} km, is above --max-height."
    })

  printed = lines(samples.mission(system, asked), none, none)
  expect printed[3..printed.size - 1] == expected
}
