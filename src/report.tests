import ./invented { AnyTrip }
import ./samples { date, mission, request, sol }
import ./trips { Dates }

fn day(text: Str) -> Int { date(text).day_number() }

test "the note on the direct flight says which is cheaper, down to 1 m/s" {
  plan = mission(sol(), request("Earth", "Saturn", "1977-09-05", "1977-09-05"))
  dates = Dates {
    departure: day("1977-09-05"),
    encounter: day("1979-03-05"),
    arrival: day("1980-11-12"),
  }

  trip = trips.plan(plan, samples.sol_planet("Jupiter"), dates) else panic("Voyager 1 flew it")
  (difference, opening) = each(
    (-1, "A direct flight is cheaper by 0.001 km/s: it burns "),
    (0, "The flyby saves 0.000 km/s: "),
    (1, "The flyby saves 0.001 km/s: "),
  )
  flight = Direct { leg: trip.first, fuel: trip.fuel() + difference }
  expect direct_note(trip, flight).starts_with(opening)
}

test "a system with two planets has no flyby" {
  plan = Mission {
    ..mission(sol(), request("Earth", "Mars", "2000-01-01", "2000-01-02")),
    waypoints: [],
  }

  expect lines(plan, none, none) == [
    "There's no third planet to swing past.",
    "",
    "No direct flight was found.",
    "Searched departures from 2000-01-01 to 2000-01-02, and trips of up to 777 days.",
  ]
}

// The number that follows `opening`, in units of its last digit.
fn figure(line: Str, opening: Str) -> Int {
  rest = line.cut_text(opening).1 else panic("{line} doesn't say {opening}")
  rest.cut(' ').0.replace(",", "").replace(".", "").to_int() else panic("{rest} isn't a number")
}

test "as they're printed, the days and the burns add up, and the pass is safe" (sketch: AnyTrip) {
  (plan, trip) = sketch.plan() else return
  [total, _, launch, first, swing, second, arrival, _, pass, ..] =
    lines(plan, trip, none) else panic("the report is too short")
  days = [launch, swing, arrival].map(line => day(line.trim().cut(' ').0))
  expect days == [trip.first.start, trip.first.end, trip.second.end]
  expect figure(first, "for ") == days[1] - days[0] and figure(second, "for ") == days[2] - days[1]
  expect figure(total, ": ") == days[2] - days[0]

  burns = [launch, swing, arrival].map(line => figure(line, "burning "))
  expect burns == [trip.launch_fuel, trip.flyby.fuel, trip.arrival_fuel]
  expect figure(total, " and ") == burns.sum()

  expect figure(pass, "passes ") >= figure(pass, "safe height is ")
  expect F64(figure(pass, "passes ")).is_near(trip.flyby.height, 1.0)
  expect F64(figure(pass, "safe height is ")).is_near(trip.via.safe_height, 1.0)
}
