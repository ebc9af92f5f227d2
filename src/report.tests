import ./samples { date, mission, request, sol }
import ./trips { Dates }

fn day(text: Str) -> Int { date(text).day_number() }

test "the note on the direct flight says which is cheaper, down to 1 m/s" {
  plan = mission(sol(), request("Earth", "Saturn", "1977-09-05", "1977-09-05"))
  dates = Dates {
    departure: day("1977-09-05"),
    encounter: day("1979-03-05"),
    arrival: day("1980-11-12"),
  }

  trip = trips.plan(plan, samples.sol_planet("Jupiter"), dates) else panic("Voyager 1 flew it")
  (difference, opening) = each(
    (-1, "A direct flight is cheaper by 0.001 km/s: it burns "),
    (0, "The flyby saves 0.000 km/s: "),
    (1, "The flyby saves 0.001 km/s: "),
  )
  flight = Direct { leg: trip.first, fuel: trip.fuel() + difference }
  expect direct_note(trip, flight).starts_with(opening)
}

test "a system with two planets has no flyby" {
  plan = Mission {
    ..mission(sol(), request("Earth", "Mars", "2000-01-01", "2000-01-02")),
    waypoints: [],
  }

  expect lines(plan, none, none) == [
    "There's no third planet to swing past.",
    "",
    "No direct flight was found.",
    "Searched departures from 2000-01-01 to 2000-01-02, and trips of up to 777 days.",
  ]
}
