// The findings in words. The picture repeats some of these sentences.
import ./direct { Direct }
import ./missions { Mission }
import ./trips { Trip }
import ./words

pub fn lines(mission: Mission, trip: Trip?, flight: Direct?) -> List<Text> {
  claim result.has(direct_note(trip, flight))

  story = if trip is some(found) { trip_lines(mission, found) } else { [no_trip(mission)] }
  story + ["", direct_note(trip, flight), search_note(mission)]
}

pub fn title(mission: Mission, trip: Trip) -> Text {
  "{mission.home.name} to {mission.destination.name} by way of {trip.via.name}"
}

pub fn totals(trip: Trip) -> Text {
  "{words.days(trip.days())} and {words.fuel(trip.fuel())} of fuel"
}

// One of the three moments at which the engine may burn.
pub data Event { date: Text, action: Text, fuel: Text }

pub fn events(mission: Mission, trip: Trip) -> [Event; 3] {
  verb = if mission.stops { "Stop at" } else { "Fly past" }
  [
    Event {
      date: words.date(trip.first.start),
      action: "Leave {mission.home.name}",
      fuel: words.fuel(trip.launch_fuel),
    },
    Event {
      date: words.date(trip.first.end),
      action: "Swing past {trip.via.name}",
      fuel: words.fuel(trip.flyby.fuel),
    },
    Event {
      date: words.date(trip.second.end),
      action: "{verb} {mission.destination.name}",
      fuel: words.fuel(trip.arrival_fuel),
    },
  ]
}

fn Event.line(self) -> Text { "  {@date}  {@action}, burning {@fuel}" }

fn coast_line(days: Int) -> Text { "              coast for {words.days(days)}" }

fn trip_lines(mission: Mission, trip: Trip) -> List<Text> {
  [launch, swing, arrival] = events(mission, trip)
  [
    "{title(mission, trip)}: {totals(trip)}",
    "",
    launch.line(),
    coast_line(trip.first.days()),
    swing.line(),
    coast_line(trip.second.days()),
    arrival.line(),
    "",
    height_note(trip),
    speed_note(mission, trip),
  ]
}

fn height_note(trip: Trip) -> Text {
  "The probe passes {words.height(trip.flyby.height)} above {trip.via.name}, "
    + "whose safe height is {words.height(trip.via.safe_height)}."
}

// What gravity did to the speed, as in "gains 4.20 km/s". It's the difference of the two speeds as
// they're printed.
pub fn speed_change(trip: Trip) -> Text {
  change = trip.speed_after().round_to(2) - trip.speed_before().round_to(2)
  "{if change < 0.0 { "sheds" } else { "gains" }} {words.speed(change.abs())}"
}

fn speed_note(mission: Mission, trip: Trip) -> Text {
  "Gravity turns it by {words.angle(trip.flyby.turn)}, and it {speed_change(trip)}: "
    + "from {words.speed(trip.speed_before())} to {words.speed(trip.speed_after())}, "
    + "as seen from {mission.star.name}."
}

fn no_trip(mission: Mission) -> Text {
  if mission.waypoints.is_empty() {
    "There's no third planet to swing past."
  } else {
    "No trip with a flyby was found."
  }
}

pub fn is_direct_cheaper(trip: Trip, flight: Direct?) -> Bool {
  flight is some(found) and found.fuel < trip.fuel()
}

pub fn direct_note(trip: Trip?, flight: Direct?) -> Text {
  claim if trip is some(drawn) and flight is some(other) and other.fuel < drawn.fuel() {
    result.starts_with("A direct flight is cheaper by ")
  }

  // Nor is the writer told that a direct flight is cheaper when it isn't.
  claim if result.starts_with("A direct flight is cheaper") {
    trip is some(drawn) and flight is some(other) and other.fuel < drawn.fuel()
  }

  found = flight else return "No direct flight was found."
  details = "{words.fuel(found.fuel)}, leaving on {words.date(found.leg.start)} "
    + "and taking {words.days(found.leg.days())}"
  rival = trip else return "A direct flight burns {details}."
  if is_direct_cheaper(rival, found) {
    "A direct flight is cheaper by {words.fuel(rival.fuel() - found.fuel)}: it burns {details}."
  } else {
    "The flyby saves {words.fuel(found.fuel - rival.fuel())}: the best direct flight burns {details}."
  }
}

fn search_note(mission: Mission) -> Text {
  "Searched departures from {words.date(mission.earliest)} to {words.date(mission.latest)}, "
    + "and trips of up to {words.days(mission.max_days)}."
}
