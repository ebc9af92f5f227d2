// The findings in words. The picture repeats some of these sentences.
import ./direct { Direct }
import ./legs { Fuel }
import ./missions { Mission }
import ./solar { Day, Planet }
import ./trips { Encounter, Trip }
import ./words

pub fn lines(mission: Mission, trip: Trip?, flight: Direct?) -> List<Text> {
  claim result.has(direct_note(trip, flight))

  story = if trip is some(found) { trip_lines(mission, found) } else { [no_trip(mission)] }
  ruled_out = mission.impassable().map(impassable_note)
  story + ["", direct_note(trip, flight)] + ruled_out + [search_note(mission)]
}

pub fn title(mission: Mission, trip: Trip) -> Text {
  route = words.series(trip.route().map(via => via.name))
  "{mission.home.name} to {mission.destination.name} by way of {route}"
}

pub fn totals(trip: Trip) -> Text {
  "{words.days(trip.days())} and {words.fuel(trip.fuel())} of fuel"
}

// One of the moments at which the engine may burn.
pub data Event { date: Text, action: Text, fuel: Text }

pub fn events(mission: Mission, trip: Trip) -> List<Event> {
  verb = if mission.stops { "Stop at" } else { "Fly past" }
  swings = List.filled_by(trip.flybys.size, at => {
    Event(trip.legs[at].end, "Swing past {trip.route()[at].name}", trip.flybys[at].fuel)
  })

  launch = Event(trip.departure(), "Leave {mission.home.name}", trip.launch_fuel)
  arrival = Event(trip.arrival(), "{verb} {mission.destination.name}", trip.arrival_fuel)
  [launch] + swings + [arrival]
}

fn Event.new(day: Day, action: Str, fuel: Fuel) -> Event {
  Event { date: words.date(day), action, fuel: words.fuel(fuel) }
}

fn Event.line(self) -> Text { "  {@date}  {@action}, burning {@fuel}" }

fn coast_line(days: Int) -> Text { "              coast for {words.days(days)}" }

fn trip_lines(mission: Mission, trip: Trip) -> List<Text> {
  var story: List<Text> = ["{title(mission, trip)}: {totals(trip)}", ""]
  for at, event in events(mission, trip) {
    if at > 0 { story.push(coast_line(trip.legs[at - 1].days())) }
    story.push(event.line())
  }

  for encounter in trip.encounters() {
    story.extend(["", height_note(encounter), speed_note(mission, encounter)])
  }

  story
}

fn height_note(encounter: Encounter) -> Text {
  "The probe passes {words.height(encounter.flyby.height)} above {encounter.via.name}, "
    + "whose safe height is {words.height(encounter.via.safe_height)}."
}

// What gravity did to the speed, as in "gains 4.20 km/s". It's the difference of the two speeds as
// they're printed.
pub fn speed_change(encounter: Encounter) -> Text {
  change = encounter.speed_after().round_to(2) - encounter.speed_before().round_to(2)
  "{if change < 0.0 { "sheds" } else { "gains" }} {words.speed(change.abs())}"
}

fn speed_note(mission: Mission, encounter: Encounter) -> Text {
  "Gravity turns it by {words.angle(encounter.flyby.turn)}, and it {speed_change(encounter)}: "
    + "from {words.speed(encounter.speed_before())} to {words.speed(encounter.speed_after())}, "
    + "as seen from {mission.star.name}."
}

fn no_trip(mission: Mission) -> Text {
  if mission.routes.is_empty() {
    "There's no third planet to swing past."
  } else {
    "No trip with a flyby was found."
  }
}

pub fn is_direct_cheaper(trip: Trip, flight: Direct?) -> Bool {
  flight is some(found) and found.fuel < trip.fuel()
}

pub fn direct_note(trip: Trip?, flight: Direct?) -> Text {
  claim if trip is some(drawn) and flight is some(other) and other.fuel < drawn.fuel() {
    result.starts_with("A direct flight is cheaper by ")
  }

  // Nor is the writer told that a direct flight is cheaper when it isn't.
  claim if result.starts_with("A direct flight is cheaper") {
    trip is some(drawn) and flight is some(other) and other.fuel < drawn.fuel()
  }

  found = flight else return "No direct flight was found."
  details = "{words.fuel(found.fuel)}, leaving on {words.date(found.leg.start)} "
    + "and taking {words.days(found.leg.days())}"
  rival = trip else return "A direct flight burns {details}."
  if is_direct_cheaper(rival, found) {
    "A direct flight is cheaper by {words.fuel(rival.fuel() - found.fuel)}: it burns {details}."
  } else {
    saves = if rival.flybys.size == 1 { "flyby saves" } else { "flybys save" }
    "The {saves} {words.fuel(found.fuel - rival.fuel())}: the best direct flight burns {details}."
  }
}

fn impassable_note(planet: Planet) -> Text {
  "{planet.name} can't be swung past: "
    + "its safe height, {words.height(planet.safe_height)}, is above --max-height."
}

fn search_note(mission: Mission) -> Text {
  heights = if mission.max_height is some(km) {
    ", with no flyby higher than {words.height(F64(km))}"
  } else {
    ""
  }

  "Searched departures from {words.date(mission.earliest)} to {words.date(mission.latest)}, "
    + "and trips of up to {words.days(mission.max_days)}{heights}."
}
