// The cheapest trip along any of a mission's routes. one_flyby.stet and chains.stet search for each
// route's dates, and this picks among what they find.
import ./chains
import ./efforts { Effort }
import ./missions { Mission, Route }
import ./one_flyby
import ./solar { Planet }
import ./trips { Trip }

pub fn cheapest(mission: Mission) -> Trip? {
  claim if result is some(trip) { trip.keeps_to(mission) and trip.flies(mission) }

  // So the safe height that a trip keeps is the one that the writer gave.
  claim if result is some(trip) {
    any route in mission.routes { trip.follows(route) }
  }

  claim result?.fuel() == fuel_found(mission)

  terms = terms_of(mission)
  var best: Trip? = none, allowance = chains.close_look_allowance
  for at, route in mission.routes {
    invariant (best?.fuel(), allowance) == after_trying(terms, mission.routes[..at])

    found = cheapest_along(terms, route, best?.fuel(), edit allowance)
    best = better(best, found)
  }

  best
}

// All that the search along one route may know of the mission. With the routes blanked, it can't
// depend on which others are to be tried, and `more_routes_never_hurt` rests on that.
fn terms_of(mission: Mission) -> Mission { Mission { ..mission, routes: [] } }

// What the trip that `cheapest` finds costs.
pub spec fn fuel_found(mission: Mission) -> Int? {
  after_trying(terms_of(mission), mission.routes).0
}

// The least that any route's trip costs, and what's left of the allowance. Each route is searched
// with the best so far as its rival, and with what the routes before it have left.
spec fn after_trying(terms: Mission, routes: [Route]) -> (Int?, Int) {
  // In a spec function an Int can be of any size. These say that both results fit the Int of
  // ordinary code, since the search along the next route is given them.
  claim if result.0 is some(fuel) { Int.min_value() <= fuel <= Int.max_value() }
  claim Int.min_value() <= result.1 <= Int.max_value()

  last = routes.last() else return (none, chains.close_look_allowance)
  (before, allowance) = after_trying(terms, routes[..routes.size - 1])
  (trip, left) = outcome_along(terms, last, before, allowance)
  found = trip?.fuel()
  (if is_no_dearer(found, before) { found } else { before }, left)
}

// What `cheapest_along` finds, and leaves of the allowance. Only `after_trying` needs this, since
// the prover can't follow a spec function into a call that edits.
fn outcome_along(
  terms: Mission,
  route: [Planet],
  rival_fuel: Int?,
  allowance: Effort,
) -> (Trip?, Effort) {
  var left = allowance
  trip = cheapest_along(terms, route, rival_fuel, edit left)
  (trip, left)
}

// Having no trip is dearer than having any.
spec fn is_no_dearer(fuel: Int?, other: Int?) -> Bool {
  if other is some(had) { fuel is some(has) and has <= had }
}

pub proof fn more_routes_never_hurt(fewer: Mission, more: Mission) {
  require more.adds_routes_to(fewer)
  claim is_no_dearer(fuel_found(more), fuel_found(fewer))

  going_on(terms_of(more), more.routes, fewer.routes.size)
}

proof fn going_on(terms: Mission, routes: [Route], tried: Int) {
  require 0 <= tried <= routes.size
  claim is_no_dearer(after_trying(terms, routes).0, after_trying(terms, routes[..tried]).0)

  if tried < routes.size { going_on(terms, routes[..routes.size - 1], tried) }
}

// Of two that cost the same, the shorter wins, and then the one with fewer flybys.
fn better(take holder: Trip?, take challenger: Trip?) -> Trip? {
  if holder is some(a) and challenger is some(b) {
    is_beaten = (b.fuel(), b.days(), b.flybys.size) < (a.fuel(), a.days(), a.flybys.size)
    if is_beaten { return challenger }
  }

  holder else challenger
}

// It may pass over trips that cost more than `rival_fuel`.
fn cheapest_along(
  mission: Mission,
  route: [Planet],
  rival_fuel: Int?,
  edit allowance: Effort,
) -> Trip? {
  claim if result is some(trip) {
    trip.keeps_to(mission) and trip.flies(mission) and trip.follows(route)
  }

  if not mission.max_height_allows(route) { return none }
  best = try match route {
    [via] => one_flyby.cheapest(mission, via)
    else => chains.cheapest(mission, route, rival_fuel, edit allowance)
  }

  trips.plan(mission, route, best.dates) else panic("the search only keeps dates that can be flown")
}
