import ./samples { request }
import ./search

test "on long trips, refining a coarse grid finds what a grid of every day does" {
  set_time_limit(120s)
  (from, via, to) = each(("Haven", "Goliath", "Rime"), ("Goliath", "Veil", "Cinder"))
  asked = request(from, to, "2403-02-01", "2403-03-15")
  mission =
    samples.mission(samples.ember(), missions.Request { ..asked, via: [via], max_days: 1200 })

  last = mission.latest + mission.max_days
  departures = grids.days_between(mission.earliest, mission.latest, _ => 1)
  costs = grids.days_between(mission.earliest, last, _ => 1).filter_map(encounter => {
    arrivals = grids.days_between(encounter, last, _ => 1)
    best_on(mission, mission.waypoints()[0], departures, encounter, arrivals)?.fuel
  })

  expect search.cheapest(mission)?.fuel() == costs.min()
}
