import ./samples { ember, request }

fn to_goliath(system: System, flybys: FlybyCount?) -> Mission {
  samples.mission(system, Request {
    ..request("Haven", "Goliath", "2400-01-01", "2400-01-01"),
    flybys,
  })
}

fn names(mission: Mission) -> List<Text> {
  mission.routes.map(route => route.map(via => via.name).join(" "))
}

test "--flybys tries every route that has no planet twice running" {
  singles: List<Text> = ["Cinder", "Veil", "Rime"]
  expect names(to_goliath(ember(), each(none, 1))) == singles
  expect names(to_goliath(ember(), 2))
    == singles + [
      "Cinder Veil", "Cinder Haven", "Cinder Rime",
      "Veil Cinder", "Veil Haven", "Veil Rime",
      "Goliath Cinder", "Goliath Veil", "Goliath Haven", "Goliath Rime",
      "Rime Cinder", "Rime Veil", "Rime Haven",
    ]

  all = names(to_goliath(ember(), 3))
  expect Set.of(all).size == all.size == 3 + 13 + 51
  expect all.has("Veil Haven Veil") and not all.has("Veil Veil Haven")
}

test "with just two planets, there's a route of two flybys" {
  var pair = ember()
  pair.planets.retain(planet => planet.name is "Haven" | "Goliath")
  expect names(to_goliath(pair, 1)).is_empty()
  expect names(to_goliath(pair, each(2, 3))) == ["Goliath Haven"]
}

test "allowing more flybys only adds routes at the end, and leaves the limit on days" {
  (fewer, more) = (to_goliath(ember(), each(none, 1, 2)), to_goliath(ember(), each(2, 3)))
  expect Mission { ..more, routes: more.routes[..fewer.routes.size] } == fewer
}
