// The command's --max-height.
import server/scenarios { CommandResult, read_file, run_command }
import ./main {
  expect_no_trip, expect_refusal, expect_trip, run_in_ember, run_on_day, run_tool, to_cinder,
  to_rime, with_tool,
}

test "--max-height finds dates on which the pass is low enough by itself" with scenarios {
  set_time_limit(120s)
  options = "--via Goliath --max-days 3400 --max-height 400000"
  ran = run_on_day("Haven", "Rime", "2408-05-19", options)
  expect_trip(ran, """
    Haven to Rime by way of Goliath: 3,306 days and 5.396 km/s of fuel

      2408-05-19  Leave Haven, burning 5.186 km/s
                  coast for 576 days
      2409-12-16  Swing past Goliath, burning 0.001 km/s
                  coast for 2,730 days
      2417-06-07  Stop at Rime, burning 0.209 km/s

    The probe passes 396,852 km above Goliath, whose safe height is 200,000 km.
    Gravity turns it by 129.1°, and it gains 8.29 km/s: from 11.01 km/s to 19.30 km/s, as seen from Ember.

    The flyby saves 14.608 km/s: the best direct flight burns 20.004 km/s, leaving on 2408-05-19 and taking 1,334 days.
    Searched departures from 2408-05-19 to 2408-05-19, and trips of up to 3,400 days, with no flyby higher than 400,000 km.
    """)
}

test "--max-height brings a pass down, and charges for it" with scenarios {
  set_time_limit(120s)
  options = "--via Goliath --max-days 3000 --max-height 250000"
  ran = run_on_day("Haven", "Rime", "2408-05-16", options)
  expect_trip(ran, """
    Haven to Rime by way of Goliath: 3,000 days and 6.650 km/s of fuel

      2408-05-16  Leave Haven, burning 5.218 km/s
                  coast for 603 days
      2410-01-09  Swing past Goliath, burning 1.231 km/s
                  coast for 2,397 days
      2416-08-02  Stop at Rime, burning 0.201 km/s

    The probe passes 250,000 km above Goliath, whose safe height is 200,000 km.
    Gravity turns it by 136.6°, and it gains 8.41 km/s: from 11.05 km/s to 19.46 km/s, as seen from Ember.

    The flyby saves 13.947 km/s: the best direct flight burns 20.597 km/s, leaving on 2408-05-16 and taking 1,328 days.
    Searched departures from 2408-05-16 to 2408-05-16, and trips of up to 3,000 days, with no flyby higher than 250,000 km.
    """)

  for text in ["Lowest 250,000 km;", "out at 19.46 km/s", "by 136.6°", ": 1.231 km/s."] {
    expect ran.picture is some(drawing) and drawing.contains(text)
  }
}

test "--max-height brings down just the flybys that are too high" with scenarios {
  set_time_limit(120s)
  options = "--via Veil --via Haven --max-days 1100 --max-height 10000"
  ran = run_on_day("Haven", "Goliath", "2407-03-25", options)
  expect_trip(ran, """
    Haven to Goliath by way of Veil and Haven: 888 days and 6.430 km/s of fuel

      2407-03-25  Leave Haven, burning 4.143 km/s
                  coast for 86 days
      2407-06-19  Swing past Veil, burning 1.302 km/s
                  coast for 285 days
      2408-03-30  Swing past Haven, burning 0.443 km/s
                  coast for 517 days
      2409-08-29  Stop at Goliath, burning 0.542 km/s

    The probe passes 10,000 km above Veil, whose safe height is 400 km.
    Gravity turns it by 45.7°, and it gains 3.42 km/s: from 39.23 km/s to 42.65 km/s, as seen from Ember.

    The probe passes 300 km above Haven, whose safe height is 300 km.
    Gravity turns it by 43.3°, and it gains 6.63 km/s: from 28.75 km/s to 35.38 km/s, as seen from Ember.

    A direct flight is cheaper by 0.713 km/s: it burns 5.717 km/s, leaving on 2407-03-25 and taking 609 days.
    Searched departures from 2407-03-25 to 2407-03-25, and trips of up to 1,100 days, with no flyby higher than 10,000 km.
    """)
}

test "--max-height doesn't apply to flying past the destination" with scenarios {
  set_time_limit(120s)
  options = "--via Veil --via Haven --max-days 1100 --no-stop --max-height 20000"
  ran = run_on_day("Haven", "Goliath", "2407-03-25", options)
  expect_trip(ran, """
    Haven to Goliath by way of Veil and Haven: 873 days and 4.690 km/s of fuel

      2407-03-25  Leave Haven, burning 4.075 km/s
                  coast for 92 days
      2407-06-25  Swing past Veil, burning 0.154 km/s
                  coast for 280 days
      2408-03-31  Swing past Haven, burning 0.461 km/s
                  coast for 501 days
      2409-08-14  Fly past Goliath, burning 0.000 km/s

    The probe passes 20,000 km above Veil, whose safe height is 400 km.
    Gravity turns it by 45.2°, and it gains 2.11 km/s: from 39.45 km/s to 41.56 km/s, as seen from Ember.

    The probe passes 300 km above Haven, whose safe height is 300 km.
    Gravity turns it by 44.4°, and it gains 6.63 km/s: from 28.76 km/s to 35.39 km/s, as seen from Ember.

    The flybys save 0.538 km/s: the best direct flight burns 5.228 km/s, leaving on 2407-03-25 and taking 644 days.
    Searched departures from 2407-03-25 to 2407-03-25, and trips of up to 1,100 days, with no flyby higher than 20,000 km.
    """)
}

// All but the last lines of the report, in the next three tests.
const to_rime_by_way_of_veil = """
  Haven to Rime by way of Veil: 2,336 days and 9.443 km/s of fuel

    2409-05-22  Leave Haven, burning 4.244 km/s
                coast for 82 days
    2409-08-12  Swing past Veil, burning 4.208 km/s
                coast for 2,254 days
    2415-10-14  Stop at Rime, burning 0.991 km/s

  The probe passes 400 km above Veil, whose safe height is 400 km.
  Gravity turns it by 50.1°, and it gains 6.22 km/s: from 38.56 km/s to 44.78 km/s, as seen from Ember.

  The flyby saves 11.182 km/s: the best direct flight burns 20.625 km/s, leaving on 2409-05-22 and taking 1,322 days.
  """

test "--max-height may make another planet the cheapest" with scenarios {
  set_time_limit(120s)
  ran = run_on_day("Haven", "Rime", "2409-05-22", "--max-days 2500 --max-height 250000")
  expect_trip(ran, """
    {to_rime_by_way_of_veil}
    Searched departures from 2409-05-22 to 2409-05-22, and trips of up to 2,500 days, with no flyby higher than 250,000 km.
    """)
}

test "a planet whose safe height is just --max-height gets no line" with scenarios {
  set_time_limit(120s)
  ran = run_on_day("Haven", "Rime", "2409-05-22", "--max-days 2500 --max-height 200000")
  expect_trip(ran, """
    {to_rime_by_way_of_veil}
    Searched departures from 2409-05-22 to 2409-05-22, and trips of up to 2,500 days, with no flyby higher than 200,000 km.
    """)
}

test "a planet that --max-height rules out is named, though there's a trip" with scenarios {
  set_time_limit(120s)
  ran = run_on_day("Haven", "Rime", "2409-05-22", "--max-days 2500 --max-height 2000")
  expect_trip(ran, """
    {to_rime_by_way_of_veil}
    Goliath can't be swung past: its safe height, 200,000 km, is above --max-height.
    Searched departures from 2409-05-22 to 2409-05-22, and trips of up to 2,500 days, with no flyby higher than 2,000 km.
    """)
}

test "a --via that --max-height rules out is explained" with scenarios {
  set_time_limit(120s)
  options = "--via Goliath --max-days 3000 --max-height 199999"
  ran = run_on_day("Haven", "Rime", "2408-05-16", options)
  expect_no_trip(ran, """
    No trip with a flyby was found.

    A direct flight burns 20.597 km/s, leaving on 2408-05-16 and taking 1,328 days.
    Goliath can't be swung past: its safe height, 200,000 km, is above --max-height.
    Searched departures from 2408-05-16 to 2408-05-16, and trips of up to 3,000 days, with no flyby higher than 199,999 km.
    """)
}

test "the destination gets a line if --flybys would swing past it" with scenarios {
  set_time_limit(120s)
  ran = run_on_day("Haven", "Goliath", "2407-03-25", "--flybys 2 --max-days 1100 --max-height 2000")
  expect_trip(ran, """
    Haven to Goliath by way of Veil and Haven: 910 days and 8.309 km/s of fuel

      2407-03-25  Leave Haven, burning 4.368 km/s
                  coast for 77 days
      2407-06-10  Swing past Veil, burning 2.951 km/s
                  coast for 291 days
      2408-03-27  Swing past Haven, burning 0.463 km/s
                  coast for 542 days
      2409-09-20  Stop at Goliath, burning 0.527 km/s

    The probe passes 2,000 km above Veil, whose safe height is 400 km.
    Gravity turns it by 44.9°, and it gains 5.66 km/s: from 38.68 km/s to 44.34 km/s, as seen from Ember.

    The probe passes 300 km above Haven, whose safe height is 300 km.
    Gravity turns it by 40.3°, and it gains 6.58 km/s: from 28.71 km/s to 35.29 km/s, as seen from Ember.

    A direct flight is cheaper by 2.592 km/s: it burns 5.717 km/s, leaving on 2407-03-25 and taking 609 days.
    Goliath can't be swung past: its safe height, 200,000 km, is above --max-height.
    Rime can't be swung past: its safe height, 3,000 km, is above --max-height.
    Searched departures from 2407-03-25 to 2407-03-25, and trips of up to 1,100 days, with no flyby higher than 2,000 km.
    """)
}

test "planets that are ruled out come once each, in the file's order" with scenarios {
  set_time_limit(120s)
  options = "--via Rime --via Veil --via Rime --max-days 500 --max-height 399"
  ran = run_on_day("Haven", "Cinder", "2407-03-05", options)
  expect_no_trip(ran, """
    No trip with a flyby was found.

    A direct flight burns 12.227 km/s, leaving on 2407-03-05 and taking 116 days.
    Veil can't be swung past: its safe height, 400 km, is above --max-height.
    Rime can't be swung past: its safe height, 3,000 km, is above --max-height.
    Searched departures from 2407-03-05 to 2407-03-05, and trips of up to 500 days, with no flyby higher than 399 km.
    """)
}

table EmberPlanet | title: Str | safe_height: Str {
  cinder          | "Cinder"   | "100"
  veil            | "Veil"     | "400"
  haven           | "Haven"    | "300"
  goliath         | "Goliath"  | "200,000"
  rime            | "Rime"     | "3,000"
}

// The report's lines for these planets.
fn ruled_out(planets: [EmberPlanet]) -> Text {
  lines = planets.map(planet => {
    "{planet.title} can't be swung past: "
      + "its safe height, {planet.safe_height} km, is above --max-height.\n"
  })

  lines.join("")
}

test "a --max-height below the safe height leaves only the direct flight" with scenarios {
  (route, planets): (Text, List<EmberPlanet>) = each(
    ("", [:veil, :goliath, :rime]),
    ("--via Veil", [:veil]),
    ("--via Veil --via Haven", [:veil, :haven]),
    ("--flybys 3", [:cinder, :veil, :haven, :goliath, :rime]),
  )
  expect_no_trip(run_in_ember("{to_cinder} --max-days 303 --max-height 1 {route}"), """
    No trip with a flyby was found.

    A direct flight burns 11.772 km/s, leaving on 2406-02-04 and taking 101 days.
    {ruled_out(planets)}Searched departures from 2406-02-01 to 2406-02-28, and trips of up to 303 days, with no flyby higher than 1 km.
    """)
}

// The lower limit rules out Goliath and Rime, which stay on the map.
test "a --max-height that the trip already keeps changes only the report's last lines"
    with scenarios {
  (km, notes) = each((400, ruled_out([:goliath, :rime])), (1_000_000_000, ""))
  with_tool(() => {
    usual = run_command("ember.json {to_cinder} -o trip.svg").stdout
    noted = usual.replace("Searched", "{notes}Searched").trim_suffix(".\n")
    expect run_command("ember.json {to_cinder} -o low.svg --max-height {km}")
      == CommandResult { stdout: "{noted}, with no flyby higher than {km.with_commas()} km.\n" }
    expect read_file("low.svg") == read_file("trip.svg")
  })
}

test "a --max-height that isn't a whole number in range is refused, with nothing saved"
    with scenarios {
  (km, message) = each(
    (each("400000.5", "400,000", "400_000", "4e5", "0x10", "400km"), "has to be an integer"),
    (each("0", "-1", "1000000001"), "must be 1 to 1000000000"),
  )
  ran = run_in_ember("{to_rime} --max-height {km}")
  expect_refusal(ran, "--max-height {message} (see --help)")
}

test "--help tells of --max-height" with scenarios {
  expect run_tool("--help").result.stdout.contains("\n  --max-height KM ")
}
