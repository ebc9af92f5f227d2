// The command's --via and --flybys.
import server/scenarios
import ./main {
  expect_no_trip, expect_picture, expect_refusal, expect_trip, run_in_ember, run_on_day, run_tool,
  to_cinder, to_rime,
}

test "--via is obeyed, even where another planet is cheaper" with scenarios {
  ran = run_in_ember("{to_cinder} --via goliath --max-days 303")
  expect ran.result.stdout.starts_with("Haven to Cinder by way of Goliath: ")
}

test "--via names a route, which may swing past home" with scenarios {
  set_time_limit(120s)
  ran = run_on_day("Haven", "Goliath", "2407-03-25", "--via Veil --via Haven --max-days 1100")
  expect_trip(ran, """
    Haven to Goliath by way of Veil and Haven: 939 days and 4.965 km/s of fuel

      2407-03-25  Leave Haven, burning 4.084 km/s
                  coast for 91 days
      2407-06-24  Swing past Veil, burning 0.028 km/s
                  coast for 284 days
      2408-04-03  Swing past Haven, burning 0.351 km/s
                  coast for 564 days
      2409-10-19  Stop at Goliath, burning 0.502 km/s

    The probe passes 25,900 km above Veil, whose safe height is 400 km.
    Gravity turns it by 37.7°, and it gains 2.13 km/s: from 39.42 km/s to 41.55 km/s, as seen from Ember.

    The probe passes 300 km above Haven, whose safe height is 300 km.
    Gravity turns it by 43.7°, and it gains 6.61 km/s: from 28.80 km/s to 35.41 km/s, as seen from Ember.

    The flybys save 0.752 km/s: the best direct flight burns 5.717 km/s, leaving on 2407-03-25 and taking 609 days.
    Searched departures from 2407-03-25 to 2407-03-25, and trips of up to 1,100 days.
    """)
}

test "a route may swing past the destination, and sets its own limit on days" with scenarios {
  set_time_limit(120s)
  ran = run_on_day("Haven", "Cinder", "2408-08-06", "--via Cinder --via Veil")
  expect_trip(ran, """
    Haven to Cinder by way of Cinder and Veil: 273 days and 11.550 km/s of fuel

      2408-08-06  Leave Haven, burning 5.881 km/s
                  coast for 106 days
      2408-11-20  Swing past Cinder, burning 0.952 km/s
                  coast for 44 days
      2409-01-03  Swing past Veil, burning 0.100 km/s
                  coast for 123 days
      2409-05-06  Stop at Cinder, burning 4.617 km/s

    The probe passes 100 km above Cinder, whose safe height is 100 km.
    Gravity turns it by 10.3°, and it sheds 1.04 km/s: from 57.73 km/s to 56.69 km/s, as seen from Ember.

    The probe passes 188,400 km above Veil, whose safe height is 400 km.
    Gravity turns it by 1.9°, and it gains 0.43 km/s: from 33.46 km/s to 33.89 km/s, as seen from Ember.

    The flybys save 0.415 km/s: the best direct flight burns 11.965 km/s, leaving on 2408-08-06 and taking 110 days.
    Searched departures from 2408-08-06 to 2408-08-06, and trips of up to 347 days.
    """)
}

test "a planet may come again in a route" with scenarios {
  set_time_limit(120s)
  options = "--via Veil --via Haven --via Veil --max-days 500 --no-stop"
  ran = run_on_day("Haven", "Cinder", "2407-03-05", options)
  expect_trip(ran, """
    Haven to Cinder by way of Veil, Haven and Veil: 476 days and 17.030 km/s of fuel

      2407-03-05  Leave Haven, burning 3.795 km/s
                  coast for 108 days
      2407-06-21  Swing past Veil, burning 0.020 km/s
                  coast for 285 days
      2408-04-01  Swing past Haven, burning 13.063 km/s
                  coast for 53 days
      2408-05-24  Swing past Veil, burning 0.152 km/s
                  coast for 30 days
      2408-06-23  Fly past Cinder, burning 0.000 km/s

    The probe passes 26,391 km above Veil, whose safe height is 400 km.
    Gravity turns it by 35.3°, and it gains 2.32 km/s: from 39.20 km/s to 41.52 km/s, as seen from Ember.

    The probe passes 300 km above Haven, whose safe height is 300 km.
    Gravity turns it by 43.4°, and it sheds 7.20 km/s: from 28.78 km/s to 21.58 km/s, as seen from Ember.

    The probe passes 504 km above Veil, whose safe height is 400 km.
    Gravity turns it by 7.0°, and it sheds 3.83 km/s: from 31.75 km/s to 27.92 km/s, as seen from Ember.

    A direct flight is cheaper by 11.021 km/s: it burns 6.009 km/s, leaving on 2407-03-05 and taking 116 days.
    Searched departures from 2407-03-05 to 2407-03-05, and trips of up to 500 days.
    """)
}

test "a route needs a day for each leg" with scenarios {
  set_time_limit(120s)
  ran = run_on_day("Haven", "Cinder", "2407-03-05", "--via Veil --via Haven --max-days 2")
  expect_no_trip(ran, """
    No trip with a flyby was found.

    A direct flight burns 1139.079 km/s, leaving on 2407-03-05 and taking 2 days.
    Searched departures from 2407-03-05 to 2407-03-05, and trips of up to 2 days.
    """)
}

test "--flybys finds a route" with scenarios {
  set_time_limit(120s)
  ran = run_on_day("Haven", "Goliath", "2409-04-03", "--flybys 2 --max-days 1100")
  expect_trip(ran, """
    Haven to Goliath by way of Veil and Haven: 1,063 days and 4.803 km/s of fuel

      2409-04-03  Leave Haven, burning 4.278 km/s
                  coast for 183 days
      2409-10-03  Swing past Veil, burning 0.001 km/s
                  coast for 306 days
      2410-08-05  Swing past Haven, burning 0.005 km/s
                  coast for 574 days
      2412-03-01  Stop at Goliath, burning 0.519 km/s

    The probe passes 14,272 km above Veil, whose safe height is 400 km.
    Gravity turns it by 48.1°, and it gains 2.47 km/s: from 39.51 km/s to 41.98 km/s, as seen from Ember.

    The probe passes 400 km above Haven, whose safe height is 300 km.
    Gravity turns it by 38.2°, and it gains 6.28 km/s: from 29.46 km/s to 35.74 km/s, as seen from Ember.

    The flybys save 10.038 km/s: the best direct flight burns 14.841 km/s, leaving on 2409-04-03 and taking 464 days.
    Searched departures from 2409-04-03 to 2409-04-03, and trips of up to 1,100 days.
    """)
}

test "--flybys still reports one flyby where that is cheapest" with scenarios {
  set_time_limit(120s)
  ran = run_in_ember(
    "--from Haven --to Cinder --earliest 2407-03-05 --latest 2407-03-07 --flybys 3 --max-days 150"
  )
  expect_trip(ran, """
    Haven to Cinder by way of Veil: 121 days and 9.801 km/s of fuel

      2407-03-06  Leave Haven, burning 4.839 km/s
                  coast for 83 days
      2407-05-28  Swing past Veil, burning 0.012 km/s
                  coast for 38 days
      2407-07-05  Stop at Cinder, burning 4.950 km/s

    The probe passes 14,492 km above Veil, whose safe height is 400 km.
    Gravity turns it by 13.7°, and it sheds 3.24 km/s: from 37.67 km/s to 34.43 km/s, as seen from Ember.

    The flyby saves 2.345 km/s: the best direct flight burns 12.146 km/s, leaving on 2407-03-07 and taking 114 days.
    Searched departures from 2407-03-05 to 2407-03-07, and trips of up to 150 days.
    """)
}

const in_pair = "pair.json --from Haven --to Veil --earliest 2400-08-19 --latest 2400-08-19"

test "two planets have no route of one flyby" with scenarios {
  ran = run_tool("{in_pair} -o trip.svg")
  expect_no_trip(ran, """
    There's no third planet to swing past.

    A direct flight burns 4.178 km/s, leaving on 2400-08-19 and taking 133 days.
    Searched departures from 2400-08-19 to 2400-08-19, and trips of up to 402 days.
    """)
}

test "two planets have a route of two flybys" with scenarios {
  set_time_limit(120s)
  ran = run_tool("{in_pair} --flybys 2 --max-days 800 -o trip.svg")
  expect_trip(ran, """
    Haven to Veil by way of Veil and Haven: 528 days and 6.313 km/s of fuel

      2400-08-19  Leave Haven, burning 3.793 km/s
                  coast for 157 days
      2401-01-23  Swing past Veil, burning 1.022 km/s
                  coast for 303 days
      2401-11-22  Swing past Haven, burning 0.009 km/s
                  coast for 68 days
      2402-01-29  Stop at Veil, burning 1.489 km/s

    The probe passes 41,065 km above Veil, whose safe height is 400 km.
    Gravity turns it by 31.8°, and it gains 1.73 km/s: from 39.30 km/s to 41.03 km/s, as seen from Ember.

    The probe passes 789,625 km above Haven, whose safe height is 300 km.
    Gravity turns it by 0.5°, and it gains 0.09 km/s: from 29.47 km/s to 29.56 km/s, as seen from Ember.

    A direct flight is cheaper by 2.135 km/s: it burns 4.178 km/s, leaving on 2400-08-19 and taking 133 days.
    Searched departures from 2400-08-19 to 2400-08-19, and trips of up to 800 days.
    """)
  expect_picture(ran, "d062cf602c7121d6524946761cc2fd2a7577941ecd871ab781b37e8281b7c860")
}

test "a route that makes no sense is refused, with nothing saved" with scenarios {
  (route, message) = each(
    ("--via Oz", "no planet is named Oz. The planets are: Cinder, Veil, Haven, Goliath, Rime"),
    ("--via Haven", "Haven comes twice running in the route that --via gives"),
    (
      "--via Veil --via veil --via Cinder",
      "Veil comes twice running in the route that --via gives",
    ),
    ("--via Veil --flybys {each(1, 2)}", "--flybys can't be given together with --via"),
    ("--flybys {each(0, 4)}", "--flybys must be 1 to 3 (see --help)"),
    ("--via Veil --via Rime", "Rime comes twice running in the route that --via gives"),
    (
      "--via Veil --via Haven --via Veil --via Haven --via Veil",
      "--via can be given at most 4 times",
    ),
  )
  expect_refusal(run_in_ember("{to_rime} {route}"), message)
}
