// What the command says of the direct flight.
import server/scenarios
import ./main { expect_picture, expect_trip, run_in_ember, run_on_day, to_cinder }

test "a cheaper direct flight is mentioned" with scenarios {
  ran = run_on_day("Haven", "Veil", "2400-08-19")
  printed = ran.result.stdout
  expect ran.result.exit_code == 0
  expect printed.contains("A direct flight is cheaper by ")
  expect printed.contains("it burns 4.178 km/s, leaving on 2400-08-19 and taking 133 days.")
  expect ran.picture is some(drawing) and drawing.contains("A direct flight is cheaper by ")
}

test "a cheaper direct flight is mentioned, whichever way it goes round the star" with scenarios {
  (options, note) = each(
    // This one laps the star once.
    (
      "--from Haven --to Goliath --earliest 2404-03-20 --latest 2404-06-18",
      "cheaper by 3.275 km/s: it burns 5.623 km/s, leaving on 2404-04-17 and taking 1,659 days.",
    ),
    // This one goes against the planets.
    (
      "--from Haven --to Goliath --earliest 2400-08-01 --latest 2400-08-01 --max-days 60",
      "cheaper by 61.275 km/s: it burns 141.938 km/s, leaving on 2400-08-01 and taking 60 days.",
    ),
  )
  expect run_in_ember(options).result.stdout.contains(note)
}

test "the trip is reported and drawn, though a dash against the planets is far cheaper"
    with scenarios {
  set_time_limit(120s)
  ran = run_on_day("Haven", "Goliath", "2400-08-01", "--max-days 60")
  expect_trip(ran, """
    Haven to Goliath by way of Cinder: 60 days and 203.213 km/s of fuel

      2400-08-01  Leave Haven, burning 93.298 km/s
                  coast for 19 days
      2400-08-20  Swing past Cinder, burning 21.162 km/s
                  coast for 41 days
      2400-09-30  Stop at Goliath, burning 88.753 km/s

    The probe passes 100 km above Cinder, whose safe height is 100 km.
    Gravity turns it by 0.1°, and it gains 0.09 km/s: from 111.02 km/s to 111.11 km/s, as seen from Ember.

    A direct flight is cheaper by 61.275 km/s: it burns 141.938 km/s, leaving on 2400-08-01 and taking 60 days.
    Searched departures from 2400-08-01 to 2400-08-01, and trips of up to 60 days.
    """)
  expect_picture(ran, "692019db82ec40b3c263074819e4b657e1f97f58cffc86232637131d8dff2d9a")
}

test "without a flyby, the direct flight is still mentioned" with scenarios {
  ran = run_in_ember("{to_cinder} --max-days 1")
  expect ran.result.exit_code == 1
  expect ran.result.stdout.starts_with("No trip with a flyby was found.\n\nA direct flight burns ")
  expect ran.picture is none
}

test "a direct flight arrives a day sooner, rather than go through home" with scenarios {
  set_time_limit(120s)
  ran = run_on_day("Veil", "Cinder", "2400-06-30", "--max-days 3000")
  expect_trip(ran, """
    Veil to Cinder by way of Haven: 295 days and 18.123 km/s of fuel

      2400-06-30  Leave Veil, burning 9.993 km/s
                  coast for 170 days
      2400-12-17  Swing past Haven, burning 1.803 km/s
                  coast for 125 days
      2401-04-21  Stop at Cinder, burning 6.327 km/s

    The probe passes 300 km above Haven, whose safe height is 300 km.
    Gravity turns it by 62.9°, and it sheds 0.86 km/s: from 23.47 km/s to 22.61 km/s, as seen from Ember.

    A direct flight is cheaper by 10.383 km/s: it burns 7.740 km/s, leaving on 2400-06-30 and taking 2,539 days.
    Searched departures from 2400-06-30 to 2400-06-30, and trips of up to 3,000 days.
    """)
}

test "a direct flight that keeps clear may have far fewer laps" with scenarios {
  set_time_limit(120s)
  ran = run_on_day("Veil", "Cinder", "2405-03-11", "--via Haven --max-days 3000")
  expect_trip(ran, """
    Veil to Cinder by way of Haven: 329 days and 10.775 km/s of fuel

      2405-03-11  Leave Veil, burning 4.602 km/s
                  coast for 236 days
      2405-11-02  Swing past Haven, burning 0.011 km/s
                  coast for 93 days
      2406-02-03  Stop at Cinder, burning 6.162 km/s

    The probe passes 385 km above Haven, whose safe height is 300 km.
    Gravity turns it by 57.4°, and it sheds 6.23 km/s: from 27.60 km/s to 21.37 km/s, as seen from Ember.

    A direct flight is cheaper by 3.060 km/s: it burns 7.715 km/s, leaving on 2405-03-11 and taking 196 days.
    Searched departures from 2405-03-11 to 2405-03-11, and trips of up to 3,000 days.
    """)
}

test "a direct flight keeps clear with --no-stop too" with scenarios {
  set_time_limit(120s)
  ran = run_on_day("Goliath", "Haven", "2406-07-07", "--via Veil --max-days 3000 --no-stop")
  expect_trip(ran, """
    Goliath to Haven by way of Veil: 1,454 days and 9.371 km/s of fuel

      2406-07-07  Leave Goliath, burning 9.368 km/s
                  coast for 591 days
      2408-02-18  Swing past Veil, burning 0.003 km/s
                  coast for 863 days
      2410-06-30  Fly past Haven, burning 0.000 km/s

    The probe passes 15,435 km above Veil, whose safe height is 400 km.
    Gravity turns it by 21.0°, and it sheds 0.30 km/s: from 46.42 km/s to 46.12 km/s, as seen from Ember.

    A direct flight is cheaper by 0.358 km/s: it burns 9.013 km/s, leaving on 2406-07-07 and taking 2,657 days.
    Searched departures from 2406-07-07 to 2406-07-07, and trips of up to 3,000 days.
    """)
}
