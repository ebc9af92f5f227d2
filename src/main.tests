// These tests run the real main on a simulated machine.
import server/scenarios { CommandResult, read_file, run_command }
import ./samples
import ./trips

fn with_tool(scene: fn()) {
  files: List<(Str, [u8])> = [("ember.json", samples.ember_json), ("bad.json", "[]".bytes)]
  scenarios.run(main, autostart: false, files: files, scene)
}

fn refusal(message: Str) -> CommandResult {
  CommandResult { exit_code: 2, stderr: "flyby: {message}\n" }
}

const dates = "--earliest 2400-01-01 --latest 2400-12-31 -o trip.svg"
const to_rime = "--from Haven --to Rime {dates}"
const to_cinder = "--from Haven --to Cinder --earliest 2406-02-01 --latest 2406-02-28 -o trip.svg"

test "reports a trip" with scenarios {
  with_tool(() => {
    expect run_command("ember.json {to_cinder}") == CommandResult {
      stdout: """
        Haven to Cinder by way of Veil: 233 days and 7.006 km/s of fuel

          2406-02-08  Leave Haven, burning 3.826 km/s
                      coast for 155 days
          2406-07-13  Swing past Veil, burning 0.055 km/s
                      coast for 78 days
          2406-09-29  Stop at Cinder, burning 3.125 km/s

        The probe passes 400 km above Veil, whose safe height is 400 km.
        Gravity turns it by 79.9°, and it sheds 8.28 km/s: from 39.17 km/s to 30.89 km/s, as seen from Ember.

        The flyby saves 4.766 km/s: the best direct flight burns 11.772 km/s, leaving on 2406-02-04 and taking 101 days.
        Searched departures from 2406-02-01 to 2406-02-28, and trips of up to 303 days.

        """,
    }
  })
}

test "a cheaper direct flight is mentioned" with scenarios {
  with_tool(() => {
    result = run_command(
      "ember.json --from Haven --to Veil --earliest 2400-08-19 --latest 2400-08-19 -o trip.svg"
    )
    expect result.exit_code == 0
    expect result.stdout.contains("A direct flight is cheaper by ")
    expect result.stdout.contains("it burns 4.178 km/s, leaving on 2400-08-19 and taking 133 days.")
    expect read_file("trip.svg") is some(drawing)
      and drawing.contains("A direct flight is cheaper by ")
  })
}

test "a cheaper direct flight is mentioned, whichever way it goes round the star" with scenarios {
  (asked, note) = each(
    // This one laps the star once.
    (
      "--from Haven --to Goliath --earliest 2404-03-20 --latest 2404-06-18",
      "cheaper by 3.275 km/s: it burns 5.623 km/s, leaving on 2404-04-17 and taking 1,659 days.",
    ),
    // This one goes against the planets.
    (
      "--from Haven --to Goliath --earliest 2400-08-01 --latest 2400-08-01 --max-days 60",
      "cheaper by 61.275 km/s: it burns 141.938 km/s, leaving on 2400-08-01 and taking 60 days.",
    ),
  )
  with_tool(() => {
    expect run_command("ember.json {asked} -o trip.svg").stdout.contains(note)
  })
}

test "a direct flight arrives a day sooner, rather than go through home" with scenarios {
  set_time_limit(120s)
  asked = "ember.json --from Veil --to Cinder --earliest 2400-06-30 --latest 2400-06-30"
  options = "--max-days 3000"
  with_tool(() => {
    expect run_command("{asked} {options} -o trip.svg") == CommandResult {
      stdout: """
        Veil to Cinder by way of Haven: 295 days and 18.123 km/s of fuel

          2400-06-30  Leave Veil, burning 9.993 km/s
                      coast for 170 days
          2400-12-17  Swing past Haven, burning 1.803 km/s
                      coast for 125 days
          2401-04-21  Stop at Cinder, burning 6.327 km/s

        The probe passes 300 km above Haven, whose safe height is 300 km.
        Gravity turns it by 62.9°, and it sheds 0.86 km/s: from 23.47 km/s to 22.61 km/s, as seen from Ember.

        A direct flight is cheaper by 10.383 km/s: it burns 7.740 km/s, leaving on 2400-06-30 and taking 2,539 days.
        Searched departures from 2400-06-30 to 2400-06-30, and trips of up to 3,000 days.

        """,
    }
  })
}

test "a direct flight that keeps clear may have far fewer laps" with scenarios {
  set_time_limit(120s)
  asked = "ember.json --from Veil --to Cinder --earliest 2405-03-11 --latest 2405-03-11"
  options = "--via Haven --max-days 3000"
  with_tool(() => {
    expect run_command("{asked} {options} -o trip.svg") == CommandResult {
      stdout: """
        Veil to Cinder by way of Haven: 329 days and 10.775 km/s of fuel

          2405-03-11  Leave Veil, burning 4.602 km/s
                      coast for 236 days
          2405-11-02  Swing past Haven, burning 0.011 km/s
                      coast for 93 days
          2406-02-03  Stop at Cinder, burning 6.162 km/s

        The probe passes 385 km above Haven, whose safe height is 300 km.
        Gravity turns it by 57.4°, and it sheds 6.23 km/s: from 27.60 km/s to 21.37 km/s, as seen from Ember.

        A direct flight is cheaper by 3.060 km/s: it burns 7.715 km/s, leaving on 2405-03-11 and taking 196 days.
        Searched departures from 2405-03-11 to 2405-03-11, and trips of up to 3,000 days.

        """,
    }
  })
}

test "a direct flight keeps clear with --no-stop too" with scenarios {
  set_time_limit(120s)
  asked = "ember.json --from Goliath --to Haven --earliest 2406-07-07 --latest 2406-07-07"
  options = "--via Veil --max-days 3000 --no-stop"
  with_tool(() => {
    expect run_command("{asked} {options} -o trip.svg") == CommandResult {
      stdout: """
        Goliath to Haven by way of Veil: 1,454 days and 9.371 km/s of fuel

          2406-07-07  Leave Goliath, burning 9.368 km/s
                      coast for 591 days
          2408-02-18  Swing past Veil, burning 0.003 km/s
                      coast for 863 days
          2410-06-30  Fly past Haven, burning 0.000 km/s

        The probe passes 15,435 km above Veil, whose safe height is 400 km.
        Gravity turns it by 21.0°, and it sheds 0.30 km/s: from 46.42 km/s to 46.12 km/s, as seen from Ember.

        A direct flight is cheaper by 0.358 km/s: it burns 9.013 km/s, leaving on 2406-07-07 and taking 2,657 days.
        Searched departures from 2406-07-07 to 2406-07-07, and trips of up to 3,000 days.

        """,
    }
  })
}

test "a probe that doesn't stop burns nothing on arrival" with scenarios {
  with_tool(() => {
    expect run_command("ember.json {to_cinder} --no-stop").stdout
      .contains("Fly past Cinder, burning 0.000 km/s")
  })
}

test "without a flyby, the direct flight is still mentioned" with scenarios {
  with_tool(() => {
    result = run_command("ember.json {to_cinder} --max-days 1")
    expect result.exit_code == 1
    expect result.stdout.starts_with("No trip with a flyby was found.\n\nA direct flight burns ")
    expect read_file("trip.svg") is none
  })
}

test "a missing or malformed system is refused" with scenarios {
  with_tool(() => {
    expect run_command("x {to_rime}") == refusal(`"x": no such file or folder`)
    expect run_command("bad.json {to_rime}") == refusal("bad.json: must be an object")
  })
}

test "a request that makes no sense is refused" with scenarios {
  with_tool(() => {
    expect run_command("ember.json --from Rime --to rime {dates}")
      == refusal("--from and --to are both Rime")
    expect run_command("ember.json {to_rime} --via Haven")
      == refusal("Haven comes twice running in the route that --via gives")
    expect run_command("ember.json {to_rime} --via Oz")
      == refusal("no planet is named Oz. The planets are: Cinder, Veil, Haven, Goliath, Rime")
    expect run_command(
      "ember.json --from Haven --to Rime --earliest 2400-01-02 --latest 2400-01-01 -o trip.svg"
    ) == refusal("--latest is before --earliest")
    expect run_command("ember.json {to_rime} --max-days 0").exit_code == 2
  })
}

test "the picture can't replace the system's file, and a failed save is reported" with scenarios {
  with_tool(() => {
    expect run_command("ember.json {to_cinder.replace("trip.svg", "./ember.json")}")
      == refusal("--out would overwrite the system's file")
    result = run_command("ember.json {to_cinder.replace("trip.svg", "missing/trip.svg")}")
    expect result.exit_code == 2 and result.stderr.contains("no such file or folder")
  })
}

test "the saved picture is the whole drawing of the trip that was printed" with scenarios {
  mission =
    samples.mission(samples.ember(), samples.request("Haven", "Cinder", "2406-02-01", "2406-02-28"))
  days = ["2406-02-08", "2406-07-13", "2406-09-29"].map(text => samples.date(text).day_number())
  trip = trips.plan(mission, [samples.ember().planet("Veil")], days)
    else panic("the report gives these dates")

  drawing = picture.draw(mission, trip, direct.cheapest(mission))
  with_tool(() => {
    expect run_command("ember.json {to_cinder}").stdout.contains(report.totals(trip))
    expect read_file("trip.svg") == drawing
  })
}

test "--via is obeyed, even where another planet is cheaper" with scenarios {
  with_tool(() => {
    expect run_command("ember.json {to_cinder} --via goliath --max-days 303").stdout
      .starts_with("Haven to Cinder by way of Goliath: ")
  })
}

test "--via names a route, which may swing past home" with scenarios {
  set_time_limit(120s)
  asked = "ember.json --from Haven --to Goliath --earliest 2407-03-25 --latest 2407-03-25"
  with_tool(() => {
    result = run_command("{asked} --via Veil --via Haven --max-days 1100 -o trip.svg")
    expect result == CommandResult {
      stdout: """
        Haven to Goliath by way of Veil and Haven: 939 days and 4.965 km/s of fuel

          2407-03-25  Leave Haven, burning 4.084 km/s
                      coast for 91 days
          2407-06-24  Swing past Veil, burning 0.028 km/s
                      coast for 284 days
          2408-04-03  Swing past Haven, burning 0.351 km/s
                      coast for 564 days
          2409-10-19  Stop at Goliath, burning 0.502 km/s

        The probe passes 25,900 km above Veil, whose safe height is 400 km.
        Gravity turns it by 37.7°, and it gains 2.13 km/s: from 39.42 km/s to 41.55 km/s, as seen from Ember.

        The probe passes 300 km above Haven, whose safe height is 300 km.
        Gravity turns it by 43.7°, and it gains 6.61 km/s: from 28.80 km/s to 35.41 km/s, as seen from Ember.

        The flybys save 0.752 km/s: the best direct flight burns 5.717 km/s, leaving on 2407-03-25 and taking 609 days.
        Searched departures from 2407-03-25 to 2407-03-25, and trips of up to 1,100 days.

        """,
    }
  })
}

test "a route may swing past the destination, and sets its own limit on days" with scenarios {
  set_time_limit(120s)
  asked = "ember.json --from Haven --to Cinder --earliest 2408-08-06 --latest 2408-08-06"
  with_tool(() => {
    result = run_command("{asked} --via Cinder --via Veil -o trip.svg")
    expect result == CommandResult {
      stdout: """
        Haven to Cinder by way of Cinder and Veil: 273 days and 11.550 km/s of fuel

          2408-08-06  Leave Haven, burning 5.881 km/s
                      coast for 106 days
          2408-11-20  Swing past Cinder, burning 0.952 km/s
                      coast for 44 days
          2409-01-03  Swing past Veil, burning 0.100 km/s
                      coast for 123 days
          2409-05-06  Stop at Cinder, burning 4.617 km/s

        The probe passes 100 km above Cinder, whose safe height is 100 km.
        Gravity turns it by 10.3°, and it sheds 1.04 km/s: from 57.73 km/s to 56.69 km/s, as seen from Ember.

        The probe passes 188,400 km above Veil, whose safe height is 400 km.
        Gravity turns it by 1.9°, and it gains 0.43 km/s: from 33.46 km/s to 33.89 km/s, as seen from Ember.

        The flybys save 0.415 km/s: the best direct flight burns 11.965 km/s, leaving on 2408-08-06 and taking 110 days.
        Searched departures from 2408-08-06 to 2408-08-06, and trips of up to 347 days.

        """,
    }
  })
}

test "a planet may come again in a route" with scenarios {
  set_time_limit(120s)
  asked = "ember.json --from Haven --to Cinder --earliest 2407-03-05 --latest 2407-03-05"
  with_tool(() => {
    result =
      run_command("{asked} --via Veil --via Haven --via Veil --max-days 500 --no-stop -o trip.svg")
    expect result == CommandResult {
      stdout: """
        Haven to Cinder by way of Veil, Haven and Veil: 476 days and 17.030 km/s of fuel

          2407-03-05  Leave Haven, burning 3.795 km/s
                      coast for 108 days
          2407-06-21  Swing past Veil, burning 0.020 km/s
                      coast for 285 days
          2408-04-01  Swing past Haven, burning 13.063 km/s
                      coast for 53 days
          2408-05-24  Swing past Veil, burning 0.152 km/s
                      coast for 30 days
          2408-06-23  Fly past Cinder, burning 0.000 km/s

        The probe passes 26,391 km above Veil, whose safe height is 400 km.
        Gravity turns it by 35.3°, and it gains 2.32 km/s: from 39.20 km/s to 41.52 km/s, as seen from Ember.

        The probe passes 300 km above Haven, whose safe height is 300 km.
        Gravity turns it by 43.4°, and it sheds 7.20 km/s: from 28.78 km/s to 21.58 km/s, as seen from Ember.

        The probe passes 504 km above Veil, whose safe height is 400 km.
        Gravity turns it by 7.0°, and it sheds 3.83 km/s: from 31.75 km/s to 27.92 km/s, as seen from Ember.

        A direct flight is cheaper by 11.021 km/s: it burns 6.009 km/s, leaving on 2407-03-05 and taking 116 days.
        Searched departures from 2407-03-05 to 2407-03-05, and trips of up to 500 days.

        """,
    }
  })
}

test "a route needs a day for each leg" with scenarios {
  set_time_limit(120s)
  asked = "ember.json --from Haven --to Cinder --earliest 2407-03-05 --latest 2407-03-05"
  with_tool(() => {
    result = run_command("{asked} --via Veil --via Haven --max-days 2 -o trip.svg")
    expect result == CommandResult {
      exit_code: 1,
      stderr: "flyby: there's no trip to draw\n",
      stdout: """
        No trip with a flyby was found.

        A direct flight burns 1139.079 km/s, leaving on 2407-03-05 and taking 2 days.
        Searched departures from 2407-03-05 to 2407-03-05, and trips of up to 2 days.

        """,
    }
  })
}

test "a route that makes no sense is refused, with nothing saved" with scenarios {
  (route, message) = each(
    (
      "--via Veil --via veil --via Cinder",
      "Veil comes twice running in the route that --via gives",
    ),
    ("--via Veil --flybys {each(1, 2)}", "--flybys can't be given together with --via"),
    ("--flybys {each(0, 4)}", "--flybys must be 1 to 3 (see --help)"),
    ("--via Veil --via Rime", "Rime comes twice running in the route that --via gives"),
    (
      "--via Veil --via Haven --via Veil --via Haven --via Veil",
      "--via can be given at most 4 times",
    ),
  )
  with_tool(() => {
    expect run_command("ember.json {to_rime} {route}") == refusal(message)
    expect read_file("trip.svg") is none
  })
}

test "--flybys finds a route" with scenarios {
  set_time_limit(120s)
  asked = "ember.json --from Haven --to Goliath --earliest 2409-04-03 --latest 2409-04-03"
  with_tool(() => {
    result = run_command("{asked} --flybys 2 --max-days 1100 -o trip.svg")
    expect result == CommandResult {
      stdout: """
        Haven to Goliath by way of Veil and Haven: 1,063 days and 4.803 km/s of fuel

          2409-04-03  Leave Haven, burning 4.278 km/s
                      coast for 183 days
          2409-10-03  Swing past Veil, burning 0.001 km/s
                      coast for 306 days
          2410-08-05  Swing past Haven, burning 0.005 km/s
                      coast for 574 days
          2412-03-01  Stop at Goliath, burning 0.519 km/s

        The probe passes 14,272 km above Veil, whose safe height is 400 km.
        Gravity turns it by 48.1°, and it gains 2.47 km/s: from 39.51 km/s to 41.98 km/s, as seen from Ember.

        The probe passes 400 km above Haven, whose safe height is 300 km.
        Gravity turns it by 38.2°, and it gains 6.28 km/s: from 29.46 km/s to 35.74 km/s, as seen from Ember.

        The flybys save 10.038 km/s: the best direct flight burns 14.841 km/s, leaving on 2409-04-03 and taking 464 days.
        Searched departures from 2409-04-03 to 2409-04-03, and trips of up to 1,100 days.

        """,
    }
  })
}

test "--flybys still reports one flyby where that is cheapest" with scenarios {
  set_time_limit(120s)
  asked = "ember.json --from Haven --to Cinder --earliest 2407-03-05 --latest 2407-03-07"
  with_tool(() => {
    result = run_command("{asked} --flybys 3 --max-days 150 -o trip.svg")
    expect result == CommandResult {
      stdout: """
        Haven to Cinder by way of Veil: 121 days and 9.801 km/s of fuel

          2407-03-06  Leave Haven, burning 4.839 km/s
                      coast for 83 days
          2407-05-28  Swing past Veil, burning 0.012 km/s
                      coast for 38 days
          2407-07-05  Stop at Cinder, burning 4.950 km/s

        The probe passes 14,492 km above Veil, whose safe height is 400 km.
        Gravity turns it by 13.7°, and it sheds 3.24 km/s: from 37.67 km/s to 34.43 km/s, as seen from Ember.

        The flyby saves 2.345 km/s: the best direct flight burns 12.146 km/s, leaving on 2407-03-07 and taking 114 days.
        Searched departures from 2407-03-05 to 2407-03-07, and trips of up to 150 days.

        """,
    }
  })
}

test "--max-height finds dates on which the pass is low enough by itself" with scenarios {
  set_time_limit(120s)
  asked = "ember.json --from Haven --to Rime --earliest 2408-05-19 --latest 2408-05-19"
  options = "--via Goliath --max-days 3400 --max-height 400000"
  with_tool(() => {
    expect run_command("{asked} {options} -o trip.svg") == CommandResult {
      stdout: """
        Haven to Rime by way of Goliath: 3,306 days and 5.396 km/s of fuel

          2408-05-19  Leave Haven, burning 5.186 km/s
                      coast for 576 days
          2409-12-16  Swing past Goliath, burning 0.001 km/s
                      coast for 2,730 days
          2417-06-07  Stop at Rime, burning 0.209 km/s

        The probe passes 396,852 km above Goliath, whose safe height is 200,000 km.
        Gravity turns it by 129.1°, and it gains 8.29 km/s: from 11.01 km/s to 19.30 km/s, as seen from Ember.

        The flyby saves 14.608 km/s: the best direct flight burns 20.004 km/s, leaving on 2408-05-19 and taking 1,334 days.
        Searched departures from 2408-05-19 to 2408-05-19, and trips of up to 3,400 days, with no flyby higher than 400,000 km.

        """,
    }
  })
}

test "--max-height brings a pass down, and charges for it" with scenarios {
  set_time_limit(120s)
  asked = "ember.json --from Haven --to Rime --earliest 2408-05-16 --latest 2408-05-16"
  options = "--via Goliath --max-days 3000 --max-height 250000"
  with_tool(() => {
    expect run_command("{asked} {options} -o trip.svg") == CommandResult {
      stdout: """
        Haven to Rime by way of Goliath: 3,000 days and 6.650 km/s of fuel

          2408-05-16  Leave Haven, burning 5.218 km/s
                      coast for 603 days
          2410-01-09  Swing past Goliath, burning 1.231 km/s
                      coast for 2,397 days
          2416-08-02  Stop at Rime, burning 0.201 km/s

        The probe passes 250,000 km above Goliath, whose safe height is 200,000 km.
        Gravity turns it by 136.6°, and it gains 8.41 km/s: from 11.05 km/s to 19.46 km/s, as seen from Ember.

        The flyby saves 13.947 km/s: the best direct flight burns 20.597 km/s, leaving on 2408-05-16 and taking 1,328 days.
        Searched departures from 2408-05-16 to 2408-05-16, and trips of up to 3,000 days, with no flyby higher than 250,000 km.

        """,
    }

    drawing = read_file("trip.svg") else panic("the picture should be saved")
    for text in ["Lowest 250,000 km;", "out at 19.46 km/s", "by 136.6°", ": 1.231 km/s."] {
      expect drawing.contains(text)
    }
  })
}

test "--max-height may make another planet the cheapest" with scenarios {
  set_time_limit(120s)
  asked = "ember.json --from Haven --to Rime --earliest 2409-05-22 --latest 2409-05-22"
  options = "--max-days 2500 --max-height 250000"
  with_tool(() => {
    expect run_command("{asked} {options} -o trip.svg") == CommandResult {
      stdout: """
        Haven to Rime by way of Veil: 2,336 days and 9.443 km/s of fuel

          2409-05-22  Leave Haven, burning 4.244 km/s
                      coast for 82 days
          2409-08-12  Swing past Veil, burning 4.208 km/s
                      coast for 2,254 days
          2415-10-14  Stop at Rime, burning 0.991 km/s

        The probe passes 400 km above Veil, whose safe height is 400 km.
        Gravity turns it by 50.1°, and it gains 6.22 km/s: from 38.56 km/s to 44.78 km/s, as seen from Ember.

        The flyby saves 11.182 km/s: the best direct flight burns 20.625 km/s, leaving on 2409-05-22 and taking 1,322 days.
        Searched departures from 2409-05-22 to 2409-05-22, and trips of up to 2,500 days, with no flyby higher than 250,000 km.

        """,
    }
  })
}

test "--max-height brings down just the flybys that are too high" with scenarios {
  set_time_limit(120s)
  asked = "ember.json --from Haven --to Goliath --earliest 2407-03-25 --latest 2407-03-25"
  options = "--via Veil --via Haven --max-days 1100 --max-height 10000"
  with_tool(() => {
    expect run_command("{asked} {options} -o trip.svg") == CommandResult {
      stdout: """
        Haven to Goliath by way of Veil and Haven: 888 days and 6.430 km/s of fuel

          2407-03-25  Leave Haven, burning 4.143 km/s
                      coast for 86 days
          2407-06-19  Swing past Veil, burning 1.302 km/s
                      coast for 285 days
          2408-03-30  Swing past Haven, burning 0.443 km/s
                      coast for 517 days
          2409-08-29  Stop at Goliath, burning 0.542 km/s

        The probe passes 10,000 km above Veil, whose safe height is 400 km.
        Gravity turns it by 45.7°, and it gains 3.42 km/s: from 39.23 km/s to 42.65 km/s, as seen from Ember.

        The probe passes 300 km above Haven, whose safe height is 300 km.
        Gravity turns it by 43.3°, and it gains 6.63 km/s: from 28.75 km/s to 35.38 km/s, as seen from Ember.

        A direct flight is cheaper by 0.713 km/s: it burns 5.717 km/s, leaving on 2407-03-25 and taking 609 days.
        Searched departures from 2407-03-25 to 2407-03-25, and trips of up to 1,100 days, with no flyby higher than 10,000 km.

        """,
    }
  })
}

test "--max-height doesn't apply to flying past the destination" with scenarios {
  set_time_limit(120s)
  asked = "ember.json --from Haven --to Goliath --earliest 2407-03-25 --latest 2407-03-25"
  options = "--via Veil --via Haven --max-days 1100 --no-stop --max-height 20000"
  with_tool(() => {
    expect run_command("{asked} {options} -o trip.svg") == CommandResult {
      stdout: """
        Haven to Goliath by way of Veil and Haven: 873 days and 4.690 km/s of fuel

          2407-03-25  Leave Haven, burning 4.075 km/s
                      coast for 92 days
          2407-06-25  Swing past Veil, burning 0.154 km/s
                      coast for 280 days
          2408-03-31  Swing past Haven, burning 0.461 km/s
                      coast for 501 days
          2409-08-14  Fly past Goliath, burning 0.000 km/s

        The probe passes 20,000 km above Veil, whose safe height is 400 km.
        Gravity turns it by 45.2°, and it gains 2.11 km/s: from 39.45 km/s to 41.56 km/s, as seen from Ember.

        The probe passes 300 km above Haven, whose safe height is 300 km.
        Gravity turns it by 44.4°, and it gains 6.63 km/s: from 28.76 km/s to 35.39 km/s, as seen from Ember.

        The flybys save 0.538 km/s: the best direct flight burns 5.228 km/s, leaving on 2407-03-25 and taking 644 days.
        Searched departures from 2407-03-25 to 2407-03-25, and trips of up to 1,100 days, with no flyby higher than 20,000 km.

        """,
    }
  })
}

test "a --max-height that isn't a whole number in range is refused, with nothing saved"
    with scenarios {
  (km, message) = each(
    (each("400000.5", "400,000", "400_000", "4e5", "0x10", "400km"), "has to be an integer"),
    (each("0", "-1", "1000000001"), "must be 1 to 1000000000"),
  )
  with_tool(() => {
    expect run_command("ember.json {to_rime} --max-height {km}")
      == refusal("--max-height {message} (see --help)")
    expect read_file("trip.svg") is none
  })
}

const safe_heights: List<(Text, Text)> = [
  ("Cinder", "100"),
  ("Veil", "400"),
  ("Haven", "300"),
  ("Goliath", "200,000"),
  ("Rime", "3,000"),
]

// The report's lines for these planets.
fn ruled_out(names: Str) -> Text {
  safe_heights
    .filter(((name, _)) => names.contains(name))
    .map(
      ((
        name,
        km,
      )) => "{name} can't be swung past: its safe height, {km} km, is above --max-height.\n"
    )
    .join("")
}

test "a --max-height below the safe height leaves only the direct flight" with scenarios {
  (route, names) = each(
    ("", "Veil Goliath Rime"),
    ("--via Veil", "Veil"),
    ("--via Veil --via Haven", "Veil Haven"),
    ("--flybys 3", "Cinder Veil Haven Goliath Rime"),
  )
  with_tool(() => {
    expect run_command("ember.json {to_cinder} --max-days 303 --max-height 1 {route}")
      == CommandResult {
        exit_code: 1,
        stderr: "flyby: there's no trip to draw\n",
        stdout: """
          No trip with a flyby was found.

          A direct flight burns 11.772 km/s, leaving on 2406-02-04 and taking 101 days.
          {ruled_out(names)}Searched departures from 2406-02-01 to 2406-02-28, and trips of up to 303 days, with no flyby higher than 1 km.

          """,
      }

    expect read_file("trip.svg") is none
  })
}

// The lower limit rules out Goliath and Rime, which stay on the map.
test "a --max-height that the trip already keeps changes only the report's last lines"
    with scenarios {
  (km, names) = each((400, "Goliath Rime"), (1_000_000_000, ""))
  with_tool(() => {
    usual =
      run_command("ember.json {to_cinder}").stdout.replace("Searched", "{ruled_out(names)}Searched")
    low = run_command("ember.json {to_cinder.replace("trip.svg", "low.svg")} --max-height {km}")
    expect low == CommandResult {
      stdout: "{usual.trim_suffix(".\n")}, with no flyby higher than {km.with_commas()} km.\n",
    }

    expect read_file("low.svg") == read_file("trip.svg")
  })
}

test "a --via that --max-height rules out is explained" with scenarios {
  set_time_limit(120s)
  asked = "ember.json --from Haven --to Rime --earliest 2408-05-16 --latest 2408-05-16"
  options = "--via Goliath --max-days 3000 --max-height 199999"
  with_tool(() => {
    expect run_command("{asked} {options} -o trip.svg") == CommandResult {
      exit_code: 1,
      stderr: "flyby: there's no trip to draw\n",
      stdout: """
        No trip with a flyby was found.

        A direct flight burns 20.597 km/s, leaving on 2408-05-16 and taking 1,328 days.
        Goliath can't be swung past: its safe height, 200,000 km, is above --max-height.
        Searched departures from 2408-05-16 to 2408-05-16, and trips of up to 3,000 days, with no flyby higher than 199,999 km.

        """,
    }
  })
}

test "a planet that --max-height rules out is named, though there's a trip" with scenarios {
  set_time_limit(120s)
  asked = "ember.json --from Haven --to Rime --earliest 2409-05-22 --latest 2409-05-22"
  options = "--max-days 2500 --max-height 2000"
  with_tool(() => {
    expect run_command("{asked} {options} -o trip.svg") == CommandResult {
      stdout: """
        Haven to Rime by way of Veil: 2,336 days and 9.443 km/s of fuel

          2409-05-22  Leave Haven, burning 4.244 km/s
                      coast for 82 days
          2409-08-12  Swing past Veil, burning 4.208 km/s
                      coast for 2,254 days
          2415-10-14  Stop at Rime, burning 0.991 km/s

        The probe passes 400 km above Veil, whose safe height is 400 km.
        Gravity turns it by 50.1°, and it gains 6.22 km/s: from 38.56 km/s to 44.78 km/s, as seen from Ember.

        The flyby saves 11.182 km/s: the best direct flight burns 20.625 km/s, leaving on 2409-05-22 and taking 1,322 days.
        Goliath can't be swung past: its safe height, 200,000 km, is above --max-height.
        Searched departures from 2409-05-22 to 2409-05-22, and trips of up to 2,500 days, with no flyby higher than 2,000 km.

        """,
    }
  })
}

test "a planet whose safe height is just --max-height gets no line" with scenarios {
  set_time_limit(120s)
  asked = "ember.json --from Haven --to Rime --earliest 2409-05-22 --latest 2409-05-22"
  options = "--max-days 2500 --max-height 200000"
  with_tool(() => {
    expect run_command("{asked} {options} -o trip.svg") == CommandResult {
      stdout: """
        Haven to Rime by way of Veil: 2,336 days and 9.443 km/s of fuel

          2409-05-22  Leave Haven, burning 4.244 km/s
                      coast for 82 days
          2409-08-12  Swing past Veil, burning 4.208 km/s
                      coast for 2,254 days
          2415-10-14  Stop at Rime, burning 0.991 km/s

        The probe passes 400 km above Veil, whose safe height is 400 km.
        Gravity turns it by 50.1°, and it gains 6.22 km/s: from 38.56 km/s to 44.78 km/s, as seen from Ember.

        The flyby saves 11.182 km/s: the best direct flight burns 20.625 km/s, leaving on 2409-05-22 and taking 1,322 days.
        Searched departures from 2409-05-22 to 2409-05-22, and trips of up to 2,500 days, with no flyby higher than 200,000 km.

        """,
    }
  })
}

test "the destination gets a line if --flybys would swing past it" with scenarios {
  set_time_limit(120s)
  asked = "ember.json --from Haven --to Goliath --earliest 2407-03-25 --latest 2407-03-25"
  options = "--flybys 2 --max-days 1100 --max-height 2000"
  with_tool(() => {
    expect run_command("{asked} {options} -o trip.svg") == CommandResult {
      stdout: """
        Haven to Goliath by way of Veil and Haven: 910 days and 8.309 km/s of fuel

          2407-03-25  Leave Haven, burning 4.368 km/s
                      coast for 77 days
          2407-06-10  Swing past Veil, burning 2.951 km/s
                      coast for 291 days
          2408-03-27  Swing past Haven, burning 0.463 km/s
                      coast for 542 days
          2409-09-20  Stop at Goliath, burning 0.527 km/s

        The probe passes 2,000 km above Veil, whose safe height is 400 km.
        Gravity turns it by 44.9°, and it gains 5.66 km/s: from 38.68 km/s to 44.34 km/s, as seen from Ember.

        The probe passes 300 km above Haven, whose safe height is 300 km.
        Gravity turns it by 40.3°, and it gains 6.58 km/s: from 28.71 km/s to 35.29 km/s, as seen from Ember.

        A direct flight is cheaper by 2.592 km/s: it burns 5.717 km/s, leaving on 2407-03-25 and taking 609 days.
        Goliath can't be swung past: its safe height, 200,000 km, is above --max-height.
        Rime can't be swung past: its safe height, 3,000 km, is above --max-height.
        Searched departures from 2407-03-25 to 2407-03-25, and trips of up to 1,100 days, with no flyby higher than 2,000 km.

        """,
    }
  })
}

test "planets that are ruled out come once each, in the file's order" with scenarios {
  set_time_limit(120s)
  asked = "ember.json --from Haven --to Cinder --earliest 2407-03-05 --latest 2407-03-05"
  options = "--via Rime --via Veil --via Rime --max-days 500 --max-height 399"
  with_tool(() => {
    expect run_command("{asked} {options} -o trip.svg") == CommandResult {
      exit_code: 1,
      stderr: "flyby: there's no trip to draw\n",
      stdout: """
        No trip with a flyby was found.

        A direct flight burns 12.227 km/s, leaving on 2407-03-05 and taking 116 days.
        Veil can't be swung past: its safe height, 400 km, is above --max-height.
        Rime can't be swung past: its safe height, 3,000 km, is above --max-height.
        Searched departures from 2407-03-05 to 2407-03-05, and trips of up to 500 days, with no flyby higher than 399 km.

        """,
    }
  })
}

test "--help tells of --max-height" with scenarios {
  with_tool(() => {
    expect run_command("--help").stdout.contains("\n  --max-height KM ")
  })
}
