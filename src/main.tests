// These tests run the real main on a simulated machine. This file has the helpers, a plain trip and
// the mistakes, and each main_*.tests has one topic.
import codec
import sha256
import server/scenarios { CommandResult, read_file, read_file_bytes, run_command }
import ./samples
import ./trips

// Just two of Ember's planets.
const pair_json = """
  \{"epoch": "2400-01-01", "star": \{"name": "Ember", "mass_suns": 0.9, "radius_km": 620000},
  "planets": [
  \{"name": "Veil", "orbit_au": 0.62, "angle_degrees": 75,
    "mass_earths": 1.4, "radius_km": 7000, "safe_height_km": 400},
  \{"name": "Haven", "orbit_au": 0.95, "angle_degrees": 0,
    "mass_earths": 1, "radius_km": 6400, "safe_height_km": 300}]}
  """

const systems: List<(Text, List<u8>)> = [
  ("ember.json", copy samples.ember_json),
  ("pair.json", copy pair_json.bytes),
  ("twins.json", samples.ember_json.replace("Cinder", "VEIL")),
  ("bad.json", copy "[]".bytes),
]

// How a command ended, and what it saved as trip.svg.
pub data Ran { result: CommandResult, picture: Text? }

// Each run has a new machine, and has to leave the systems' files as they were.
pub fn run_tool(arguments: Str) -> Ran {
  var ran: Ran? = none
  with_tool(() => {
    ran = Ran { result: run_command(arguments), picture: read_file("trip.svg") }
    for (name, source) in systems { expect read_file_bytes(name) == source }
  })

  ran else panic("the command should have ended")
}

pub fn with_tool(scene: fn()) {
  files: List<(Str, [u8])> = systems.map(((name, source)) => (name[..], source[..]))
  scenarios.run(main, autostart: false, files: files, scene)
}

pub fn run_in_ember(options: Str) -> Ran { run_tool("ember.json {options} -o trip.svg") }

// With just one day of departure, a search is quick.
pub fn run_on_day(from: Str, to: Str, departure: Str, options: Str = "") -> Ran {
  run_in_ember("--from {from} --to {to} --earliest {departure} --latest {departure} {options}")
}

pub fn expect_trip(ran: Ran, printed: Str) {
  expect ran.result == CommandResult { stdout: "{printed}\n" }
  expect ran.picture is not none
}

// The picture is the same as ever, to the byte. After a change that's meant to alter it, look at
// the new one, and take its digest from sha256sum.
pub fn expect_picture(ran: Ran, digest: Str) {
  expect ran.picture.map(drawing => codec.hex(sha256.sha256(drawing))) == digest
}

pub fn expect_no_trip(ran: Ran, printed: Str) {
  stderr = "flyby: there's no trip to draw\n"
  expect ran.result == CommandResult { exit_code: 1, stdout: "{printed}\n", stderr }
  expect ran.picture is none
}

pub fn expect_refusal(ran: Ran, message: Str) {
  expect ran.result == CommandResult { exit_code: 2, stderr: "flyby: {message}\n" }
  expect ran.picture is none
}

pub const to_rime = "--from Haven --to Rime --earliest 2400-01-01 --latest 2400-12-31"
pub const to_cinder = "--from Haven --to Cinder --earliest 2406-02-01 --latest 2406-02-28"

test "reports a trip, whatever the case of the planets' names" with scenarios {
  ran = run_in_ember(
    each(to_cinder, "--from haven --to CINDER --earliest 2406-02-01 --latest 2406-02-28")
  )
  expect_trip(ran, """
    Haven to Cinder by way of Veil: 233 days and 7.006 km/s of fuel

      2406-02-08  Leave Haven, burning 3.826 km/s
                  coast for 155 days
      2406-07-13  Swing past Veil, burning 0.055 km/s
                  coast for 78 days
      2406-09-29  Stop at Cinder, burning 3.125 km/s

    The probe passes 400 km above Veil, whose safe height is 400 km.
    Gravity turns it by 79.9°, and it sheds 8.28 km/s: from 39.17 km/s to 30.89 km/s, as seen from Ember.

    The flyby saves 4.766 km/s: the best direct flight burns 11.772 km/s, leaving on 2406-02-04 and taking 101 days.
    Searched departures from 2406-02-01 to 2406-02-28, and trips of up to 303 days.
    """)
  expect_picture(ran, "d2560cd8e2f541e79677054c8552763edffd578a9da50ec72e7270b4480b081c")
}

test "a trip is cut short by the end of the calendar" with scenarios {
  set_time_limit(120s)
  ran = run_on_day("Haven", "Cinder", "9999-09-01", "--max-days 1000")
  expect_trip(ran, """
    Haven to Cinder by way of Veil: 121 days and 34.262 km/s of fuel

      9999-09-01  Leave Haven, burning 4.499 km/s
                  coast for 79 days
      9999-11-19  Swing past Veil, burning 8.872 km/s
                  coast for 42 days
      9999-12-31  Stop at Cinder, burning 20.891 km/s

    The probe passes 400 km above Veil, whose safe height is 400 km.
    Gravity turns it by 74.2°, and it sheds 8.49 km/s: from 39.49 km/s to 31.00 km/s, as seen from Ember.

    A direct flight is cheaper by 21.335 km/s: it burns 12.927 km/s, leaving on 9999-09-01 and taking 121 days.
    Searched departures from 9999-09-01 to 9999-09-01, and trips of up to 1,000 days.
    """)
  expect_picture(ran, "45c8976035f5e11c5637d14e398f86c590b77b62c9cdf7b3c840a0e355768829")
}

test "a probe that doesn't stop burns nothing on arrival" with scenarios {
  ran = run_in_ember("{to_cinder} --no-stop")
  expect ran.result.stdout.contains("Fly past Cinder, burning 0.000 km/s")
}

test "the saved picture is the whole drawing of the trip that was printed" with scenarios {
  mission =
    samples.mission(samples.ember(), samples.request("Haven", "Cinder", "2406-02-01", "2406-02-28"))
  days = ["2406-02-08", "2406-07-13", "2406-09-29"].map(text => samples.date(text).day_number())
  trip = trips.plan(mission, [samples.ember().planet("Veil")], days)
    else panic("the report gives these dates")

  ran = run_in_ember(to_cinder)
  expect ran.result.stdout.contains(report.totals(trip))
  expect ran.picture == picture.draw(mission, trip, direct.cheapest(mission))
}

test "a missing or malformed system is refused" with scenarios {
  expect_refusal(run_tool("x {to_rime} -o trip.svg"), `"x": no such file or folder`)
  expect_refusal(run_tool("bad.json {to_rime} -o trip.svg"), "bad.json: must be an object")
}

test "a system with two planets of one name is refused" with scenarios {
  options = "--from Haven --to Rime --earliest 2400-01-01 --latest 2400-01-01 -o trip.svg"
  expect_refusal(run_tool("twins.json {options}"), "twins.json: two planets are named Veil")
}

test "a request that makes no sense is refused" with scenarios {
  (options, message) = each(
    (
      "--from Haven --to Oz --earliest 2400-01-01 --latest 2400-01-01",
      "no planet is named Oz. The planets are: Cinder, Veil, Haven, Goliath, Rime",
    ),
    (
      "--from Rime --to rime --earliest 2400-01-01 --latest 2400-12-31",
      "--from and --to are both Rime",
    ),
    (
      "--from Haven --to Rime --earliest 2400-01-02 --latest 2400-01-01",
      "--latest is before --earliest",
    ),
  )
  expect_refusal(run_in_ember(options), message)
}

test "a trip can't be limited to no days" with scenarios {
  expect run_in_ember("{to_rime} --max-days 0").result.exit_code == 2
}

test "the picture can't replace the system's file" with scenarios {
  options = each(
    "{to_cinder} -o ./ember.json",
    "--from Haven --to Rime --earliest 2400-01-01 --latest 2400-01-01 -o ember.json",
  )
  expect_refusal(run_tool("ember.json {options}"), "--out would overwrite the system's file")
}

test "a failed save is reported" with scenarios {
  result = run_tool("ember.json {to_cinder} -o missing/trip.svg").result
  expect result.exit_code == 2 and result.stderr.contains("no such file or folder")
}
