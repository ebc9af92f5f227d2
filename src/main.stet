// The command: reads its options and the system's file, and prints what it finds.
import cli
import io
import system
import time
import ./direct
import ./flybys { MaxHeight }
import ./missions { FlybyCount, Mission, Request, TripDays }
import ./picture
import ./report
import ./search
import ./solar { Mistake }

// Finds the cheapest trip between two planets that swings past others on the way, and draws it.
data Options {
  system: cli.File,        // a JSON file that describes the star and its planets
  from: Text,              // the planet to leave
  to: Text,                // the planet to reach
  earliest: time.Date,     // the first day to try leaving, such as 2401-01-01
  latest: time.Date,       // the last day to try leaving
  out: cli.File,           // where to save the animated SVG
  via: List<Text>,         // swing past this planet; give it up to four times for a route
  flybys: FlybyCount?,     // try every route with up to this many flybys, and not just one
  max_days: TripDays?,     // the longest that the trip may take
  max_height: MaxHeight?,  // the highest that a flyby may pass above its planet's surface
  no_stop: Bool,           // fly past the destination without braking
}

Options is cli.Cli {
  system as "SYSTEM"
  from as "--from PLANET"
  to as "--to PLANET"
  earliest as "--earliest DATE"
  latest as "--latest DATE"
  out as "-o --out FILE"
  via as "--via PLANET"
  max_height as "--max-height KM"
}

// The mission has the command line's dates, its limits, and its choice of whether to stop.
spec fn is_as_asked(mission: Mission, options: Options) -> Bool {
  mission.earliest == options.earliest.day_number()
    and mission.latest == options.latest.day_number()
    and (options.max_days is none or options.max_days == mission.max_days)
    and mission.max_height == options.max_height
    and mission.stops != options.no_stop
}

fn read_mission(options: Options) -> Mission {
  claim if succeeds { is_as_asked(result, options) }

  source = io.read(options.system.path())
  sky = solar.parse(source) catch e {
    fail Mistake { message: "{options.system.text()}: {e.message}" }
  }

  Mission(sky, Request {
    from: options.from,
    to: options.to,
    earliest: options.earliest,
    latest: options.latest,
    via: options.via,
    flybys: options.flybys,
    max_days: options.max_days,
    max_height: options.max_height,
    stops: not options.no_stop,
  })
}

fn print_lines(lines: [Text]) {
  claim io.printed() == lines.flat_map(line => "{line}\n".bytes)

  for line in lines { Console.print(line) }
}

// Returns the exit code, which is 1 if there's no trip with a flyby.
fn run(options: Options) -> u8 {
  // The report is about what both searches found, for the mission that was asked for.
  claim before report.lines(asked, told, rival) {
    is_as_asked(asked, options)
      and any search.cheapest(given) returned best {
        identical(given, asked) and identical(best, told)
      }
      and any direct.cheapest(given) returned best {
        identical(given, asked) and identical(best, rival)
      }
  }

  // No flyby that's reported is higher than the command line allows.
  claim before report.lines(_, told, _) {
    if told is some(given) and options.max_height is some(km) {
      every flyby in given.flybys { flyby.height <= F64(km) }
    }
  }

  claim if succeeds {
    any report.lines(_, _, _) returned lines { print_lines(lines) returned _ }
  }

  // The picture is of the report's trip, and mentions the same direct flight.
  claim before picture.draw(setting, drawn, noted) {
    any report.lines(asked, told, rival) returned _ {
      identical(setting, asked) and identical(some(drawn), told) and identical(noted, rival)
    }
  }

  mission = read_mission(options)
  if io.is_same_file(options.system.path(), options.out.path()) {
    fail Mistake { message: "--out would overwrite the system's file" }
  }

  trip = search.cheapest(mission)
  flight = direct.cheapest(mission)
  print_lines(report.lines(mission, trip, flight))
  found = trip else return io.report(1, "flyby: there's no trip to draw")
  drawing = picture.draw(mission, found, flight)
  io.save_or_print(options.out.path(), add => add(drawing))
  0
}

fn main() -> u8 {
  options = cli.read<Options>("flyby") catch e { return cli.report(e) }
  run(options) catch e {
    match e {
      Mistake(mistake) => io.report(2, "flyby: {system.unquoted_line(mistake.message)}")
      io.Error(error) => io.report(2, "flyby: {error}")
    }
  }
}
