// The command: reads its options and the system's file, and prints what it finds.
import cli
import io
import system
import ./solar { Mistake }

// Lists the planets of an invented solar system.
data Options {
  system: cli.File,  // a JSON file that describes the star and its planets
}

Options is cli.Cli { system as "SYSTEM" }

fn run(options: Options) {
  source = io.read(options.system.path())
  sky = solar.parse(source) catch e {
    fail Mistake { message: "{options.system.text()}: {e.message}" }
  }

  for planet in sky.planets {
    Console.print("{planet.name}: a year of {planet.year_in_days().to_fixed(0)} days")
  }
}

fn main() -> u8 {
  options = cli.read<Options>("flyby") catch e { return cli.report(e) }
  run(options) catch e {
    return match e {
      Mistake(mistake) => io.report(2, "flyby: {system.unquoted_line(mistake.message)}")
      io.Error(error) => io.report(2, "flyby: {error}")
    }
  }

  0
}
