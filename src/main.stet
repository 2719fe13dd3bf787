// carousel PRESS
import cli
import io
import settings
import system
import ./layout
import ./press_file

// Runs a carousel garment press.
data Options {
  press: cli.File,  // a JSON file that describes the stations and the jobs
}

Options is cli.Cli { press as "PRESS" }

fn main() -> u8 {
  _ = cli.read<Options>("carousel") catch e { return cli.report(e) }
  setup = settings.load(() => press_file.read(cli.given<Options>().press.path())) catch e {
    return match e {
      cli.Error(wrong) => cli.report(wrong)
      settings.Invalid(invalid) => io.report(2, "carousel: {invalid}")
      layout.Mistake(mistake) => io.report(2, "carousel: {system.unquoted_line(mistake.message)}")
    }
  }

  Console.print("{setup.layout.stations.size} stations, {setup.layout.jobs.size} jobs")
  0
}
