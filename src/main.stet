// carousel PRESS [QUEUE]
import cli
import codec
import io
import settings
import system
import ./console
import ./controller
import ./layout
import ./link { Link }
import ./press { Press }
import ./press_file { Setup }
import ./press_lock
import ./wire { Run }

// Runs a carousel garment press. The operator types commands on standard input.
data Options {
  press: cli.File,   // a JSON file that describes the stations and the jobs
  queue: cli.File?,  // the garments to begin with, as a line of GARMENT JOB for each
}

Options is cli.Cli { press as "PRESS", queue as "QUEUE" }

fn links_for(setup: Setup) -> List<Link> {
  run = Run { tag: codec.hex(Random.bytes(4)) }
  List.filled_by(setup.addresses.size, place => Link {
    place,
    address: setup.addresses[place],
    is_flash: setup.layout.stations.get(place)?.kind == :flash,
    run,
  })
}

fn main() -> u8 {
  // No machine is contacted by a run that has been refused the lock.
  claim before controller.run(_, _) { press_lock.acquire returned _ }

  options = cli.read<Options>("carousel") catch e { return cli.report(e) }
  lock = press_lock.acquire(options.press.path()) catch _ {
    return io.report(2, "carousel: a controller is already running on {options.press}")
  }

  setup = settings.load(() => press_file.read(cli.given<Options>().press.path())) catch e {
    return match e {
      cli.Error(wrong) => cli.report(wrong)
      settings.Invalid(invalid) => io.report(2, "carousel: {invalid}")
      layout.Mistake(mistake) => io.report(2, "carousel: {system.unquoted_line(mistake.message)}")
    }
  }

  var press = Press.new(setup.layout)
  if options.queue is some(file) {
    text = io.read_text(file.path()) catch e { return io.report(2, "carousel: {e}") }
    console.add_queue(edit press, text) catch e {
      return io.report(2, "carousel: {file}:{e.line_number}: {system.unquoted_line(e.reason)}")
    }
  }

  if lock.problem is some(reason) {
    why = system.unquoted_line(reason)
    Log.line("carousel: warning: can't lock, so a second run would go unnoticed: {why}")
  }

  result = controller.run(press, links_for(setup))
  match result.ending {
    :finished => if result.is_output_whole { 0 } else { 3 }
    :abandoned => io.report(1, "carousel: the press is jammed, and there's no operator to clear it")
  }
}
