// clear-ship MANIFEST LICENSES
//
// Reads the files, runs the filings against the simulated customs, and prints the report.
import cli
import io
import sockets
import system
import tasks
import time { Date }
import zone
import ./cargo { Consignment }
import ./customs { Customs }
import ./dispatch { Jobs, Pace }
import ./input
import ./ledger { Ledger }
import ./report
import ./simulator { Simulator }

// Nothing reaches customs except through a clerk, whose claims tie each filing to the ledger.
claim never uses Customs.file except [dispatch.clerk]

const all_cleared: u8 = 0
const some_held_up: u8 = 1
const bad_input: u8 = 2
const report_lost: u8 = 3

type Wait = Duration where it > 0s, "has to be longer than 0s"

// Files a ship's consignments with a simulated customs service, drawing down import licenses.
data Options {
  manifest: cli.File,   // CSV: consignment, product, origin, quantity, value, needs_license
  licenses: cli.File,   // CSV: license, products, origins, quantity, expires
  date: Date?,          // the date of filing, if it isn't today
  jobs: Jobs = 8,       // how many filings to wait for at once
  timeout: Wait = 30s,  // how long to wait for each answer
  deadline: Wait?,      // stop and report after this long
  answers: cli.File?,   // what customs says, as CSV: consignment, answer, delay_ms, note
  seed: Int?,           // without --answers, customs makes them up from this number, or from 0
} where answers is none or seed is none, "--answers and --seed can't be used together"

Options is cli.Cli {
  manifest as "MANIFEST", licenses as "LICENSES", jobs as "-j --jobs"
}

data Setup { consignments: List<Consignment>, ledger: Ledger, simulator: Simulator }

fn Setup.load(options: Options) -> Setup {
  consignments = parse_file(options.manifest, input.read_manifest)
  licenses = parse_file(options.licenses, input.read_licenses)
  simulator = if options.answers is some(file) {
    parse_file(file, text => input.read_answers(text, consignments))
  } else {
    Simulator.from_seed(options.seed else 0, consignments)
  }

  today = options.date else zone.local(system.time_zone()).to_local(Clock.now()).date
  Setup { consignments, ledger: Ledger(licenses, today), simulator }
}

fn parse_file<T: Owned, E: Shown>(file: cli.File, parse: fn(Str) -> T fails E) -> T {
  text = io.read_text(file.path())
  parse(text) catch e { fail input.Invalid { message: "\"{file.path()}\": {e}" } }
}

fn report_error(exit_code: u8, message: Str) -> u8 {
  io.report(exit_code, "clear-ship: {system.unquoted_line(message)}")
}

// Returns the exit code.
fn print_report(consignments: [Consignment], ledger: Ledger) -> u8 {
  io.write_stdout(report.render(consignments, ledger)) catch e {
    return report_error(report_lost, "the report is incomplete: {e}")
  }

  is_clear = consignments.all(consignment => ledger.has_cleared(consignment.id))
  if is_clear { all_cleared } else { some_held_up }
}

fn main() -> u8 {
  options = cli.read<Options>("clear-ship") catch e { return cli.report(e) }
  setup = Setup.load(options) catch e { return report_error(bad_input, "{e}") }
  pace = Pace {
    jobs: options.jobs,
    timeout: options.timeout,
    deadline: options.deadline else forever,
  }

  // A signal only stops the filing, since the broker still has to learn what was sent. So signals
  // are caught until the report is out, however slowly it's read.
  (exit_code, received) = sockets.until_signal([:int, :term, :hup], forever, () => {
    with Customs = setup.simulator {
      ledger = dispatch.file_all(setup.consignments, setup.ledger, pace)
      tasks.uncanceled(forever, () => print_report(setup.consignments, ledger))
    }
  })

  if exit_code != report_lost and received is some(signal) { Signals.exit_with_signal(signal) }
  exit_code
}
