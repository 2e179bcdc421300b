// clear-ship MANIFEST LICENSES
//
// Reads the files, runs the filings against the simulated customs, and prints the report.
import cli
import io
import sockets
import system
import tasks
import ./cargo { Consignment }
import ./customs { Customs }
import ./dispatch { Pace }
import ./options { Options }
import ./report
import ./setup { Outcome, Setup }

// Nothing reaches customs except through a clerk, whose claims tie each filing to the ledger.
claim never uses Customs.file except [dispatch.clerk]

const all_cleared: u8 = 0
const some_held_up: u8 = 1
const bad_input: u8 = 2
const write_failed: u8 = 3

fn report_error(exit_code: u8, message: Str) -> u8 {
  io.report(exit_code, "clear-ship: {system.unquoted_line(message)}")
}

// Returns the exit code.
fn print_report(consignments: [Consignment], outcome: Outcome) -> u8 {
  io.write_stdout(report.render(consignments, outcome.ledger, outcome.carryover)) catch e {
    return report_error(write_failed, "the report is incomplete: {e}")
  }

  is_clear = consignments.all(consignment => outcome.ledger.has_cleared(consignment.id))
  if is_clear { all_cleared } else { some_held_up }
}

fn main() -> u8 {
  options = Options.read() catch e { return cli.report(e) }
  var setup = Setup.load(options) catch e { return report_error(bad_input, "{e}") }
  pace = Pace {
    jobs: options.jobs,
    timeout: options.timeout,
    deadline: options.deadline else forever,
  }

  // A signal only stops the filing, since the broker still has to learn what was sent. So signals
  // are caught until the report is out, however slowly it's read.
  (exit_code, received) = sockets.until_signal([:int, :term, :hup], forever, () => {
    outcome = setup.run(pace)
    tasks.uncanceled(forever, () => {
      code = print_report(setup.consignments, outcome)
      e = outcome.record_failure else return code
      report_error(write_failed, "the record couldn't be written, so no more was filed: {e}")
    })
  })

  if exit_code != write_failed and received is some(signal) { Signals.exit_with_signal(signal) }
  exit_code
}
