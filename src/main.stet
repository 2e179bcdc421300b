// clear-ship MANIFEST LICENSES
//
// Reads the files, runs the filings against the simulated customs, and prints the report.
import cli
import io
import sockets
import system
import tasks
import ./cargo { Consignment }
import ./carryover { Carryover, apply_decisions, opening_ledger }
import ./customs { Customs }
import ./dispatch { Pace }
import ./history { History }
import ./ids { is_visible }
import ./input_files { InputFiles, Inputs }
import ./ledger { Ledger }
import ./options { Options }
import ./record { Locked, Record }
import ./report
import ./simulator { Simulator }

// Nothing reaches customs except through a clerk, whose claims tie each filing to the ledger.
claim never uses Customs.file except [dispatch.clerk]

const all_cleared: u8 = 0
const some_held_up: u8 = 1
const bad_input: u8 = 2
const write_failed: u8 = 3

// `consignments` have the lines to file. `carryover` and `record` are none without --record.
data Setup {
  consignments: List<Consignment>,
  ledger: Ledger,
  simulator: Simulator,
  carryover: Carryover? = none,
  record: Record? = none,
}

fn Setup.load(options: Options) -> Setup {
  // No id with an invisible character is filed or drawn on, unless the record already has it.
  claim if succeeds {
    every consignment in result.consignments {
      is_visible(consignment.id)
        or (result.carryover is some(earlier) and earlier.history.latest.has(consignment.id))
    }
  }

  claim if succeeds {
    every license in result.ledger.licenses {
      is_visible(license.id)
        or (result.carryover is some(earlier) and earlier.history.licenses.has(license.id))
    }
  }

  // The record says which ids are allowed, so it's opened before the files are parsed. They're read
  // first, so that a slow pipe keeps no other run out.
  files = InputFiles.read(options)
  var (existing, history) = open_if_exists(options.record?.path())
  Inputs { manifest, consignments, licenses, simulator, today, refile, decisions } =
    files.parse(options, id => history.latest.has(id), id => history.licenses.has(id))

  file = options.record
    else return Setup { consignments, ledger: Ledger(licenses, today), simulator }

  if existing is none {
    // A new record would refuse any decision, and a run that's refused mustn't create one.
    _ = apply_decisions(edit history, decisions)
    record.create(file.path())
    (existing, history) = record.open(file.path())
  }

  locked = existing.take() else panic("the record has been opened")
  settled = apply_decisions(edit history, decisions)
  ledger = opening_ledger(history, licenses, today)
  carryover = Carryover(history, manifest, refile)

  // Nothing is written until all the checks have passed.
  var book = locked.begin()
  if not settled.is_empty() { book.add(settled) }
  Setup { consignments, ledger, simulator, carryover, record: book }
}

// Returns the final ledger, and the reason if the record couldn't be written. The record is closed
// by then, so a report that's read slowly keeps no other run out.
fn Setup.file(edit self, pace: Pace) -> (Ledger, io.Error?) {
  with Customs = @simulator {
    if @record.take() is some(opened) and @carryover is some(carryover) {
      var book = opened
      due = @consignments.filter(consignment => carryover.due.has(consignment.id))
      dispatch.file_on_record(due, @ledger, pace, edit book)
    } else {
      (dispatch.file_all(@consignments, @ledger, pace), none)
    }
  }
}

fn open_if_exists(path: Path?) -> (Locked?, History) {
  claim if succeeds and result.0 is none { identical(result.1, History()) }

  if path is some(given) and io.exists(given) { record.open(given) } else { (none, History()) }
}

fn report_error(exit_code: u8, message: Str) -> u8 {
  io.report(exit_code, "clear-ship: {system.unquoted_line(message)}")
}

// Returns the exit code.
fn print_report(setup: Setup, ledger: Ledger) -> u8 {
  io.write_stdout(report.render(setup.consignments, ledger, setup.carryover)) catch e {
    return report_error(write_failed, "the report is incomplete: {e}")
  }

  is_clear = setup.consignments.all(consignment => ledger.has_cleared(consignment.id))
  if is_clear { all_cleared } else { some_held_up }
}

fn main() -> u8 {
  options = Options.read() catch e { return cli.report(e) }
  var setup = Setup.load(options) catch e { return report_error(bad_input, "{e}") }
  pace = Pace {
    jobs: options.jobs,
    timeout: options.timeout,
    deadline: options.deadline else forever,
  }

  // A signal only stops the filing, since the broker still has to learn what was sent. So signals
  // are caught until the report is out, however slowly it's read.
  (exit_code, received) = sockets.until_signal([:int, :term, :hup], forever, () => {
    (ledger, failure) = setup.file(pace)
    tasks.uncanceled(forever, () => {
      code = print_report(setup, ledger)
      e = failure else return code
      report_error(write_failed, "the record couldn't be written, so no more was filed: {e}")
    })
  })

  if exit_code != write_failed and received is some(signal) { Signals.exit_with_signal(signal) }
  exit_code
}
