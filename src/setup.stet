// Gets a run ready to file, or refuses it, and then runs it.
import io
import ./cargo { Consignment }
import ./carryover { Carryover, apply_decisions, check_no_decisions, opening_ledger }
import ./customs { Customs }
import ./dispatch { Pace }
import ./ids { is_visible }
import ./input_files { InputFiles, Inputs }
import ./ledger { Ledger }
import ./options { Options }
import ./record { Record, create, open_if_exists }
import ./simulator { Simulator }

// What a run has if it was given --record.
data Recording { record: Record, carryover: Carryover }

pub type Setup {
  pub readonly consignments: List<Consignment>,
  ledger: Ledger,
  simulator: Simulator,
  recording: Recording?,
}

// The order of these steps is what keeps a refused run from touching the record.
pub fn Setup.load(options: Options) -> Setup {
  // No id with an invisible character is filed or drawn on, unless the record already has it.
  claim if succeeds {
    every consignment in result.consignments {
      is_visible(consignment.id)
        or (result.recording is some(kept) and kept.carryover.history.latest.has(consignment.id))
    }
  }

  claim if succeeds {
    every license in result.ledger.licenses {
      is_visible(license.id)
        or (result.recording is some(kept) and kept.carryover.history.licenses.has(license.id))
    }
  }

  // 1. Read the files before the record is locked, so that a slow pipe keeps no other run out.
  files = InputFiles.read(options)

  // 2. Parse them. A record that's already there says which ids are allowed.
  path = options.record?.path()
  existing = if path is some(given) { open_if_exists(given) } else { none }
  inputs = files.parse(
    options,
    id => existing is some(opened) and opened.history.latest.has(id),
    id => existing is some(opened) and opened.history.licenses.has(id),
  )
  record_path = path else return Setup.without_record(inputs)

  // 3. Create a missing record. An empty one can only refuse a run for its decisions, so those are
  // checked first.
  if existing is none { check_no_decisions(inputs.decisions) }
  var opened = existing else create(record_path)

  // 4. Check the run against the record.
  settled = apply_decisions(edit opened.history, inputs.decisions)
  ledger = opening_ledger(opened.history, inputs.licenses, inputs.today)
  carryover = Carryover(take opened.history, inputs.manifest, inputs.refile)

  // 5. Write to it, now that all the checks have passed.
  var record = opened.locked.begin()
  if not settled.is_empty() { record.add(settled) }

  recording = Recording { record, carryover }
  Setup { consignments: inputs.consignments, ledger, simulator: inputs.simulator, recording }
}

fn Setup.without_record(take inputs: Inputs) -> Setup {
  ledger = Ledger(inputs.licenses, inputs.today)
  Setup { consignments: inputs.consignments, ledger, simulator: inputs.simulator, recording: none }
}

// `record_failure` says why the record couldn't be written, if that stopped the filing.
pub data Outcome { ledger: Ledger, carryover: Carryover? = none, record_failure: io.Error? = none }

// Files what's due. The record is closed when this returns, so a report that's read slowly keeps no
// other run out.
pub fn Setup.run(edit self, pace: Pace) -> Outcome {
  with Customs = @simulator {
    var recording = @recording.take()
      else return Outcome { ledger: dispatch.file_all(@consignments, @ledger, pace) }
    due = @consignments.filter(consignment => recording.carryover.due.has(consignment.id))
    (ledger, record_failure) = dispatch.file_on_record(due, @ledger, pace, edit recording.record)
    Outcome { ledger, carryover: take recording.carryover, record_failure }
  }
}
