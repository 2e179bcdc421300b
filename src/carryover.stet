// What earlier runs mean for this one: what's left of the licenses, and what's still to be filed.
import time { Date }
import ./cargo { Consignment, License, Line }
import ./customs { Answer }
import ./declaration { Declaration, Part, SplitLine }
import ./history { Entry, History, PastFiling, SavedLine, Settled }
import ./invalid { Invalid }
import ./ledger { Filing, Ledger }
import ./merging { merge_rows }

// An answer that came after the run that made the filing. It's never a query.
pub data Decision { consignment: Text, filing: Int, answer: Answer }

fn Decision.subject(self) -> Text { "filing {@filing} of {@consignment}" }

fn not_in_record(decision: Decision) -> Invalid {
  Invalid { message: "--decisions names {decision.subject()}, which isn't in the record" }
}

// A record that's still to be created has no filing for a decision to name.
pub fn check_no_decisions(decisions: [Decision]) {
  if decisions.first() is some(decision) { fail not_in_record(decision) }
}

// Settles the open filings that the decisions name, and returns the entries for the record.
pub fn apply_decisions(edit history: History, decisions: [Decision]) -> List<Entry> {
  // An acceptance or a rejection is final, and no filing is lost or has its lines changed.
  claim every id: Text {
    if (old history).latest.get(id) is some(before) {
      history.latest.get(id) is some(after)
        and after.lines == before.lines
        and (before.is_open() or after == before)
    }
  }

  claim identical(history.licenses, old history.licenses)

  var entries = List<Entry>()
  for decision in decisions {
    if not is_news(decision, history) { continue }
    entry: Entry = :settled(Settled { consignment: decision.consignment, answer: decision.answer })
    if not history.add(entry) { panic("an open filing can be settled") }
    entries.push(entry)
  }

  entries
}

// Returns false if the decision repeats what's recorded, and fails if it goes against that.
fn is_news(decision: Decision, history: History) -> Bool {
  if not 1 <= decision.filing < history.next_number(decision.consignment) {
    fail not_in_record(decision)
  }

  last = history.latest[decision.consignment]
  if decision.filing == last.number and last.is_open() { return true }

  was_rejected = decision.filing < last.number or last.is_rejected()
  if was_rejected != (decision.answer is :rejected(_)) {
    recorded = if was_rejected { "rejected" } else { "accepted" }
    fail Invalid { message: "--decisions contradicts {decision.subject()}, which was {recorded}" }
  }

  false
}

// `due` has the ids of the manifest's consignments that this run is to file.
pub data Carryover { history: History, due: Set<Text> }

// The manifest has its rows as they stand, so what's due can't depend on --merge.
pub fn Carryover.new(
  take history: History,
  manifest: [Consignment],
  refile: Set<Text>,
) -> Carryover {
  claim if succeeds { identical(result.history, old history) }

  // No consignment is filed again unless its last filing was rejected.
  claim if succeeds {
    every id in result.due {
      if result.history.latest.get(id) is some(last) { last.answer is some(:rejected(_)) }
    }
  }

  // And none that's new, or that's rejected and named, is passed over.
  claim if succeeds {
    every consignment in manifest {
      if result.history.latest.get(consignment.id) is some(last) {
        if last.answer is some(:rejected(_)) and refile.has(consignment.id) {
          result.due.has(consignment.id)
        }
      } else {
        result.due.has(consignment.id)
      }
    }
  }

  // Unless it's named, none is filed again whose rows are what was filed, merged or not.
  claim if succeeds {
    every id in result.due {
      if result.history.latest.get(id) is some(last) and not refile.has(id) {
        filed = last.lines.map(saved => saved.line)
        any consignment in manifest {
          consignment.id == id
            and consignment.lines != filed
            and merge_rows(consignment.lines) != filed
        }
      }
    }
  }

  var due = Set<Text>()
  for consignment in manifest {
    if is_due(consignment, history, refile) { due.add(consignment.id) }
  }

  Carryover { history, due }
}

// Returns the consignment's last filing in the record, unless this run is to file it again.
pub fn Carryover.standing_filing(self, id: Str) -> read PastFiling? {
  if @due.has(id) { none } else { @history.latest.get(id) }
}

// Fails if a consignment that customs may have accepted has changed since.
fn is_due(consignment: Consignment, history: History, refile: Set<Text>) -> Bool {
  last = history.latest.get(consignment.id) else return true
  has_changed = not is_unchanged(consignment.lines, last.lines.map(saved => saved.line))
  if has_changed and not last.is_rejected() {
    status = if last.is_open() { "is still open" } else { "was accepted" }
    fail Invalid { message: "the lines of {consignment.id} have changed, but its filing {status}" }
  }

  last.is_rejected() and (has_changed or refile.has(consignment.id))
}

// The filing may have been made with or without --merge, and the record doesn't say which.
fn is_unchanged(rows: [Line], filed: [Line]) -> Bool {
  are_same_lines(rows, filed)
    or (merge_rows(rows) is some(merged) and are_same_lines(merged, filed))
}

fn are_same_lines(first: [Line], second: [Line]) -> Bool { first.sorted() == second.sorted() }

// Says that the line has just the saved parts, each on a license with the saved id.
spec fn is_as_saved(split: SplitLine, saved: SavedLine, licenses: [License]) -> Bool {
  split.line == saved.line
    and split.parts.size == saved.parts.size
    and every at, part in split.parts {
      part.quantity == saved.parts[at].quantity
        and part.value == saved.parts[at].value
        and if part.license is some(used) {
          used < licenses.size and saved.parts[at].license == licenses[used].id
        } else {
          saved.parts[at].license is none
        }
    }
}

spec fn is_as_filed(filing: Filing, past: PastFiling, licenses: [License]) -> Bool {
  filing.answer == past.answer
    and filing.declaration.lines.size == past.lines.size
    and every at, split in filing.declaration.lines { is_as_saved(split, past.lines[at], licenses) }
}

spec fn is_index_of(positions: Map<Text, Size>, licenses: [License]) -> Bool {
  every id, at in positions { at < licenses.size and licenses[at].id == id }
}

// Returns a ledger with the accepted and open filings of every ship. Rejected ones are left out,
// since their licenses needn't be listed any more.
pub fn opening_ledger(history: History, licenses: [License], today: Date) -> Ledger {
  claim if succeeds {
    identical(result.licenses, licenses) and result.today == today
  }

  claim if succeeds {
    every id: Text {
      if history.latest.get(id) is some(past) and past.answer is not some(:rejected(_)) {
        result.filings.get(id) is some(filing) and is_as_filed(filing, past, licenses)
      } else {
        not result.filings.has(id)
      }
    }
  }

  var positions = Map<Text, Size>()
  for at, license in licenses { positions[license.id] = at }

  prove is_index_of(positions, licenses)

  var filings = Map<Text, Filing>()
  for id, past in history.latest {
    invariant every done, filing in filings {
      history.latest.get(done) is some(was)
        and not was.is_rejected()
        and is_as_filed(filing, was, licenses)
    }

    invariant every done, was in history.latest {
      _rest.has(done) or was.is_rejected() or filings.has(done)
    }

    if not past.is_rejected() { filings[id] = restore_filing(id, past, positions) }
  }

  Ledger.resume(licenses, today, filings)
}

fn restore_filing(id: Str, past: PastFiling, positions: Map<Text, Size>) -> Filing {
  claim every licenses: [License] {
    if succeeds and is_index_of(positions, licenses) { is_as_filed(result, past, licenses) }
  }

  var lines = List<SplitLine>()
  for saved in past.lines { lines.push(restore_line(id, saved, positions)) }

  Filing { declaration: Declaration { consignment: id, lines }, answer: past.answer }
}

fn restore_line(id: Str, saved: SavedLine, positions: Map<Text, Size>) -> SplitLine {
  claim every licenses: [License] {
    if succeeds and is_index_of(positions, licenses) { is_as_saved(result, saved, licenses) }
  }

  var parts = List<Part>()
  for part in saved.parts {
    license: Size? = if part.license is some(name) {
      positions.get(name)
        else fail Invalid { message: "license {name} isn't listed, but {id} was filed on it" }
    } else {
      none
    }

    parts.push(Part { license, quantity: part.quantity, value: part.value })
  }

  SplitLine.checked(saved.line, parts)
    else fail Invalid { message: "the record is damaged: the parts of {id} don't add up" }
}
