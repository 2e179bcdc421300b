// The report of a run: what was cleared, what holds up the rest, and the licenses' balances.
import unicode { Align }
import ./allocation { Share }
import ./cargo { Consignment, License, Line, Quantity }
import ./carryover { Carryover }
import ./customs { Answer }
import ./declaration { Declaration }
import ./history { PastFiling }
import ./ledger { Ledger }

// A quantity for each license that has any, by its position.
type Totals { by_license: Map<Size, Quantity> = Map() }

fn Totals.add(edit self, declaration: Declaration) {
  claim every license: Size {
    @on(license) == (old self).on(license) + declaration.drawn_on(license)
  }

  for split in declaration.lines {
    for part in split.parts {
      if part.license is some(license) { @by_license.get_or_insert(license, 0) += part.quantity }
    }
  }
}

fn Totals.on(self, license: Size) -> Quantity { @by_license.get(license) else 0 }

// Returns what the accepted filings have of each license, and what the unanswered ones have.
fn add_up(ledger: Ledger) -> (Totals, Totals) {
  claim every license: Size {
    result.0.on(license) == ledger.filings.values().sum(filing => {
      if filing.answer is some(:accepted) { filing.declaration.drawn_on(license) } else { 0 }
    })
  }

  claim every license: Size {
    result.1.on(license) == ledger.filings.values().sum(filing => {
      if filing.answer is none | some(:queried(_)) {
        filing.declaration.drawn_on(license)
      } else {
        0
      }
    })
  }

  // With what remains, they account for the whole license.
  claim every at, license in ledger.licenses {
    result.0.on(at) + result.1.on(at) + ledger.free[at] == license.quantity
  }

  var accepted = Totals {}, unanswered = Totals {}
  for _, filing in ledger.filings {
    match filing.answer {
      some(:accepted) => accepted.add(filing.declaration)
      some(:queried(_)) | none => unanswered.add(filing.declaration)
      some(:rejected(_)) => {}
    }
  }

  (accepted, unanswered)
}

// `carryover` is none for a run with no record.
pub fn render(consignments: [Consignment], ledger: Ledger, carryover: read Carryover?) -> Text {
  (accepted, unanswered) = add_up(ledger)
  cleared = consignments.count(consignment => ledger.has_cleared(consignment.id))
  total = consignments.size.with_noun("consignment", "consignments")
  "Cleared {cleared.with_commas()} of {total} on {ledger.today}.\n"
    + filed_line(ledger, carryover)
    + cleared_table(consignments, ledger)
    + held_table(consignments, ledger, unanswered, carryover)
    + still_open_table(consignments, ledger, carryover)
    + balance_table(ledger, accepted, unanswered)
}

fn filed_line(ledger: Ledger, carryover: read Carryover?) -> Text {
  due = carryover?.due else return ""
  filed = due.count(id => ledger.filings.has(id))
  "Filed {filed.with_commas()} in this run.\n"
}

// A table with no rows is left out.
fn section(header: [Text], take rows: List<List<Text>>, alignments: [Align]) -> Text {
  if rows.is_empty() { return "" }
  rows.insert(0, header)
  "\n" + unicode.format_table(rows, alignments)
}

fn cleared_table(consignments: [Consignment], ledger: Ledger) -> Text {
  var rows = List<List<Text>>()
  for consignment in consignments {
    filing = ledger.filings.get(consignment.id) else continue
    if filing.answer is not some(:accepted) { continue }
    for at, split in filing.declaration.lines {
      for part in split.parts {
        license = if part.license is some(used) { ledger.licenses[used].id } else { "-" }
        rows.push([
          consignment.id,
          "{at + 1}",
          split.line.product,
          split.line.origin,
          "{part.quantity}",
          "{part.value}",
          license,
        ])
      }
    }
  }

  header: List<Text> = ["Cleared", "Line", "Product", "Origin", "Quantity", "Value", "License"]
  section(header, rows, [:left, :right, :left, :left, :right, :right])
}

// How a filing stands, whether it's from this run or an earlier one.
data Status { number: Int, answer: Answer?, is_interrupted: Bool }

fn Status.of(past: PastFiling) -> Status {
  Status { number: past.number, answer: past.answer, is_interrupted: past.is_interrupted }
}

// Returns none if the consignment was to be filed in this run, and wasn't.
fn status_of(id: Str, ledger: Ledger, carryover: read Carryover?) -> Status? {
  if carryover?.standing_filing(id) is some(past) { return Status.of(past) }

  filing = try ledger.filings.get(id)
  number = carryover?.history.next_number(id) else 1
  Status { number, answer: filing.answer, is_interrupted: false }
}

fn held_table(
  consignments: [Consignment],
  ledger: Ledger,
  unanswered: Totals,
  carryover: read Carryover?,
) -> Text {
  var rows = List<List<Text>>()
  for consignment in consignments {
    id = consignment.id
    if status_of(id, ledger, carryover) is some(status) {
      if why_not_accepted(id, status, ledger) is some(why) { rows.push([id, why]) }
    } else {
      for why in why_not_filed(consignment, ledger, unanswered) { rows.push([id, why]) }
    }
  }

  section(["Held up", "Reason"], rows, [])
}

fn still_open_table(
  consignments: [Consignment],
  ledger: Ledger,
  carryover: read Carryover?,
) -> Text {
  latest = carryover?.history.latest else return ""
  var open = Map<Text, Size>()
  for id, past in latest {
    if past.is_open() { open[id] = past.position }
  }

  for consignment in consignments { open.swap_remove(consignment.id) }

  var rows = List<List<Text>>()
  for entry in open.entry_list().sorted_by(entry => entry.value) {
    why = why_not_accepted(entry.key, Status.of(latest[entry.key]), ledger)
      else panic("an open filing isn't accepted")
    rows.push([entry.key, why])
  }

  section(["Still open", "Reason"], rows, [])
}

fn why_not_accepted(id: Str, status: Status, ledger: Ledger) -> Text? {
  silence = if status.is_interrupted {
    "interrupted, so ask customs whether it arrived"
  } else {
    "no answer from customs"
  }

  reason = match status.answer {
    some(:accepted) => return none
    some(:rejected(note)) => with_note("rejected", note)
    some(:queried(note)) => with_note("queried", note) + holdings(id, ledger)
    none => silence + holdings(id, ledger)
  }

  numbered(status.number, reason)
}

fn numbered(number: Int, reason: Str) -> Text {
  if number == 1 { reason } else { "filing {number}: {reason}" }
}

fn with_note(answer: Str, note: Str) -> Text {
  if note.is_empty() { answer } else { "{answer} ({note})" }
}

// The ledger has every open filing, even an earlier run's.
fn holdings(id: Str, ledger: Ledger) -> Text {
  var held = Totals {}
  held.add(ledger.filings[id].declaration)
  amounts = held.by_license.map((at, quantity) => "{quantity} of {ledger.licenses[at].id}")
  if amounts.is_empty() { "" } else { "; holds {amounts.join(", ")}" }
}

// Goes by the final balances, since those may differ from the ones at the consignment's last try.
fn why_not_filed(consignment: Consignment, ledger: Ledger, unanswered: Totals) -> List<Text> {
  plan = ledger.plan(consignment)
  if plan.is_complete() { return ["the run ended before it was filed"] }

  var reasons = List<Text>()
  for at, share in plan.shares {
    if share.missing == 0 { continue }
    line = consignment.lines[at]
    reason = if share.draws.is_empty() {
      why_unlicensed(line, ledger.licenses)
    } else {
      why_short(share, ledger.licenses, unanswered)
    }

    reasons.push("line {at + 1}, {line.quantity} of {line.product} from {line.origin}: {reason}")
  }

  reasons
}

fn why_unlicensed(line: Line, licenses: [License]) -> Text {
  expired = licenses.filter_map(license => {
    if license.covers(line) { some((license.expires, license.id)) } else { none }
  })

  (expires, id) = expired.max() else return "no license covers it"
  "{id} expired on {expires}"
}

fn why_short(share: Share, licenses: [License], unanswered: Totals) -> Text {
  names = share.draws.map(draw => licenses[draw.license].id).join(", ")
  var held: i128 = 0
  for draw in share.draws { held += unanswered.on(draw.license) }

  shortfall = "{share.missing} short on {names}"
  if held == 0 { shortfall } else { "{shortfall}; unanswered filings hold {held}" }
}

fn balance_table(ledger: Ledger, accepted: Totals, unanswered: Totals) -> Text {
  var rows = List<List<Text>>()
  for at, license in ledger.licenses {
    mark = if license.has_expired(ledger.today) { " (expired)" } else { "" }
    rows.push([
      license.id,
      "{license.quantity}",
      "{accepted.on(at)}",
      "{unanswered.on(at)}",
      "{ledger.free[at]}",
      "{license.expires}{mark}",
    ])
  }

  header: List<Text> = ["License", "Quantity", "Accepted", "Unanswered", "Remaining", "Expires"]
  section(header, rows, [:left, :right, :right, :right, :right])
}
