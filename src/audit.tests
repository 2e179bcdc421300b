// Reads the report on a drawn ship as a broker would, and checks each figure against the ship.
import time { Date }
import ./drawn { Ship, SmallConsignment, SmallLine }
import ./samples { today }

// How the run went. An answer can only be in the report if it takes less than `timeout`.
pub data Circumstances { timeout: Duration, was_cut_short: Bool }

// A quantity for each license.
type Amounts = List<Int>

// The figures of the consignments that were filed, added up for each license.
data Tally {
  accepted: Amounts,
  unanswered: Amounts,
  given_back: Amounts,  // The most that it could be, since the report doesn't show it.
}

// Returns how many consignments were cleared.
pub fn check_report(ship: Ship, report: Str, circumstances: Circumstances) -> Int {
  parts = table_rows(report, "Cleared  ")
  hold_ups = table_rows(report, "Held up  ")
  zeros = ship.permits.map(_ => 0)
  var tally = Tally { accepted: zeros, unanswered: zeros, given_back: zeros }
  var cleared = 0, unfiled = List<Int>(), rows_read = 0
  for at, small in ship.cargo {
    its_parts = rows_of("C{at}", parts)
    reasons = rows_of("C{at}", hold_ups)
    rows_read += its_parts.size + reasons.size
    expect its_parts.is_empty() != reasons.is_empty()
    if reasons.is_empty() {
      expect small.verdict.answer is :accepted and is_in_time(small, circumstances)
      check_parts(ship, small, its_parts, edit tally.accepted)
      cleared += 1
    } else if reasons[0].starts_with("line ") or reasons[0].starts_with("the run ") {
      unfiled.push(at)
    } else {
      expect reasons.size == 1
      check_filed(ship, small, reasons[0], circumstances, edit tally)
    }
  }

  expect rows_read == parts.size + hold_ups.size
  expect report.starts_with("Cleared {cleared} of {ship.cargo.size} consignments on {today}.\n")
  remaining = check_balances(ship, table_rows(report, "License  "), tally)
  for at in unfiled {
    lines = ship.cargo[at].lines
    reasons = rows_of("C{at}", hold_ups)
    if ship.can_cover(lines, remaining) {
      expect circumstances.was_cut_short and reasons == ["the run ended before it was filed"]
    } else {
      check_shortfalls(ship, lines, reasons, remaining, tally.unanswered)
    }
  }

  for at, small in ship.cargo {
    for part in rows_of("C{at}", parts) {
      check_earliest_first(ship, small, part, remaining, tally.given_back)
    }
  }

  cleared
}

// Returns the rows below the header, with single spaces between their words.
fn table_rows(report: Str, header: Str) -> List<Text> {
  found = report.split_text("\n\n").first_where(text => text.starts_with(header)) else return []
  found.lines()[1..].map(row => row.words().list().join(" "))
}

// Returns the consignment's rows, without its id.
fn rows_of(id: Str, rows: [Text]) -> List<Text> {
  rows.filter(row => row.starts_with("{id} ")).map(row => "{row.trim_prefix("{id} ")}")
}

fn word(row: Str, at: Size) -> Text { row.words().get(at) else panic("no word {at} in {row}") }

fn number(text: Str) -> Int { text.to_int() else panic("{text} isn't a number") }

fn license_named(id: Str) -> Int { number(id.trim_prefix("L")) }

fn expiry(ship: Ship, license: Int) -> Date { ship.licenses()[license].expires }

fn is_in_time(small: SmallConsignment, circumstances: Circumstances) -> Bool {
  1s * small.verdict.seconds < circumstances.timeout
}

// Returns the licenses that suit the line, in the order in which it has to use them.
fn suitable(ship: Ship, line: SmallLine) -> List<Int> {
  List
    .filled_by(ship.permits.size, at => Int(at))
    .filter(at => ship.permits[at].suits(line))
    .sorted_by(at => (ship.permits[at].days_left, at))
}

fn check_parts(ship: Ship, small: SmallConsignment, rows: [Text], edit accepted: Amounts) {
  var quantities = small.lines.map(_ => 0), cents = small.lines.map(_ => 0)
  for row in rows {
    at = number(word(row, 0)) - 1
    line = small.lines[at]
    quantity = number(word(row, 3))
    expect word(row, 1) == line.product.name.upper_ascii()
    expect word(row, 2) == line.origin.name.upper_ascii()
    expect quantity > 0 and (word(row, 5) != "-") == line.needs_license()
    quantities[at] += quantity
    cents[at] += number(word(row, 4).replace(".", ""))
    if line.needs_license() {
      license = license_named(word(row, 5))
      expect ship.permits[license].suits(line)
      accepted[license] += quantity
    }
  }

  expect quantities == small.lines.map(line => Int(line.quantity))
  expect cents == small.lines.map(line => Int(line.cents))
}

// A license that the line passed over was empty then, so it only has what came back afterward.
fn check_earliest_first(
  ship: Ship,
  small: SmallConsignment,
  part: Str,
  remaining: Amounts,
  given_back: Amounts,
) {
  for license in suitable(ship, small.lines[number(word(part, 0)) - 1]) {
    if "L{license}" == word(part, 5) { return }
    expect remaining[license] <= given_back[license]
  }
}

// Checks the reason for a consignment that was filed and wasn't accepted.
fn check_filed(
  ship: Ship,
  small: SmallConsignment,
  reason: Str,
  circumstances: Circumstances,
  edit tally: Tally,
) {
  (status, holdings) = reason.cut_text("; holds ")
  if status == "no answer from customs" {
    expect circumstances.was_cut_short or not is_in_time(small, circumstances)
  } else {
    expect is_in_time(small, circumstances)
    expect status == match small.verdict.answer {
      :accepted => "cleared"
      :queried(_) => "queried (a note)"
      :rejected(_) => "rejected (a note)"
    }
  }

  if status.starts_with("rejected") {
    expect holdings is none
    for line in small.lines {
      for license in suitable(ship, line) { tally.given_back[license] += line.quantity }
    }

    return
  }

  var held = ship.permits.map(_ => 0)
  if holdings is some(listed) {
    for holding in listed.split_text(", ") {
      license = license_named(word(holding, 2))
      quantity = number(word(holding, 0))
      expect held[license] == 0 and quantity > 0
      held[license] = quantity
      tally.unanswered[license] += quantity
    }
  }

  // It holds enough for its lines, and nothing more.
  expect ship.can_cover(small.lines, held) and held.sum() == small.lines.sum(line => line.need())
}

// Returns what remains of each license.
fn check_balances(ship: Ship, rows: [Text], tally: Tally) -> Amounts {
  expect rows.size == ship.permits.size
  var remaining = List<Int>()
  for at, permit in ship.permits {
    accepted = tally.accepted[at]
    unanswered = tally.unanswered[at]
    left = permit.quantity - accepted - unanswered
    mark = if permit.days_left < 0 { " (expired)" } else { "" }
    expect left >= 0
    expect rows[at]
      == "L{at} {permit.quantity} {accepted} {unanswered} {left} {expiry(ship, at)}{mark}"
    remaining.push(left)
  }

  remaining
}

fn check_shortfalls(
  ship: Ship,
  lines: [SmallLine],
  reasons: [Text],
  remaining: Amounts,
  unanswered: Amounts,
) {
  needs = lines.map(line => line.need())
  var shortfalls = lines.map(_ => 0), expected = List<Text>()
  for at, line in lines {
    goods =
      "{line.quantity} of {line.product.name.upper_ascii()} from {line.origin.name.upper_ascii()}"
    start = "line {at + 1}, {goods}: "
    reason = reasons.first_where(text => text.starts_with(start)) else continue
    licenses = suitable(ship, line)
    if licenses.is_empty() {
      shortfalls[at] = line.quantity
      expected.push(start + why_none_suits(ship, line))
    } else {
      shortfalls[at] = number(word(reason.trim_prefix(start), 0))
      names = licenses.map(license => "L{license}").join(", ")
      held = licenses.sum(license => unanswered[license])
      note = if held > 0 { "; unanswered filings hold {held}" } else { "" }
      expected.push("{start}{shortfalls[at]} short on {names}{note}")
    }

    expect 0 < shortfalls[at] <= needs[at]
  }

  expect reasons == expected

  // The consignment would fit without its shortfalls, and no smaller ones would do.
  rest = List.filled_by(lines.size, at => needs[at] - shortfalls[at])
  expect ship.least_missing(lines, rest, remaining) == 0
  expect shortfalls.sum() == ship.least_missing(lines, needs, remaining)
}

// Drawn licenses that have expired all did so yesterday, so the last id is the one that's named.
fn why_none_suits(ship: Ship, line: SmallLine) -> Text {
  last =
    ship.permits.find_last_where(permit => permit.covers(line)) else return "no license covers it"
  "L{last} expired on {expiry(ship, last)}"
}
