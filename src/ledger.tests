import ./samples { license_for, line_of, today }

// Returns the parts that were filed, or none if the consignment is short.
fn Ledger.file(edit self, id: Str, lines: [Line]) -> Text? {
  :made(declaration) = @reserve(Consignment { id, lines }) else return none
  parts = declaration.lines.flat_map(split => split.parts)
  parts
    .map(part => {
      license = if part.license is some(at) { @licenses[at].id } else { "none" }
      "{part.quantity} on {license}"
    })
    .join(", ")
}

test "the license that expires first is used first, and a tie goes to the one listed first" {
  licenses = [
    license_for("LATE", ["CHEESE"], 10, days_left: 900_000),
    license_for("TIE-B", ["CHEESE"], 10, days_left: 5),
    license_for("TIE-A", ["CHEESE"], 10, days_left: 5),
    license_for("EXPIRED", ["CHEESE"], 10, days_left: -1),
    license_for("BEEF", ["BEEF"], 10, days_left: 0),
    license_for("TODAY", ["CHEESE"], 10, days_left: 0),
  ]
  var ledger = Ledger(licenses, today)
  expect ledger.file("A", [line_of("CHEESE", 15)]) == "10 on TODAY, 5 on TIE-B"
  expect ledger.file("B", [line_of("CHEESE", 16)]) == "5 on TIE-B, 10 on TIE-A, 1 on LATE"
  expect ledger.free == [9, 0, 0, 10, 10, 0]
}

test "a consignment with a short line draws nothing" {
  var ledger = Ledger([license_for("L", ["CHEESE"], 10)], today)
  expect ledger.file("A", [line_of("CHEESE", 6), line_of("CHEESE", 5)]) is none
  expect ledger.free == [10] and ledger.filings.is_empty()
}

test "goods that need no license draw on none, even if one covers them" {
  var ledger = Ledger([license_for("L", ["CHEESE"], 10)], today)
  expect ledger.file("A", [Line { ..line_of("CHEESE", 6), needs_license: false }]) == "6 on none"
  expect ledger.free == [10]
}

test "a rejection gives each license back its own part" {
  var ledger = Ledger([license_for("K", ["CHEESE"], 10), license_for("L", ["CHEESE"], 10)], today)
  expect ledger.file("A", [line_of("CHEESE", 4)]) == "4 on K"
  expect ledger.file("B", [line_of("CHEESE", 9)]) == "6 on K, 3 on L"
  ledger.enter_answer("B", :rejected(""))
  expect ledger.free == [6, 10]
}

test "an acceptance or a query gives nothing back" {
  var ledger = Ledger([license_for("L", ["CHEESE"], 10)], today)
  expect ledger.file("A", [line_of("CHEESE", 10)]) == "10 on L"
  ledger.enter_answer("A", each(Answer.accepted, :queried("")))
  expect ledger.file("B", [line_of("CHEESE", 1)]) is none
}

test "a resumed ledger counts accepted and open filings, even on a license that has expired" {
  var earlier = Ledger([license_for("L", ["CHEESE"], 100)], today)
  for id in ["ACCEPTED", "QUERIED", "REJECTED", "UNANSWERED"] {
    expect earlier.file(id, [line_of("CHEESE", 10)]) == "10 on L"
  }

  earlier.enter_answer("ACCEPTED", :accepted)
  earlier.enter_answer("QUERIED", :queried(""))
  earlier.enter_answer("REJECTED", :rejected(""))
  expect Ledger.resume([license_for("L", ["BEEF"], 30, -1)], today, earlier.filings).free == [0]
  expect Ledger.resume([license_for("L", ["CHEESE"], 29)], today, earlier.filings) fails TooSmall {
    license: "L",
    quantity: 29,
    committed: 30,
  }
}
