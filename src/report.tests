import ./carryover { opening_ledger }
import ./samples {
  cheese_consignments, filed_entry, history_of, license_for, line_of, settled_entry, today,
}

test "each consignment is shown as cleared or with what holds it up" {
  consignments = cheese_consignments([30, 20, 10, 5, 50, 1])
  var ledger = Ledger([license_for("K", ["CHEESE"], 10), license_for("L", ["CHEESE"], 90)], today)
  for consignment in consignments[..4] { expect ledger.reserve(consignment) is :made(_) }
  ledger.enter_answer("C0", :accepted)
  ledger.enter_answer("C1", :queried("Which cheese?"))
  ledger.enter_answer("C3", :rejected(""))

  expect render(consignments, ledger, none) == """
    Cleared 1 of 6 consignments on 2027-03-01.

    Cleared  Line  Product  Origin  Quantity  Value  License
    C0          1  CHEESE   CH            10  33.33  K
    C0          1  CHEESE   CH            20  66.67  L

    Held up  Reason
    C1       queried (Which cheese?); holds 20 of L
    C2       no answer from customs; holds 10 of L
    C3       rejected
    C4       line 1, 50 of CHEESE from CH: 10 short on K, L; unanswered filings hold 30
    C5       the run ended before it was filed

    License  Quantity  Accepted  Unanswered  Remaining  Expires
    K              10        10           0          0  2027-03-31
    L              90        20          30         40  2027-03-31

    """
}

test "every line that lacks a license is explained" {
  licenses = [
    license_for("OLD", ["BEEF"], 10, days_left: -1),
    license_for("OLDER", ["BEEF"], 10, days_left: -9),
    license_for("L", ["CHEESE"], 10),
  ]
  lines: List<Line> = [
    line_of("CHEESE", 6),
    line_of("BEEF", 1),
    line_of("RICE", 2),
    line_of("CHEESE", 7),
  ]
  expect why_not_filed(Consignment { id: "A", lines }, Ledger(licenses, today), Totals {}) == [
    "line 2, 1 of BEEF from CH: OLD expired on 2027-02-28",
    "line 3, 2 of RICE from CH: no license covers it",
    "line 4, 7 of CHEESE from CH: 3 short on L",
  ]
}

test "an empty ship has just a summary" {
  expect render([], Ledger([], today), none) == "Cleared 0 of 0 consignments on 2027-03-01.\n"
}

test "a queried filing of goods that need no license holds nothing" {
  consignment = Consignment { id: "A", lines: [Line { ..line_of("TEA", 1), needs_license: false }] }
  var ledger = Ledger([], today)
  expect ledger.reserve(consignment) is :made(_)
  ledger.enter_answer("A", :queried(""))
  expect held_table([consignment], ledger, Totals {}, none)
    == "\nHeld up  Reason\nA        queried\n"
}

test "with a record, each reason has its filing's number, and other ships' open filings are listed" {
  history = history_of([
    filed_entry("X", 1),
    filed_entry("Y", 2),
    filed_entry("Z", 3),
    settled_entry("X", :rejected("")),
    settled_entry("Y", none),
    settled_entry("Z", :accepted),
    filed_entry("X", 4),
    filed_entry("C0", 5),
    filed_entry("C1", 6),
    settled_entry("C1", :rejected("first")),
    filed_entry("C1", 6),
    settled_entry("C1", :rejected("second")),
    filed_entry("C2", 1),
    settled_entry("C2", :rejected("")),
    filed_entry("C3", 1),
    settled_entry("C3", :rejected("")),
  ])
  consignments = cheese_consignments([5, 6, 7, 80])
  var ledger = opening_ledger(history, [license_for("L", ["CHEESE"], 100)], today)
  expect ledger.reserve(consignments[2]) is :made(_)

  expect render(consignments, ledger, Carryover(history, consignments, Set())) == """
    Cleared 0 of 4 consignments on 2027-03-01.
    Filed 1 in this run.

    Held up  Reason
    C0       interrupted, so ask customs whether it arrived; holds 5 of L
    C1       filing 2: rejected (second)
    C2       filing 2: no answer from customs; holds 7 of L
    C3       line 1, 80 of CHEESE from CH: 1 short on L; unanswered filings hold 18

    Still open  Reason
    Y           no answer from customs; holds 2 of L
    X           filing 2: interrupted, so ask customs whether it arrived; holds 4 of L

    License  Quantity  Accepted  Unanswered  Remaining  Expires
    L             100         3          18         79  2027-03-31

    """
}
