import ./samples { cheese_consignments, license_for, line_of, today }

test "each consignment is shown as cleared or with what holds it up" {
  consignments = cheese_consignments([30, 20, 10, 5, 50, 1])
  var ledger = Ledger([license_for("K", ["CHEESE"], 10), license_for("L", ["CHEESE"], 90)], today)
  for consignment in consignments[..4] { expect ledger.reserve(consignment) is :made(_) }
  ledger.record("C0", :accepted)
  ledger.record("C1", :queried("Which cheese?"))
  ledger.record("C3", :rejected(""))

  expect render(consignments, ledger) == """
    Cleared 1 of 6 consignments on 2027-03-01.

    Cleared  Line  Product  Origin  Quantity  Value  License
    C0          1  CHEESE   CH            10  33.33  K
    C0          1  CHEESE   CH            20  66.67  L

    Held up  Reason
    C1       queried (Which cheese?); holds 20 of L
    C2       no answer from customs; holds 10 of L
    C3       rejected
    C4       line 1, 50 of CHEESE from CH: 10 short on K, L; unanswered filings hold 30
    C5       the run ended before it was filed

    License  Quantity  Accepted  Unanswered  Remaining  Expires
    K              10        10           0          0  2027-03-31
    L              90        20          30         40  2027-03-31

    """
}

test "every line that lacks a license is explained" {
  licenses = [
    license_for("OLD", ["BEEF"], 10, days_left: -1),
    license_for("OLDER", ["BEEF"], 10, days_left: -9),
    license_for("L", ["CHEESE"], 10),
  ]
  lines: List<Line> = [
    line_of("CHEESE", 6),
    line_of("BEEF", 1),
    line_of("RICE", 2),
    line_of("CHEESE", 7),
  ]
  expect why_not_filed(Consignment { id: "A", lines }, Ledger(licenses, today), Totals {}) == [
    "line 2, 1 of BEEF from CH: OLD expired on 2027-02-28",
    "line 3, 2 of RICE from CH: no license covers it",
    "line 4, 7 of CHEESE from CH: 3 short on L",
  ]
}

test "an empty ship has just a summary" {
  expect render([], Ledger([], today)) == "Cleared 0 of 0 consignments on 2027-03-01.\n"
}

test "a queried filing of goods that need no license holds nothing" {
  consignment = Consignment { id: "A", lines: [Line { ..line_of("TEA", 1), needs_license: false }] }
  var ledger = Ledger([], today)
  expect ledger.reserve(consignment) is :made(_)
  ledger.record("A", :queried(""))
  expect held_table([consignment], ledger, Totals {}) == "\nHeld up  Reason\nA        queried\n"
}
