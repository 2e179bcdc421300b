import ./cargo { PositiveQuantity, Quantity }
import ./customs { Answer }
import ./history { Entry, Filed }
import ./ledger { TooSmall }
import ./samples {
  cheese_consignments, filed_entry, history_of, license_for, line_of, settled_entry, today,
}

fn cheese_license(id: Str, quantity: Quantity) -> License { license_for(id, ["CHEESE"], quantity) }

fn ledger_after(entries: [Entry], licenses: [License]) -> Ledger {
  opening_ledger(history_of(entries), licenses, today)
}

fn due_ids(entries: [Entry], manifest: [Consignment], refile: [Text] = []) -> List<Text> {
  Carryover(history_of(entries), manifest, Set.of(refile)).due.keys()
}

fn any_but_a_rejection() -> Answer? { each(some(Answer.accepted), some(:queried("")), none) }

test "accepted and open filings count against their licenses, wherever those are listed" {
  entries = [
    filed_entry("A", 5, "K"),
    settled_entry("A", any_but_a_rejection()),
    filed_entry("B", 7),
  ]
  licenses = [cheese_license("NEW", 9), cheese_license("L", 9), cheese_license("K", 5)]
  expect ledger_after(entries, licenses).free == [9, 2, 0]
}

test "a license that's missing or too small for them is refused" {
  entries = [filed_entry("A", 5), settled_entry("A", any_but_a_rejection()), filed_entry("B", 7)]
  expect ledger_after(entries, [cheese_license("L", 11)]) fails TooSmall { license: "L", .. }
  expect ledger_after(entries, [cheese_license("K", 99)]) fails Invalid {
    message: "license L isn't listed, but A was filed on it",
  }
}

test "a license that only a rejected filing used may be dropped" {
  expect ledger_after([filed_entry("A", 5), settled_entry("A", :rejected(""))], []).filings
    .is_empty()
}

test "a consignment that's accepted or open isn't due, and is refused if it has changed" {
  entries = [filed_entry("C0", 5), settled_entry("C0", any_but_a_rejection())]
  expect due_ids(entries, cheese_consignments([5, 5])) == ["C1"]
  expect due_ids(entries, cheese_consignments([6, 5])) fails Invalid { .. }
}

test "a rejected consignment is due if it has changed since its last filing" {
  rejected = settled_entry("C0", :rejected(""))
  entries = [filed_entry("C0", 5), rejected, filed_entry("C0", 6), rejected]
  expect due_ids(entries, cheese_consignments([6])).is_empty()
  expect due_ids(entries, cheese_consignments([5])) == ["C0"]
}

test "naming a consignment only makes it due if it was rejected" {
  entries = [
    filed_entry("C0", 5),
    filed_entry("C1", 5),
    settled_entry("C0", any_but_a_rejection()),
    settled_entry("C1", :rejected("")),
  ]
  expect due_ids(entries, cheese_consignments([5, 5, 5]), ["C0", "C1", "C2"]) == ["C1", "C2"]
}

test "the order of rows is no change, but any field is, and so is a row that's repeated" {
  (tea, rice) = (line_of("TEA", 1), line_of("RICE", 1))
  expect are_same_lines([tea, rice, tea], [rice, tea, tea])
  expect not are_same_lines([tea, rice, tea], [rice, tea, rice])
  expect not are_same_lines([tea], [tea, tea])
  for changed in [
    Line { ..tea, origin: "IN" },
    Line { ..tea, quantity: 2 },
    Line { ..tea, value: 100.01 },
    Line { ..tea, needs_license: false },
  ] {
    expect not are_same_lines([tea], [changed])
  }
}

fn tea_rows(quantities: [PositiveQuantity]) -> List<Line> {
  quantities.map(quantity => line_of("TEA", quantity, 0))
}

test "rows are unchanged if they're the filed lines, either as they stand or merged" {
  rice: List<Line> = [line_of("RICE", 1)]
  rows = tea_rows([1]) + rice + tea_rows([4])
  expect is_unchanged(rows, rice + tea_rows([4, 1]))
  expect is_unchanged(rows, rice + tea_rows([5]))
  expect not is_unchanged(rows, rice + tea_rows([6]))
}

test "the filed lines are never merged for the comparison, and nor are just some of the rows" {
  expect not is_unchanged(tea_rows([5]), tea_rows([1, 4]))
  expect not is_unchanged(tea_rows([2, 3]), tea_rows([1, 4]))
  expect not is_unchanged(tea_rows([1, 2, 2]), tea_rows([1, 4]))
}

test "rows that are too large to merge are compared as they stand" {
  most = Int.max_value()
  expect is_unchanged(tea_rows([most, 1]), tea_rows([1, most]))
  expect not is_unchanged(tea_rows([most, 1]), tea_rows([most]))
}

test "a row that comes to need a license changes a merged filing that had none" {
  free = Line { ..line_of("TEA", 1, 0), needs_license: false }
  filed = [Line { ..free, quantity: 2 }]
  expect is_unchanged([free, free], filed)
  expect not is_unchanged([free, Line { ..free, needs_license: true }], filed)
}

test "a consignment that was filed merged isn't due, whatever the answer was" {
  answer = each(some(Answer.accepted), some(:queried("")), some(:rejected("")), none)
  rows: List<Line> = [line_of("CHEESE", 2, 30), line_of("CHEESE", 3, 70)]
  entries = [filed_entry("A", 5), settled_entry("A", answer)]
  expect due_ids(entries, [Consignment { id: "A", lines: rows }]).is_empty()
}

test "a saved line whose parts don't add up is refused" {
  lines: List<SavedLine> = [SavedLine { line: line_of("CHEESE", 5), parts: [] }]
  expect ledger_after([:filed(Filed { consignment: "A", lines })], []) fails Invalid { .. }
}

// Returns the answer that A's second filing ends up with, and how many entries that took.
fn decide(second: Answer?, filing: Int, answer: Answer) -> (Answer?, Int) {
  var history = history_of([
    filed_entry("A", 5),
    settled_entry("A", :rejected("first")),
    filed_entry("A", 5),
    settled_entry("A", second),
  ])
  entries = apply_decisions(edit history, [Decision { consignment: "A", filing, answer }])
  (history.latest["A"].answer, entries.size)
}

test "a decision settles an open filing" {
  answer = each(Answer.accepted, :rejected("late"))
  expect decide(each(some(Answer.queried("")), none), 2, answer) == (answer, 1)
}

test "a decision that repeats an answer changes nothing, not even its note or a later filing" {
  expect decide(:accepted, 2, :accepted) == (:accepted, 0)
  expect decide(:rejected("second"), 2, :rejected("other")) == (:rejected("second"), 0)
  expect decide(none, 1, :rejected("")) == (none, 0)
}

test "a decision that contradicts an answer is refused" {
  expect decide(:accepted, 2, :rejected("")) fails Invalid {
    message: "--decisions contradicts filing 2 of A, which was accepted",
  }

  expect decide(:rejected(""), 2, :accepted) fails Invalid { .. }
  expect decide(each(some(Answer.accepted), none), 1, :accepted) fails Invalid {
    message: "--decisions contradicts filing 1 of A, which was rejected",
  }
}

test "a decision on a filing that was never made is refused" {
  expect decide(none, each(-1, 0, 3), :rejected("")) fails Invalid { .. }
}
