import ./samples { filed_entry, history_of, settled_entry }

test "a filing is interrupted until an entry says how its wait ended" {
  var history = history_of([filed_entry("A", 5)])
  expect history.latest["A"].is_interrupted and history.latest["A"].is_open()
  expect history.add(settled_entry("A", none))
  expect not history.latest["A"].is_interrupted and history.latest["A"].is_open()
}

test "each consignment's filings are numbered from 1" {
  history = history_of([
    filed_entry("A", 5),
    filed_entry("B", 5),
    settled_entry("A", :rejected("")),
    filed_entry("A", 6),
  ])
  expect history.latest.map((id, filing) => (id, filing.number, filing.position))
    == [("A", 2, 2), ("B", 1, 1)]
}

test "a consignment can't be filed again unless it was rejected" {
  answer = each(some(Answer.accepted), some(:queried("")), none)
  var history = history_of([filed_entry("A", 5), settled_entry("A", answer)])
  expect not history.add(filed_entry("A", 5))
}

test "it knows each license that was drawn on, even by a filing that has been replaced" {
  history = history_of([
    filed_entry("A", 5, license: "OLD"),
    settled_entry("A", :rejected("")),
    filed_entry("A", 5, license: "NEW"),
  ])
  expect history.licenses == Set.of(["OLD", "NEW"])
}

test "only an open filing can be settled" {
  answer = each(Answer.accepted, :rejected(""))
  var history = history_of([filed_entry("A", 5), settled_entry("A", answer)])
  expect not history.add(settled_entry("A", :accepted))
  expect not history.add(settled_entry("B", :accepted))
}

test "an entry reads back as it was saved" (entry: Entry) {
  expect json.decode_saved<Entry>(json.encode(entry)) == entry
}
