import ./cargo { PositiveQuantity }
import ./samples { cheese_consignments, license_for, today }

// The consignments share one license for 100.
fn backlog_of(quantities: [PositiveQuantity]) -> Backlog {
  Backlog(cheese_consignments(quantities), Ledger([license_for("L", ["CHEESE"], 100)], today))
}

fn Backlog.send_all(edit self) -> Text {
  var sent = List<Text>()
  while @next() is some(:send(declaration)) { sent.push(declaration.consignment) }
  sent.join(" ")
}

test "a consignment that doesn't fit lets later ones go ahead" {
  var backlog = backlog_of([70, 40, 30])
  expect backlog.send_all() == "C0 C2"
}

test "what a rejection gives back goes to those that wait, in the manifest's order" {
  var backlog = backlog_of([100, 60, 50, 40])
  expect backlog.send_all() == "C0"
  backlog.settle("C0", :rejected(""))
  expect backlog.send_all() == "C1 C3"
}

test "a consignment is filed once several rejections have given back just enough" {
  var backlog = backlog_of([45, 45, 100])
  expect backlog.send_all() == "C0 C1"
  backlog.settle("C1", :rejected(""))
  expect backlog.send_all() == ""
  backlog.settle("C0", :rejected(""))
  expect backlog.send_all() == "C2"
}

test "the work stops only when no answer is awaited" {
  var backlog = backlog_of([100, 1])
  expect backlog.send_all() == "C0"
  expect backlog.next() is none
  backlog.settle("C0", each(some(Answer.accepted), some(:queried("")), none))
  expect backlog.next() is some(:stop)
}
