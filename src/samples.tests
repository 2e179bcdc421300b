// Short ways for tests to build cargo, licenses and a record's entries.
import time { Date }
import ./cargo { Consignment, License, Line, PositiveQuantity, Quantity, Value }
import ./customs { Answer }
import ./history { Entry, Filed, History, SavedLine, SavedPart, Settled }

pub const today = Date { year: 2027, month: 3, day: 1 }

pub fn line_of(product: Str, quantity: PositiveQuantity, value: Value = 100) -> Line {
  Line { product, origin: "CH", quantity, value, needs_license: true }
}

pub fn license_for(id: Str, products: [Text], quantity: Quantity, days_left: Int = 30) -> License {
  expires = today.plus_days(days_left) else panic("a test's dates are near today")
  License { id, products: Set.of(products), origins: Set.of(["CH"]), quantity, expires }
}

// Returns consignments of cheese, named C0, C1 and so on.
pub fn cheese_consignments(quantities: [PositiveQuantity]) -> List<Consignment> {
  List.filled_by(quantities.size, at => Consignment {
    id: "C{at}",
    lines: [line_of("CHEESE", quantities[at])],
  })
}

// One line of cheese, which is all on one license.
pub fn filed_entry(id: Str, quantity: PositiveQuantity, license: Str = "L") -> Entry {
  line = line_of("CHEESE", quantity)
  parts: List<SavedPart> = [SavedPart { license, quantity, value: line.value }]
  :filed(Filed { consignment: id, lines: [SavedLine { line, parts }] })
}

pub fn settled_entry(id: Str, answer: Answer?) -> Entry {
  :settled(Settled { consignment: id, answer })
}

pub fn history_of(entries: [Entry]) -> History {
  var history = History()
  for entry in entries { expect history.add(entry) }
  history
}
