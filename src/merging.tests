import ./drawn { SmallLine }
import ./samples { line_of }

test "rows of the same product and origin are one line, where the first of them stands" {
  (tea, rice) = (line_of("TEA", 1, 0.10), line_of("RICE", 20, 2))
  indian_tea = Line { ..tea, origin: "IN" }
  expect merge_rows([tea, rice, indian_tea, rice, line_of("TEA", 4, 0.95), tea])
    == [line_of("TEA", 6, 1.15), line_of("RICE", 40, 4), indian_tea]
}

test "a merged line needs a license if any of its rows does, whichever comes first" {
  (first, second) = (each(false, true), each(false, true))
  tea = line_of("TEA", 1)
  expect merge_rows([Line { ..tea, needs_license: first }, Line { ..tea, needs_license: second }])
    == [Line { ..line_of("TEA", 2, 200), needs_license: first or second }]
}

const most = Int.max_value()

test "a sum may be as large as a row can be, and no larger" {
  nearly_full = line_of("TEA", most - 1, Money.units(most - 1))
  expect merge_rows([nearly_full, line_of("TEA", 1, 0.01)])
    == [line_of("TEA", most, Money.units(most))]
  expect merge_rows([nearly_full, line_of("TEA", 2, 0.01)]) is none
  expect merge_rows([nearly_full, line_of("TEA", 1, 0.02)]) is none
}

test "rows of different consignments are never merged" {
  full = line_of("TEA", most)
  manifest = [Consignment { id: "B", lines: [full] }, Consignment { id: "A", lines: [full] }]
  expect merge_manifest(manifest) == manifest
}

// This goes by the owner's words, and has to share no code with the program.
fn slow_merge(rows: [Line]) -> List<Line> {
  var lines = List<Line>()
  for row in rows {
    if lines.any(line => line.product == row.product and line.origin == row.origin) { continue }
    same = rows.filter(other => other.product == row.product and other.origin == row.origin)
    lines.push(Line {
      ..row,
      quantity: same.sum(other => Int(other.quantity)),
      value: Money.units(same.sum(other => other.value.units)),
      needs_license: same.any(other => other.needs_license),
    })
  }

  lines
}

test "drawn rows are merged as a slow model merges them" (drawn: List<SmallLine>) {
  rows = drawn.map(small => small.line())
  expect merge_rows(rows) == slow_merge(rows)
}
