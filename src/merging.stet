// Makes one line of a consignment's rows that have the same product and origin.
import ./cargo { Consignment, Line, Money }
import ./input { Invalid }

// A product and an origin.
type Goods = (Text, Text)

// The lines are in the order of their first rows. Returns none if a sum is too large for a line.
pub fn merge_rows(rows: [Line]) -> List<Line>? {
  var lines = Map<Goods, Line>()
  for row in rows {
    goods: Goods = (row.product, row.origin)
    lines[goods] = if lines.get(goods) is some(line) { try add_row(line, row) } else { row }
  }

  lines.values()
}

fn add_row(line: Line, row: Line) -> Line? {
  Line {
    ..line,
    quantity: try line.quantity.checked_add(row.quantity),
    value: try Money(line.value).checked_add(row.value),
    // Going by the first row alone could file a later one's goods without their license.
    needs_license: line.needs_license or row.needs_license,
  }
}

pub fn merge_manifest(manifest: [Consignment]) -> List<Consignment> {
  var merged = List<Consignment>()
  for consignment in manifest {
    id = consignment.id
    lines = merge_rows(consignment.lines) else fail Invalid {
      message: "the rows of {id} can't be merged, as a quantity or a value would be too large",
    }

    merged.push(Consignment { id, lines })
  }

  merged
}
