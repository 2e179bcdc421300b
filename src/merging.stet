// Makes one line of a consignment's rows that have the same product and origin.
import ./cargo { Consignment, Line, Money }
import ./invalid { Invalid }

// A product and an origin.
type Goods = (Text, Text)

spec fn is_of(line: Line, goods: Goods) -> Bool { (line.product, line.origin) == goods }

spec fn quantity_of(lines: [Line], goods: Goods) -> Int {
  lines.sum(line => if is_of(line, goods) { line.quantity } else { 0 })
}

spec fn cents_of(lines: [Line], goods: Goods) -> Int {
  lines.sum(line => if is_of(line, goods) { line.value.units } else { 0 })
}

spec fn needs_license(lines: [Line], goods: Goods) -> Bool {
  any line in lines { is_of(line, goods) and line.needs_license }
}

// The lines are in the order of their first rows. Returns none if a sum is too large for a line.
pub fn merge_rows(rows: [Line]) -> List<Line>? {
  // Merging never changes the total quantity or value of any product from any origin.
  claim if result is some(merged) {
    every goods: Goods {
      quantity_of(merged, goods) == quantity_of(rows, goods)
        and cents_of(merged, goods) == cents_of(rows, goods)
    }
  }

  // Goods need a license afterward if, and only if, a row said that they do.
  claim if result is some(merged) {
    every goods: Goods { needs_license(merged, goods) == needs_license(rows, goods) }
  }

  // No goods are on two lines.
  claim if result is some(merged) {
    every at, line in merged {
      every earlier in merged[..at] { not is_of(earlier, (line.product, line.origin)) }
    }
  }

  claim if result is none {
    any goods: Goods {
      max(quantity_of(rows, goods), cents_of(rows, goods)) > Int.max_value()
    }
  }

  var lines = Map<Goods, Line>()
  for at, row in rows {
    invariant every key, line in lines { is_of(line, key) }
    invariant every key: Goods {
      quantity_of(lines.values(), key) == quantity_of(rows[..at], key)
        and cents_of(lines.values(), key) == cents_of(rows[..at], key)
    }

    invariant every key: Goods {
      if lines.get(key) is some(line) {
        line.quantity == quantity_of(rows[..at], key)
          and line.value.units == cents_of(rows[..at], key)
          and line.needs_license == needs_license(rows[..at], key)
      } else {
        every done in rows[..at] { not is_of(done, key) }
      }
    }

    goods: Goods = (row.product, row.origin)
    lines[goods] = if lines.get(goods) is some(line) { try add_row(line, row) } else { row }
  }

  lines.values()
}

fn add_row(line: Line, row: Line) -> Line? {
  Line {
    ..line,
    quantity: try line.quantity.checked_add(row.quantity),
    value: try Money(line.value).checked_add(row.value),
    // Going by the first row alone could file a later one's goods without their license.
    needs_license: line.needs_license or row.needs_license,
  }
}

pub fn merge_manifest(manifest: [Consignment]) -> List<Consignment> {
  claim fails == any consignment in manifest { merge_rows(consignment.lines) is none }

  // Each consignment keeps its place, and has just its own rows.
  claim if succeeds {
    result.size == manifest.size and every at, consignment in manifest {
      result[at].id == consignment.id and merge_rows(consignment.lines) == result[at].lines
    }
  }

  var merged = List<Consignment>()
  for consignment in manifest {
    id = consignment.id
    lines = merge_rows(consignment.lines) else fail Invalid {
      message: "the rows of {id} can't be merged, as a quantity or a value would be too large",
    }

    merged.push(Consignment { id, lines })
  }

  merged
}
