// Why the backlog can pass over consignments without planning them again.
part of backlog

proof fn filing_readies_nothing(before: Ledger, after: Ledger) {
  require only_gained_filings(before, after)
  claim every consignment: Consignment {
    if is_ready(consignment, after) { is_ready(consignment, before) }
  }
}

// The shortage has every license that the placement draws on, so it sees the whole overdraft.
proof fn overdraft_meets_shortage(placement: Placement, free: [Quantity], shortage: Shortage) {
  require every license, before in shortage.was_free { free.get(license) == before }
  require every draws in placement.lines {
    every draw in draws { shortage.was_free.has(draw.license) }
  }

  require placement.overdraft(free) >= shortage.missing
  claim shortage.is_met_by(placement)

  entries = shortage.was_free.entry_list()
  prove every license in 0..free.size {
    shortage.was_free.has(license) or placement.drawn_on(license) == 0
  }

  overdraft_by_entry(placement, free, entries, free.size)
}

proof fn overdraft_by_entry(
  placement: Placement,
  free: [Quantity],
  entries: [MapEntry<Size, Quantity>],
  count: Int,
) {
  require 0 <= count <= free.size
  require every was in entries { free.get(was.key) == was.value }
  require every license in 0..free.size {
    placement.drawn_on(license) == 0 or any was in entries { was.key == license }
  }

  claim range_list(0, count)
      .sum(license => max(placement.drawn_on(license) - (free.get(license) else 0), 0))
    <= entries.sum(was => if was.key < count {
      max(placement.drawn_on(was.key) - was.value, 0)
    } else {
      0
    })

  if count > 0 { overdraft_by_entry(placement, free, entries, count - 1) }
}
