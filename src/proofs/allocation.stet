// Why an allocation can't be bettered once there's no chain. This is the max-flow min-cut theorem.
part of allocation

// Says that the allocation was made from these quantities.
spec fn Allocation.is_out_of(self, free: [Quantity]) -> Bool {
  @left.size == free.size and every license in 0..free.size { @total(license) == free[license] }
}

spec fn Allocation.requests(self) -> [Request] { @shares.map(share => share.request) }

// Says that whatever met the requests would overdraw the licenses by all that's missing here.
spec fn Allocation.is_best(self) -> Bool {
  every free: List<Quantity> {
    every other: Placement {
      if @is_out_of(free) and other.meets(@requests()) { other.overdraft(free) >= @missing() }
    }
  }
}

// ## The search for a chain

// Says that the line can be found in `slots` under each license that it has something of.
spec fn is_listed(line: Int, draws: [Draw], slots: Map<Size, List<Slot>>) -> Bool {
  every draw in draws {
    if draw.quantity > 0 {
      slots.get(draw.license) is some(listed) and any slot in listed { slot.line == line }
    }
  }
}

// The search starts from the lines that are short.
spec fn Allocation.is_reached(self, line: Size, reached_by: Map<Size, Handover>) -> Bool {
  line < @shares.size and (@shares[line].missing > 0 or reached_by.has(line))
}

// Says that the license is empty, and that the search has reached every line that has some of it.
spec fn Allocation.is_dead_end(self, license: Int, unvisited: Map<Size, List<Slot>>) -> Bool {
  0 <= license < @left.size and @left[license] == 0 and not unvisited.has(license)
}

spec fn Allocation.can_find_the_rest(
  self,
  reached_by: Map<Size, Handover>,
  unvisited: Map<Size, List<Slot>>,
) -> Bool {
  every line, share in @shares {
    @is_reached(line, reached_by) or is_listed(line, share.draws, unvisited)
  }
}

spec fn Allocation.has_searched_all_but(
  self,
  pending: [Size],
  reached_by: Map<Size, Handover>,
  unvisited: Map<Size, List<Slot>>,
) -> Bool {
  every line, share in @shares {
    if @is_reached(line, reached_by) and not pending.has(line) {
      every draw in share.draws { @is_dead_end(draw.license, unvisited) }
    }
  }
}

// ## Bottlenecks

// A bottleneck is a group of empty licenses. A line that's short, or that has anything from the
// group, can use no license outside it.
spec fn Allocation.is_bottleneck(self, in_group: fn(Int) -> Bool) -> Bool {
  (every license: Int {
    if in_group(license) { @left.get(license) == 0 }
  })
    and every share in @shares {
      if share.missing > 0
          or any draw in share.draws { draw.quantity > 0 and in_group(draw.license) } {
        every draw in share.draws { in_group(draw.license) }
      }
    }
}

proof fn bottleneck_is_best(allocation: Allocation, in_group: fn(Int) -> Bool) {
  require allocation.is_bottleneck(in_group)
  claim allocation.is_best()

  prove every free: List<Quantity> {
    every other: Placement {
      if allocation.is_out_of(free) and other.meets(allocation.requests()) {
        other.overdraft(free) >= allocation.missing()
      }
    }
  } by {
    bottleneck_is_overdrawn(allocation, in_group, free, other)
  }
}

// The other placement takes all that the allocation took from the group, which is all that it had,
// and what's missing on top of that.
proof fn bottleneck_is_overdrawn(
  allocation: Allocation,
  in_group: fn(Int) -> Bool,
  free: [Quantity],
  other: Placement,
) {
  require allocation.is_bottleneck(in_group)
  require allocation.is_out_of(free), other.meets(allocation.requests())
  claim other.overdraft(free) >= allocation.missing()

  ours = allocation.shares.map(share => share.draws)
  lines_by_license(ours, free.size, in_group)
  lines_by_license(other.lines, free.size, in_group)
  prove every at, share in allocation.shares {
    drawn_within(other.lines[at], free.size, in_group)
      >= drawn_within(share.draws, free.size, in_group) + share.missing
  }

  prove other.lines.sum(draws => drawn_within(draws, free.size, in_group))
    >= ours.sum(draws => drawn_within(draws, free.size, in_group)) + allocation.missing()
  prove every license in 0..free.size {
    if in_group(license) { ours.sum(draws => drawn_on(draws, license)) == free[license] }
  }

  prove other.overdraft(free) >= range_list(0, free.size).sum(license => {
    if in_group(license) {
      other.drawn_on(license) - ours.sum(draws => drawn_on(draws, license))
    } else {
      0
    }
  })
}

// What's drawn on those of the first `count` licenses that are in the group.
spec fn drawn_within(draws: [Draw], count: Int, in_group: fn(Int) -> Bool) -> Int {
  draws.sum(draw => if draw.license < count and in_group(draw.license) { draw.quantity } else { 0 })
}

// What's drawn on a group can be added up license by license, or line by line.
proof fn lines_by_license(lines: [List<Draw>], count: Int, in_group: fn(Int) -> Bool) {
  require count >= 0
  claim range_list(0, count).sum(license => if in_group(license) {
    lines.sum(draws => drawn_on(draws, license))
  } else {
    0
  }) == lines.sum(draws => drawn_within(draws, count, in_group))

  if count > 0 {
    lines_by_license(lines, count - 1, in_group)

    // Each line gains what it draws on the last license.
    prove every draws in lines {
      drawn_within(draws, count, in_group)
        == drawn_within(draws, count - 1, in_group)
          + if in_group(count - 1) { drawn_on(draws, count - 1) } else { 0 }
    }
  }
}
