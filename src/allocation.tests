fn asks(quantity: Quantity, licenses: [Size]) -> Request { Request { quantity, licenses } }

fn Allocation.drawn(self, line: Size) -> List<Int> {
  @shares[line].draws.map(draw => Int(draw.quantity))
}

test "a line empties each license before it uses the next" {
  allocation = allocate([asks(40, [1, 2, 0])], [50, 30, 50])
  expect allocation.drawn(0) == [30, 10, 0]
  expect allocation.left == [50, 0, 40]
}

test "a line goes short of what earlier lines took" {
  allocation = allocate([asks(40, [0]), asks(25, [0])], [50])
  expect allocation.shares.map(share => share.missing) == [0, 15]
}
