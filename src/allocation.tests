fn asks(quantity: Quantity, licenses: [Size]) -> Request { Request { quantity, licenses } }

fn Allocation.drawn(self, line: Size) -> List<Int> {
  @shares[line].draws.map(draw => Int(draw.quantity))
}

test "a line empties each license before it uses the next" {
  allocation = allocate([asks(40, [1, 2, 0])], [50, 30, 50])
  expect allocation.drawn(0) == [30, 10, 0]
  expect allocation.left == [50, 0, 40]
}

test "a line goes short of what earlier lines took" {
  allocation = allocate([asks(40, [0]), asks(25, [0])], [50])
  expect allocation.shares.map(share => share.missing) == [0, 15]
}

test "a line that has a choice makes room for one that has none" {
  allocation = allocate([asks(10, [0, 1]), asks(6, [0])], [10, 10])
  expect allocation.drawn(0) == [4, 6] and allocation.drawn(1) == [6]
  expect allocation.left == [0, 4]
}

test "room is made through several lines" {
  allocation = allocate([asks(5, [1, 2]), asks(5, [0, 1]), asks(5, [0])], [5, 5, 5])
  expect [0, 1, 2].map(line => allocation.drawn(line)) == [[0, 5], [0, 5], [5]]
}

test "the largest quantities move in one step" {
  most = Int.max_value()
  expect allocate([asks(most, [0, 1]), asks(most, [0])], [most, most]).left == [0, 0]
}

type Few = Int where 0 <= it <= 9
data SmallRequest { quantity: Few, can_use: [Bool; 4] }
type SmallRequests = List<SmallRequest> where it.size <= 6

fn SmallRequest.request(self) -> Request {
  licenses: List<Size> = [0, 1, 2, 3]
  asks(@quantity, licenses.filter(license => @can_use[license]))
}

// By Hall's theorem, the least that can be missing is the most by which any group of lines asks for
// more than all of their licenses have.
fn least_missing(requests: [SmallRequest], free: [Few; 4]) -> Int {
  var worst = 0
  for mask in 0..1 << requests.size {
    var group = List<SmallRequest>(), supply = 0
    for line, request in requests {
      if ((mask >> line) & 1) == 1 { group.push(request) }
    }

    for license, quantity in free {
      if group.any(request => request.can_use[license]) { supply += quantity }
    }

    worst = max(worst, group.sum(request => request.quantity) - supply)
  }

  worst
}

test "no other allocation leaves less missing" (requests: SmallRequests, free: [Few; 4]) {
  allocation = allocate(requests.map(small => small.request()), free.map(few => Quantity(few)))
  expect allocation.shares.sum(share => share.missing) == least_missing(requests, free)
}
