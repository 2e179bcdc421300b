// Shares out the licenses' free quantities among the lines of one consignment.
part proofs/allocation

import ./cargo { Quantity }

// A license is named by its position in the list of licenses.
pub data Draw { license: Size, quantity: Quantity }

// What one line asks for. Its licenses are in the order in which it should use them.
pub data Request { quantity: Quantity, licenses: List<Size> }

// What a line has been given. It has a draw, which may be 0, for each license of its request.
pub data Share { request: Request, missing: Quantity, draws: List<Draw> }

pub spec fn drawn_on(draws: [Draw], license: Int) -> Int {
  draws.sum(draw => if draw.license == license { draw.quantity } else { 0 })
}

pub spec fn Share.fits_request(self) -> Bool {
  @draws.sum(draw => draw.quantity) + @missing == @request.quantity
    and @draws.size == @request.licenses.size
    and every at, draw in @draws { draw.license == @request.licenses[at] }
}

// Says that the line has only passed over licenses that have nothing left.
pub spec fn Share.draws_in_order(self, left: [Quantity]) -> Bool {
  every at, draw in @draws {
    every later in at + 1..@draws.size {
      @draws[later].quantity == 0 or left.get(draw.license) == 0
    }
  }
}

spec fn Share.has_all_it_can_take(self, left: [Quantity]) -> Bool {
  @missing == 0 or every draw in @draws { left.get(draw.license) == 0 }
}

pub type Allocation { pub readonly left: List<Quantity>, pub readonly shares: List<Share> = [] }
  claim every share in @shares { share.fits_request() }
  claim every share in @shares { share.draws_in_order(@left) }
  claim every share in @shares { share.has_all_it_can_take(@left) }

// What's left of a license, and all that has been drawn on it.
pub spec fn Allocation.total(self, license: Int) -> Int {
  (@left.get(license) else 0) + @shares.sum(share => drawn_on(share.draws, license))
}

pub spec fn Allocation.missing(self) -> Int { @shares.sum(share => share.missing) }

// Any way at all to put lines on licenses, whatever those have free. It has each line's draws.
pub data Placement { lines: List<List<Draw>> }

pub spec fn Placement.drawn_on(self, license: Int) -> Int {
  @lines.sum(draws => drawn_on(draws, license))
}

// Says that each request gets all of its quantity, from its own licenses.
pub spec fn Placement.meets(self, requests: [Request]) -> Bool {
  @lines.size == requests.size and every at, request in requests {
    @lines[at].sum(draw => draw.quantity) == request.quantity
      and every draw in @lines[at] { request.licenses.has(draw.license) }
  }
}

// How much it takes beyond what's free, over all the licenses.
pub spec fn Placement.overdraft(self, free: [Quantity]) -> Int {
  range_list(0, free.size).sum(license => max(@drawn_on(license) - (free.get(license) else 0), 0))
}

// Returns a share for each request, with as little missing as is possible. `free` has the quantity
// that each license can give.
pub fn allocate(requests: [Request], free: [Quantity]) -> Allocation {
  claim result.left.size == free.size and result.shares.size == requests.size
  claim every at, share in result.shares { share.request == requests[at] }
  claim every license in 0..free.size { result.total(license) == free[license] }

  // There's no better way: any that met the requests would overdraw by all that's missing here.
  claim every other: Placement {
    if other.meets(requests) { other.overdraft(free) >= result.missing() }
  }

  var allocation = Allocation { left: free }
  for request in requests { allocation.add(request) }
  while allocation.find_chain() is some(chain) {
    for handover in chain.handovers { allocation.hand_over(handover, chain.quantity) }
  }

  allocation
}

pub fn Allocation.is_complete(self) -> Bool { @shares.all(share => share.missing == 0) }

fn Allocation.add(edit self, request: Request) {
  claim @left.size == old @left.size
  claim @shares.map(share => share.request) == (old @shares).map(share => share.request) + [request]
  claim every license in 0..@left.size { @total(license) == (old self).total(license) }

  draws = request.licenses.map(license => Draw { license, quantity: 0 })
  var share = Share { request, missing: request.quantity, draws }
  share.fill(edit @left)
  @shares.push(share)
}

// Takes what's missing from the line's licenses, in order, as far as they go.
fn Share.fill(edit self, edit left: List<Quantity>) {
  proved require @fits_request() and @draws_in_order(left)
  claim @fits_request() and @draws_in_order(left) and @has_all_it_can_take(left)
  claim @request == old @request and left.size == old left.size
  claim every license in 0..left.size { left[license] <= (old left)[license] }
  claim every license in 0..left.size {
    left[license] + drawn_on(@draws, license) == (old left)[license] + drawn_on(old @draws, license)
  }

  for at in 0..@draws.size {
    invariant @missing == 0 or every done in 0..at { left.get(@draws[done].license) == 0 }

    license = @draws[at].license
    taken = min(@missing, left[license])
    @draws[at].quantity += taken
    left[license] -= taken
    @missing -= taken
  }
}

// ## Making room
// An early line may have emptied the only license that a later one can use, though it had others
// to choose from. It then hands some over, and makes that up elsewhere, perhaps by a further
// handover. This is the Edmonds-Karp method for a maximum flow.

data Slot { line: Size, draw: Size }

// Both slots are draws on the same license.
data Handover { giver: Slot, taker: Slot }

// Leads from a line that's short to a line that has a license with something left.
data Chain { handovers: List<Handover>, quantity: Quantity }

// Returns a shortest chain.
fn Allocation.find_chain(self) -> Chain? {
  claim if result is none { @is_best() }

  var queue = Deque<Size>()
  for line, share in @shares {
    invariant every done in 0..line { @shares[done].missing == 0 or queue.items().has(done) }

    if share.missing > 0 { queue.push_back(line) }
  }

  var unvisited = @slots_by_license(), reached_by = Map<Size, Handover>()
  while queue.pop_front() is some(line) {
    invariant @can_find_the_rest(reached_by, unvisited)
    invariant @has_searched_all_but(queue.items(), reached_by, unvisited)

    for at, draw in @shares[line].draws {
      invariant @can_find_the_rest(reached_by, unvisited)
      invariant @has_searched_all_but(queue.items() + [line], reached_by, unvisited)
      invariant every done in @shares[line].draws[..at] { @is_dead_end(done.license, unvisited) }

      room = @left[draw.license]
      if room > 0 { return @trace_chain(line, room, reached_by) }

      givers = unvisited.swap_remove(draw.license) else continue
      spec had_reached = reached_by
      for count, giver in givers {
        invariant @has_searched_all_but(queue.items() + [line], reached_by, unvisited)
        invariant every other in 0..@shares.size {
          reached_by.has(other) or not had_reached.has(other)
        }

        invariant every done in givers[..count] { @is_reached(done.line, reached_by) }

        if @shares[giver.line].missing > 0 or reached_by.has(giver.line) { continue }
        reached_by[giver.line] = Handover { giver, taker: Slot { line, draw: at } }
        queue.push_back(giver.line)
      }
    }
  }

  proof bottleneck_is_best(self, license => @is_dead_end(license, unvisited))
  none
}

// Lists the draws that have something to hand over.
fn Allocation.slots_by_license(self) -> Map<Size, List<Slot>> {
  claim every line, share in @shares { is_listed(line, share.draws, result) }

  var slots = Map<Size, List<Slot>>()
  for line, share in @shares {
    invariant every done in 0..line { is_listed(done, @shares[done].draws, slots) }

    for at, draw in share.draws {
      invariant every done in 0..line { is_listed(done, @shares[done].draws, slots) }
      invariant is_listed(line, share.draws[..at], slots)

      if draw.quantity > 0 {
        slots.get_or_insert(draw.license, []).push(Slot { line, draw: at })
      }
    }
  }

  slots
}

fn Allocation.trace_chain(
  self,
  last: Size,
  room: Quantity,
  reached_by: Map<Size, Handover>,
) -> Chain {
  var handovers = List<Handover>(), quantity = room, line = last
  while reached_by.get(line) is some(handover) {
    handovers.push(handover)
    quantity = min(quantity, @shares[line].draws[handover.giver.draw].quantity)
    line = handover.taker.line
  }

  Chain { handovers: handovers.reversed(), quantity: min(quantity, @shares[line].missing) }
}

fn Allocation.hand_over(edit self, handover: Handover, quantity: Quantity) {
  require handover.giver.line != handover.taker.line
  require @license_at(handover.giver) == @license_at(handover.taker)
  claim @left.size == old @left.size
  claim @shares.map(share => share.request) == (old @shares).map(share => share.request)
  claim every license in 0..@left.size { @total(license) == (old self).total(license) }

  Handover { giver, taker } = handover
  @shares[taker.line].missing -= quantity
  @shares[taker.line].draws[taker.draw].quantity += quantity
  @shares[giver.line].draws[giver.draw].quantity -= quantity
  @shares[giver.line].missing += quantity
  @shares[giver.line].fill(edit @left)
}

fn Allocation.license_at(self, slot: Slot) -> Size { @shares[slot.line].draws[slot.draw].license }
