// Decides which consignment to file next: the first in the manifest that the licenses can cover.
import ./allocation { Allocation }
import ./cargo { Consignment, Quantity }
import ./customs { Answer }
import ./declaration { Declaration }
import ./ledger { Ledger }

// How much a consignment was missing when it was last tried, and what its licenses had free then.
data Shortage { missing: i128, was_free: Map<Size, Quantity> }

fn Shortage.new(plan: Allocation, free: [Quantity]) -> Shortage {
  var shortage = Shortage { missing: 0, was_free: Map() }
  for share in plan.shares {
    shortage.missing += share.missing
    for draw in share.draws { shortage.was_free[draw.license] = free[draw.license] }
  }

  shortage
}

// A consignment can't fit until its licenses have gained all that it was missing. Testing that is
// far cheaper than planning every waiting consignment again after each rejection.
fn Shortage.may_be_over(self, free: [Quantity]) -> Bool {
  var gained: i128 = 0
  for license, before in @was_free { gained += max(free[license] - before, 0) }
  gained >= @missing
}

type Progress = untried | short(Shortage) | filed
data Entry { consignment: Consignment, progress: Progress = :untried }

pub type Backlog {
  pub readonly ledger: Ledger,
  entries: List<Entry>,
  cursor: Size = 0,  // No entry before this one can be filed until there's a rejection.
  in_flight: Size = 0,
}

pub fn Backlog.new(consignments: [Consignment], take ledger: Ledger) -> Backlog {
  Backlog { ledger, entries: consignments.map(consignment => Entry { consignment }) }
}

pub type Step = send(Declaration) | stop

// Reserves the next filing, which the caller has to send and then `settle`. Returns none if there's
// nothing to send now, but an answer that's still awaited could change that.
pub fn Backlog.next(edit self) -> Step? {
  while @cursor < @entries.size {
    @cursor += 1
    if @entries[@cursor - 1].reserve(edit @ledger) is some(declaration) {
      @in_flight += 1
      return :send(declaration)
    }
  }

  if @in_flight == 0 { :stop } else { none }
}

fn Entry.reserve(edit self, edit ledger: Ledger) -> Declaration? {
  match @progress {
    :untried => {}
    :short(shortage) => if not shortage.may_be_over(ledger.free) { return none }
    :filed => return none
  }

  match ledger.reserve(@consignment) {
    :made(declaration) => {
      @progress = :filed
      declaration
    }
    :short(plan) => {
      @progress = :short(Shortage(plan, ledger.free))
      none
    }
  }
}

// Ends the wait for a filing. Without an answer it keeps its quantities, since customs may have
// accepted it.
pub fn Backlog.settle(edit self, consignment: Str, answer: Answer?) {
  claim answer is some(:rejected(_)) or @ledger.free == old @ledger.free

  @in_flight -= 1
  given = answer else return
  @ledger.record(consignment, given)
  if given is :rejected(_) { @cursor = 0 }
}

pub fn Backlog.current_ledger(self) -> Ledger { @ledger }
