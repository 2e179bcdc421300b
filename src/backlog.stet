// Decides which consignment to file next: the first in the manifest that the licenses can cover.
part proofs/backlog

import ./allocation { Allocation, Placement, drawn_on }
import ./cargo { Consignment, License, Quantity }
import ./customs { Answer }
import ./declaration { Declaration }
import ./ledger { Filing, Ledger, fits_in, is_lawful }

// How much a consignment was missing when it was last tried, and what its licenses had free then.
data Shortage { missing: i128, was_free: Map<Size, Quantity> }

fn Shortage.new(plan: Allocation, free: [Quantity]) -> Shortage {
  claim result.missing == plan.missing()
  claim every license, before in result.was_free { free.get(license) == before }
  claim every share in plan.shares {
    every draw in share.draws { result.was_free.has(draw.license) }
  }

  var shortage = Shortage { missing: 0, was_free: Map() }
  for share in plan.shares {
    shortage.missing += share.missing
    for draw in share.draws { shortage.was_free[draw.license] = free[draw.license] }
  }

  shortage
}

// Says that the placement takes at least what was missing, on top of what was free.
spec fn Shortage.is_met_by(self, placement: Placement) -> Bool {
  @was_free.entry_list().sum(was => max(placement.drawn_on(was.key) - was.value, 0)) >= @missing
}

// A consignment can't fit until its licenses have gained all that it was missing. Testing that is
// far cheaper than planning every waiting consignment again after each rejection.
fn Shortage.may_be_over(self, free: [Quantity]) -> Bool {
  claim every placement: Placement {
    if @is_met_by(placement) and fits_in(placement, free) { result }
  }

  var gained: i128 = 0
  for license, before in @was_free { gained += max(free[license] - before, 0) }

  prove gained == @was_free.entry_list().sum(was => max((free.get(was.key) else 0) - was.value, 0))

  gained >= @missing
}

type Progress = untried | short(Shortage) | filed

// A consignment that this run is to file, and how far it has come.
data Candidate { consignment: Consignment, progress: Progress = :untried }

// Says that the candidate's progress is true to the ledger.
spec fn Candidate.is_accurate(self, ledger: Ledger) -> Bool {
  match @progress {
    :untried => true
    :short(shortage) => every placement: Placement {
      if is_lawful(placement, @consignment.lines, ledger.licenses, ledger.today) {
        shortage.is_met_by(placement)
      }
    }
    :filed => ledger.filings.has(@consignment.id)
  }
}

// Says that the consignment isn't filed yet, though the licenses could cover it.
pub spec fn is_ready(consignment: Consignment, ledger: Ledger) -> Bool {
  not ledger.filings.has(consignment.id) and ledger.can_cover(consignment)
}

// Says that nothing was given back, and that the licenses and the earlier filings are as they were.
spec fn only_gained_filings(before: Ledger, after: Ledger) -> Bool {
  identical(after.licenses, before.licenses)
    and after.today == before.today
    and (every at, free in after.free { free <= before.free[at] })
    and every id: Text {
      if before.filings.has(id) { after.filings.get(id) == before.filings.get(id) }
    }
}

pub type Backlog {
  pub readonly ledger: Ledger,
  candidates: List<Candidate>,
  cursor: Size = 0,
  in_flight: Size = 0,
}
  claim every candidate in @candidates { candidate.is_accurate(@ledger) }
  // No candidate before the cursor can be filed until there's a rejection.
  claim every at, candidate in @candidates {
    at >= @cursor or not is_ready(candidate.consignment, @ledger)
  }

pub spec fn Backlog.manifest(self) -> [Consignment] {
  @candidates.map(candidate => candidate.consignment)
}

pub fn Backlog.new(consignments: [Consignment], take ledger: Ledger) -> Backlog {
  claim result.manifest() == consignments and identical(result.ledger, ledger)

  Backlog { ledger, candidates: consignments.map(consignment => Candidate { consignment }) }
}

pub spec fn Backlog.first_ready(self) -> Consignment? {
  at = try @manifest().find_where(consignment => is_ready(consignment, @ledger))
  @manifest()[at]
}

pub type Step = send(Declaration) | stop

// Reserves the next filing, which the caller has to send and then `settle`. Returns none if there's
// nothing to send now, but an answer that's still awaited could change that.
pub fn Backlog.next(edit self) -> Step? {
  claim @manifest() == (old self).manifest() and only_gained_filings(old @ledger, @ledger)

  // It never waits or stops while there's a consignment that could be filed.
  claim if result is not some(:send(_)) {
    identical(@ledger, old @ledger)
      and every consignment in @manifest() { not is_ready(consignment, @ledger) }
  }

  // What it sends is the first in the manifest that could be filed, and it's in the ledger.
  claim if result is some(:send(declaration)) {
    @ledger.filings.get(declaration.consignment) == Filing { declaration }
      and (old self).first_ready() is some(first)
      and declaration.consignment == first.id
      and declaration.lines.map(split => split.line) == first.lines
  }

  while @cursor < @candidates.size {
    invariant identical(@ledger, old @ledger) and @manifest() == (old self).manifest()

    @cursor += 1
    if @candidates[@cursor - 1].reserve(edit @ledger) is some(declaration) {
      proof filing_readies_nothing(old @ledger, @ledger)
      @in_flight += 1
      return :send(declaration)
    }
  }

  if @in_flight == 0 { :stop } else { none }
}

fn Candidate.reserve(edit self, edit ledger: Ledger) -> Declaration? {
  proved require @is_accurate(ledger)
  claim @is_accurate(ledger) and @consignment == old @consignment
  claim (result is not none) == is_ready(@consignment, old ledger)
  claim if result is some(declaration) {
    only_gained_filings(old ledger, ledger)
      and ledger.filings.get(@consignment.id) == Filing { declaration }
      and declaration.consignment == @consignment.id
      and declaration.lines.map(split => split.line) == @consignment.lines
  } else {
    identical(ledger, old ledger)
  }

  match @progress {
    :untried => {}
    :short(shortage) => if not shortage.may_be_over(ledger.free) { return none }
    :filed => return none
  }

  match ledger.reserve(@consignment) {
    :made(declaration) => {
      @progress = :filed
      declaration
    }
    :short(plan) => {
      shortage = Shortage(plan, ledger.free)
      prove every placement: Placement {
        if is_lawful(placement, @consignment.lines, ledger.licenses, ledger.today) {
          shortage.is_met_by(placement)
        }
      } by {
        overdraft_meets_shortage(placement, ledger.free, shortage)
      }

      @progress = :short(shortage)
      none
    }
  }
}

// Ends the wait for a filing. Without an answer it keeps its quantities, since customs may have
// accepted it.
pub fn Backlog.settle(edit self, consignment: Str, answer: Answer?) {
  claim answer is some(:rejected(_)) or @ledger.free == old @ledger.free
  claim @manifest() == (old self).manifest()
  claim if answer is none {
    identical(@ledger, old @ledger)
  } else {
    @ledger.filings.get(consignment) is some(filing) and filing.answer == answer
  }

  claim identical(@ledger.licenses, old @ledger.licenses) and @ledger.today == old @ledger.today
  claim every other: Text {
    other == consignment or @ledger.filings.get(other) == (old @ledger).filings.get(other)
  }

  @in_flight -= 1
  given = answer else return
  @ledger.enter_answer(consignment, given)
  if given is :rejected(_) { @cursor = 0 }
}

// Ends the wait for a filing that won't be sent. It stays in the ledger, to be withdrawn at the
// end.
pub fn Backlog.abandon(edit self) { @in_flight -= 1 }

pub fn Backlog.current_ledger(self) -> Ledger { @ledger }
