// The licenses' balances, and the filings that draw on them. Nothing else can change a balance.
import time { Date }
import ./allocation { Allocation, Placement, Request, Share, allocate, drawn_on }
import ./cargo { Consignment, License, Line, Quantity }
import ./customs { Answer }
import ./declaration { Declaration, SplitLine, quantity_on }

pub data Filing { declaration: Declaration, answer: Answer? = none }

// What accepted and unanswered filings have of a license. A query decides nothing, so a queried
// filing counts as unanswered.
spec fn committed(filings: Map<Text, Filing>, license: Int) -> Int {
  filings.values().sum(filing => {
    if filing.answer is some(:rejected(_)) { 0 } else { filing.declaration.drawn_on(license) }
  })
}

pub type Ledger {
  pub readonly today: Date,
  pub readonly licenses: List<License>,
  pub readonly free: List<Quantity>,
  pub readonly filings: Map<Text, Filing> = Map(),  // The key is the consignment's id.
}
  claim @free.size == @licenses.size
  // Accepted and unanswered filings together never exceed a license's quantity.
  claim every at, license in @licenses { committed(@filings, at) <= license.quantity }
  // None of a license is lost: all that those filings don't have is free.
  claim every at, license in @licenses {
    @free.get(at) is some(free) and free + committed(@filings, at) == license.quantity
  }

pub fn Ledger.new(licenses: [License], today: Date) -> Ledger {
  claim identical(result.licenses, licenses) and result.today == today

  Ledger { today, licenses, free: licenses.map(license => license.quantity) }
}

pub data TooSmall { license: Text, quantity: Quantity, committed: i128 }

pub TooSmall is Shown {
  fn text(self) -> Text {
    "license {@license} is for {@quantity}, but accepted and open filings have {@committed} of it"
  }
}

// Returns a ledger that starts with these filings, whether or not their licenses still suit them.
pub fn Ledger.resume(licenses: [License], today: Date, take filings: Map<Text, Filing>) -> Ledger {
  claim succeeds == every at, license in licenses { committed(old filings, at) <= license.quantity }
  claim if succeeds {
    identical(result.licenses, licenses)
      and result.today == today
      and identical(result.filings, old filings)
  }

  var totals = List.filled(licenses.size, i128(0))
  for _, filing in filings {
    if filing.answer is not some(:rejected(_)) { add_draws(filing.declaration, edit totals) }
  }

  prove every at in 0..licenses.size { totals[at] == committed(filings, at) }

  var free = List<Quantity>()
  for at, license in licenses {
    if totals[at] > license.quantity {
      fail TooSmall { license: license.id, quantity: license.quantity, committed: totals[at] }
    }

    free.push(Int(license.quantity - totals[at]))
  }

  Ledger { today, licenses, free, filings }
}

fn add_draws(declaration: Declaration, edit totals: List<i128>) {
  claim totals.size == old totals.size
  claim every at in 0..totals.size { totals[at] == (old totals)[at] + declaration.drawn_on(at) }

  for split in declaration.lines {
    for part in split.parts {
      if part.license is some(license) { totals[license] += part.quantity }
    }
  }
}

pub fn Ledger.has_cleared(self, consignment: Str) -> Bool {
  @filings.get(consignment) is some(filing) and filing.answer is some(:accepted)
}

// Says that `order` has just the licenses that suit the line, and that sooner expiry comes first.
spec fn is_by_expiry(order: [Size], line: Line, licenses: [License], today: Date) -> Bool {
  every at in order { at < licenses.size and licenses[at].suits(line, today) }
    and every at, license in licenses {
      if license.suits(line, today) { order.has(at) }
    }
    and every later in 0..order.size {
      every sooner in 0..later {
        licenses[order[sooner]].expires <= licenses[order[later]].expires
      }
    }
}

fn request_for(line: Line, licenses: [License], today: Date) -> Request {
  claim if line.needs_license {
    result.quantity == line.quantity and is_by_expiry(result.licenses, line, licenses, today)
  } else {
    result.quantity == 0 and result.licenses.is_empty()
  }

  if not line.needs_license { return Request { quantity: 0, licenses: [] } }

  var suitable = List<Size>()
  for at, license in licenses {
    if license.suits(line, today) { suitable.push(at) }
  }

  suitable.sort_by(at => licenses[at].expires)
  Request { quantity: line.quantity, licenses: suitable }
}

// Says that all the goods that need a license, and no others, are on licenses that suit them.
pub spec fn is_lawful(
  placement: Placement,
  lines: [Line],
  licenses: [License],
  today: Date,
) -> Bool {
  placement.lines.size == lines.size and every at, line in lines {
    draws = placement.lines[at]
    draws.sum(draw => draw.quantity) == (if line.needs_license { line.quantity } else { 0 })
      and every draw in draws {
        line.needs_license
          and draw.license < licenses.size
          and licenses[draw.license].suits(line, today)
      }
  }
}

pub spec fn fits_in(placement: Placement, free: [Quantity]) -> Bool {
  every at, quantity in free { placement.drawn_on(at) <= quantity }
}

// Says that there's some way to file the consignment out of what's free, however it's found.
pub spec fn Ledger.can_cover(self, consignment: Consignment) -> Bool {
  any placement: Placement {
    is_lawful(placement, consignment.lines, @licenses, @today) and fits_in(placement, @free)
  }
}

// Says that every way to file the consignment would take at least this much more than is free.
pub spec fn Ledger.must_overdraw(self, consignment: Consignment, quantity: Int) -> Bool {
  every placement: Placement {
    if is_lawful(placement, consignment.lines, @licenses, @today) {
      placement.overdraft(@free) >= quantity
    }
  }
}

// Works out what each line would get if the consignment were filed now.
pub fn Ledger.plan(self, consignment: Consignment) -> Allocation {
  claim @is_plan_for(consignment, result) and result.left.size == @free.size
  claim every at, free in @free { result.total(at) == free }
  claim result.is_complete() == @can_cover(consignment)
  claim @must_overdraw(consignment, result.missing())

  requests = consignment.lines.map(line => request_for(line, @licenses, @today))
  plan = allocate(requests, @free)
  prove every other: Placement {
    if is_lawful(other, consignment.lines, @licenses, @today) { other.meets(requests) }
  }

  prove every other: Placement {
    if fits_in(other, @free) { other.overdraft(@free) == 0 }
  }

  prove plan.is_complete() == (plan.missing() == 0)
  spec ours = Placement { lines: plan.shares.map(share => share.draws) }
  prove fits_in(ours, @free)
  prove if plan.is_complete() { is_lawful(ours, consignment.lines, @licenses, @today) }
  plan
}

// Says that each part is on a license that suits the line, and that no suitable license which
// expires sooner has anything free.
spec fn is_well_licensed(
  split: SplitLine,
  licenses: [License],
  today: Date,
  free: [Quantity],
) -> Bool {
  every part in split.parts {
    part.license is some(used)
      and used < licenses.size
      and licenses[used].suits(split.line, today)
      and every at, other in licenses {
        if other.suits(split.line, today) and other.expires < licenses[used].expires {
          free.get(at) == 0
        }
      }
  }
}

// Says that the line is filed in one part, on no license.
spec fn is_unlicensed(split: SplitLine) -> Bool {
  split.parts.size == 1 and split.parts[0].license is none
}

fn split_line(line: Line, share: Share) -> SplitLine {
  proved require if line.needs_license {
    share.draws.sum(draw => draw.quantity) == line.quantity
  } else {
    share.draws.is_empty()
  }

  claim result.line == line
  claim every license: Int {
    quantity_on(result.parts, license) == drawn_on(share.draws, license)
  }

  claim if line.needs_license { comes_from(result, share) } else { is_unlicensed(result) }

  if line.needs_license { SplitLine.over(line, share.draws) } else { SplitLine.unlicensed(line) }
}

spec fn comes_from(split: SplitLine, share: Share) -> Bool {
  every part in split.parts {
    any draw in share.draws { part.license == draw.license and draw.quantity > 0 }
  }
}

fn Ledger.declare(self, consignment: Consignment, plan: Allocation) -> Declaration {
  proved require plan.is_complete() and @is_plan_for(consignment, plan)
  claim result.consignment == consignment.id
  claim result.lines.map(split => split.line) == consignment.lines
  claim every license: Int {
    result.drawn_on(license) == plan.shares.sum(share => drawn_on(share.draws, license))
  }

  claim every split in result.lines {
    if split.line.needs_license { is_well_licensed(split, @licenses, @today, plan.left) }
  }

  claim every split in result.lines { split.line.needs_license or is_unlicensed(split) }

  var lines = List<SplitLine>()
  for at, share in plan.shares {
    split = split_line(consignment.lines[at], share)
    prove if split.line.needs_license { is_well_licensed(split, @licenses, @today, plan.left) }
    lines.push(split)
  }

  Declaration { consignment: consignment.id, lines }
}

pub spec fn Ledger.is_plan_for(self, consignment: Consignment, plan: Allocation) -> Bool {
  plan.shares.size == consignment.lines.size and every at, line in consignment.lines {
    request = plan.shares[at].request
    if line.needs_license {
      request.quantity == line.quantity and is_by_expiry(request.licenses, line, @licenses, @today)
    } else {
      request.quantity == 0 and request.licenses.is_empty()
    }
  }
}

pub type Reservation = made(Declaration) | short(Allocation)

// Draws down the licenses for a whole consignment, and enters it as an unanswered filing. This has
// to come before the declaration is sent.
pub fn Ledger.reserve(edit self, consignment: Consignment) -> Reservation {
  require not @filings.has(consignment.id)
  claim identical(@licenses, old @licenses) and @today == old @today
  claim (result is :made(_)) == (old self).can_cover(consignment)
  claim if result is :short(_) { identical(self, old self) }
  claim if result is :short(plan) {
    @is_plan_for(consignment, plan) and @must_overdraw(consignment, plan.missing())
  }

  claim if result is :made(declaration) { @filings.get(consignment.id) == Filing { declaration } }
  claim if result is :made(declaration) {
    declaration.consignment == consignment.id
      and declaration.lines.map(split => split.line) == consignment.lines
  }

  claim if result is :made(declaration) {
    every split in declaration.lines {
      if split.line.needs_license {
        is_well_licensed(split, @licenses, @today, @free)
      } else {
        is_unlicensed(split)
      }
    }
  }

  claim every at, free in @free { free <= (old @free)[at] }
  claim every other: Text {
    other == consignment.id or @filings.get(other) == (old @filings).get(other)
  }

  plan = @plan(consignment)
  if not plan.is_complete() { return :short(plan) }

  declaration = @declare(consignment, plan)
  @free = plan.left
  @filings[consignment.id] = Filing { declaration }
  :made(declaration)
}

// Enters the answer to a filing. A rejection gives back what the filing drew.
pub fn Ledger.enter_answer(edit self, consignment: Str, answer: Answer) {
  require @filings.get(consignment) is some(open) and open.answer is none
  claim identical(@licenses, old @licenses) and @today == old @today
  claim @filings.get(consignment) is some(filed) and filed.answer == answer
  claim @filings.get(consignment)?.declaration == (old @filings).get(consignment)?.declaration
  claim answer is :rejected(_) or @free == old @free
  claim every other: Text {
    other == consignment or @filings.get(other) == (old @filings).get(other)
  }

  edit filing = @filings.get(consignment) else panic("only a filing can be answered")
  filing.answer = answer
  if answer is :rejected(_) { give_back(filing.declaration, edit @free) }
}

// Takes out an entry that was never sent to customs, and so is no filing.
pub fn Ledger.withdraw(edit self, consignment: Str) {
  require @filings.get(consignment) is some(open) and open.answer is none
  claim identical(@licenses, old @licenses) and @today == old @today
  claim not @filings.has(consignment)
  claim every other: Text {
    other == consignment or @filings.get(other) == (old @filings).get(other)
  }

  filing = @filings.swap_remove(consignment) else panic("only an entry can be withdrawn")
  give_back(filing.declaration, edit @free)
}

fn give_back(declaration: Declaration, edit free: List<Quantity>) {
  claim free.size == old free.size
  claim every at in 0..free.size { free[at] == (old free)[at] + declaration.drawn_on(at) }

  for split in declaration.lines {
    for part in split.parts {
      if part.license is some(license) { free[license] += part.quantity }
    }
  }
}
