// What a record says has happened: its entries, and the latest filing of each consignment.
import json { Json }
import ./cargo { License, Line, Money, PositiveQuantity }
import ./customs { Answer }
import ./declaration { Declaration }

// A license is saved by its id, since the next run may list them in another order.
pub data SavedPart { license: Text?, quantity: PositiveQuantity, value: Money }
pub data SavedLine { line: Line, parts: List<SavedPart> }

pub data Filed { consignment: Text, lines: List<SavedLine> }

// How the wait for the consignment's latest filing ended, or what was decided about it later.
pub data Settled { consignment: Text, answer: Answer? }

pub type Entry = filed(Filed) | settled(Settled)
pub Entry is Json { is_saved = true }

pub fn Filed.of(declaration: Declaration, licenses: [License]) -> Filed {
  lines = declaration.lines.map(split => SavedLine {
    line: split.line,
    parts: split.parts.map(part => SavedPart {
      license: part.license.map(at => copy licenses[at].id),
      quantity: part.quantity,
      value: part.value,
    }),
  })

  Filed { consignment: declaration.consignment, lines }
}

pub data PastFiling {
  number: Int,
  position: Size,  // How many filings, of any consignment, came before it.
  lines: List<SavedLine>,
  answer: Answer? = none,
  is_interrupted: Bool = true,  // Nothing says how its wait ended.
}

pub fn PastFiling.is_rejected(self) -> Bool { @answer is some(:rejected(_)) }

pub fn PastFiling.is_open(self) -> Bool { @answer is none | some(:queried(_)) }

// A consignment's earlier filings were all rejected, so only the latest is kept. `licenses` has
// the id of each one that any filing drew on, even one of those.
pub type History {
  pub readonly latest: Map<Text, PastFiling> = Map(),
  pub readonly licenses: Set<Text> = Set(),
  filing_count: Size = 0,
}

pub fn History.new() -> History { History {} }

// Returns false, and changes nothing, if the entry can't follow the earlier ones.
pub fn History.add(edit self, take entry: Entry) -> Bool {
  claim result or identical(self, old self)

  // An accepted or open filing is never replaced or dropped, and an acceptance is never undone.
  claim every id: Text {
    if (old @latest).get(id) is some(before) and not before.is_rejected() {
      @latest.get(id) is some(after)
        and after.lines == before.lines
        and (before.is_open() or after == before)
    }
  }

  claim if entry is :settled(_) { identical(@licenses, old @licenses) }

  match take entry {
    :filed(filed) => @add_filing(filed)
    :settled(settled) => @settle(settled)
  }
}

pub fn History.next_number(self, consignment: Str) -> Int {
  if @latest.get(consignment) is some(last) { last.number + 1 } else { 1 }
}

fn History.add_filing(edit self, take filed: Filed) -> Bool {
  if @latest.get(filed.consignment) is some(last) and not last.is_rejected() { return false }

  Filed { consignment, lines } = take filed
  for line in lines {
    for part in line.parts {
      if part.license is some(id) { @licenses.add(id) }
    }
  }

  number = @next_number(consignment)
  @latest[consignment] = PastFiling { number, position: @filing_count, lines }
  @filing_count += 1
  true
}

fn History.settle(edit self, settled: Settled) -> Bool {
  edit filing = @latest.get(settled.consignment) else return false
  if not filing.is_open() { return false }

  filing.answer = settled.answer
  filing.is_interrupted = false
  true
}
