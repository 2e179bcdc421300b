// What's sent to customs for one consignment: its lines, each split into a part for each license.
import ./allocation { Draw, drawn_on }
import ./cargo { Line, Money, PositiveQuantity }

// `license` is a position in the list of licenses, and is none for goods that need no license.
pub data Part { license: Size?, quantity: PositiveQuantity, value: Money }

pub type SplitLine { pub readonly line: Line, pub readonly parts: List<Part> }
  // The parts of a split line add up exactly to its original quantity and value.
  claim @parts.sum(part => part.quantity) == @line.quantity
  claim @parts.sum(part => part.value.units) == @line.value.units
  // No part is made to balance by a negative value.
  claim every part in @parts { part.value >= 0 }
  // No value is shifted between licenses: each part is within a cent of its exact share.
  claim every part in @parts {
    -@line.quantity
      < part.value.units * @line.quantity - @line.value.units * part.quantity
      < @line.quantity
  }

pub data Declaration { consignment: Text, lines: List<SplitLine> }

pub spec fn quantity_on(parts: [Part], license: Int) -> Int {
  parts.sum(part => if part.license is some(used) and used == license { part.quantity } else { 0 })
}

pub spec fn Declaration.drawn_on(self, license: Int) -> Int {
  @lines.sum(split => quantity_on(split.parts, license))
}

pub fn SplitLine.unlicensed(line: Line) -> SplitLine {
  SplitLine { line, parts: [Part { license: none, quantity: line.quantity, value: line.value }] }
}

// For parts that were worked out earlier. Returns none unless they're a fair split of the line.
pub fn SplitLine.checked(line: Line, take parts: List<Part>) -> SplitLine? {
  claim if result is some(split) { split.line == line and split.parts == old parts }

  var quantity: i128 = 0, cents: i128 = 0
  for part in parts {
    if not is_fair_share(part, line) { return none }
    quantity += part.quantity
    cents += part.value.units
  }

  if quantity == line.quantity and cents == line.value.units {
    SplitLine { line, parts }
  } else {
    none
  }
}

fn is_fair_share(part: Part, line: Line) -> Bool {
  if part.value < 0 { return false }
  excess = i128(part.value.units) * line.quantity - i128(line.value.units) * part.quantity
  -line.quantity < excess < line.quantity
}

// Makes a part of each draw that isn't 0, and shares the line's value among them by quantity.
pub fn SplitLine.over(line: Line, draws: [Draw]) -> SplitLine {
  proved require draws.sum(draw => draw.quantity) == line.quantity
  claim result.line == line
  claim every license: Int {
    quantity_on(result.parts, license) == drawn_on(draws, license)
  }

  claim every part in result.parts {
    any draw in draws { part.license == draw.license and draw.quantity > 0 }
  }

  used = draws.filter(draw => draw.quantity > 0)
  values = Money(line.value).split_by_weights(used.map(draw => Int(draw.quantity)))
    else panic("a line's quantity is positive")
  var parts = List<Part>()
  for at, draw in used {
    invariant every license: Int { quantity_on(parts, license) == drawn_on(used[..at], license) }

    parts.push(Part { license: draw.license, quantity: draw.quantity, value: values[at] })
  }

  SplitLine { line, parts }
}
