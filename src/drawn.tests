// Small ships for tests to draw, and a slow model of what their licenses can cover. The model
// goes by the spec alone, and has to share no code with the program.
import random { Rng }
import ./cargo { Consignment, License, Line, Money }
import ./customs { Answer }
import ./samples { license_for }

// With few codes and small quantities, lines often compete for a license and have to be split.
pub type Product = cheese | butter
pub type Origin = ch | nz
type Few = Int where 1 <= it <= 9
type Cents = Int where 0 <= it <= 999
type Quota = Int where 0 <= it <= 18
type DaysLeft = Int where -1 <= it <= 2

pub data SmallLine {
  product: Product,
  origin: Origin,
  quantity: Few,
  cents: Cents,
  die: Few,  // Most goods need a license, which a Bool wouldn't give.
}

pub fn SmallLine.needs_license(self) -> Bool { @die != 9 }

// How much of the line has to be on licenses.
pub fn SmallLine.need(self) -> Int {
  if @needs_license() { @quantity } else { 0 }
}

pub fn SmallLine.line(self) -> Line {
  Line {
    product: @product.name,
    origin: @origin.name,
    quantity: @quantity,
    value: Money.units(@cents),
    needs_license: @needs_license(),
  }
}

pub data SmallLicense {
  products: [Product; 2],
  origins: [Origin; 2],
  quantity: Quota,
  days_left: DaysLeft,
}

pub fn SmallLicense.covers(self, line: SmallLine) -> Bool {
  @products.has(line.product) and @origins.has(line.origin)
}

pub fn SmallLicense.suits(self, line: SmallLine) -> Bool {
  line.needs_license() and @covers(line) and @days_left >= 0
}

type Seconds = Int where 0 <= it <= 4
pub data Verdict { answer: Answer = :accepted, seconds: Seconds = 1 }

type SmallLines = List<SmallLine> where 1 <= it.size <= 3
pub data SmallConsignment { lines: SmallLines, verdict: Verdict }

// Its consignments are named C0, C1 and so on, and its licenses L0, L1 and so on.
pub data Ship { cargo: [SmallConsignment; 5], permits: [SmallLicense; 4] }

// Generated values lean toward short lists and small numbers, so few of their long consignments
// are ever filed. A ship from a seed is spread evenly, and is mostly busier.
pub type DrawnShip = generated(Ship) | seeded(Int)

pub fn DrawnShip.ship(self) -> Ship {
  match self {
    :generated(ship) => ship
    :seeded(seed) => {
      var rng = random.new(seed)
      var ship = Ship { cargo: [any_consignment(edit rng); 5], permits: [any_license(edit rng); 4] }
      for edit small in ship.cargo[1..] { small = any_consignment(edit rng) }
      for edit permit in ship.permits[1..] { permit = any_license(edit rng) }
      ship
    }
  }
}

fn any_consignment(edit rng: Rng) -> SmallConsignment {
  lines = List.filled_by(1 + rng.below(3), _ => SmallLine {
    product: Product.all[rng.below(2)],
    origin: Origin.all[rng.below(2)],
    quantity: 1 + rng.below(9),
    cents: rng.below(1000),
    die: 1 + rng.below(9),
  })

  answers = [Answer.accepted, :queried(""), :rejected("")]
  SmallConsignment {
    lines,
    verdict: Verdict { answer: answers[rng.below(3)], seconds: rng.below(5) },
  }
}

fn any_license(edit rng: Rng) -> SmallLicense {
  SmallLicense {
    products: [Product.all[rng.below(2)], Product.all[rng.below(2)]],
    origins: [Origin.all[rng.below(2)], Origin.all[rng.below(2)]],
    quantity: rng.below(19),
    days_left: rng.below(4) - 1,
  }
}

// From one at a time to more than there are consignments.
pub type SmallJobs = Int where 1 <= it <= 6

// A run is cut short either just as answers arrive, or between them.
pub type HalfSeconds = Int where 0 <= it <= 16

pub fn Ship.consignments(self) -> List<Consignment> {
  List.filled_by(@cargo.size, at => Consignment {
    id: "C{at}",
    lines: @cargo[at].lines.map(small => small.line()),
  })
}

pub fn Ship.licenses(self) -> List<License> {
  List.filled_by(@permits.size, at => {
    permit = @permits[at]
    products = permit.products.map(product => "{product.name}")
    License {
      ..license_for("L{at}", products, permit.quantity, permit.days_left),
      origins: Set.of(permit.origins.map(origin => "{origin.name}")),
    }
  })
}

// Returns the least that has to be missing if each line asks for its amount in `needs`. By Hall's
// theorem, that's the most by which any group of lines asks for more than all their licenses have.
pub fn Ship.least_missing(self, lines: [SmallLine], needs: [Int], free: [Int]) -> Int {
  var worst = 0
  for mask in 0..1 << lines.size {
    var group = List<SmallLine>(), excess = 0
    for at, line in lines {
      if ((mask >> at) & 1) == 0 { continue }
      group.push(line)
      excess += needs[at]
    }

    for at, permit in @permits {
      if group.any(line => permit.suits(line)) { excess -= free[at] }
    }

    worst = max(worst, excess)
  }

  worst
}

pub fn Ship.can_cover(self, lines: [SmallLine], free: [Int]) -> Bool {
  @least_missing(lines, lines.map(line => line.need()), free) == 0
}
