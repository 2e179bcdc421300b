// What's on the ship, and the licenses that may let it in.
import time { Date }

// Goods are counted in whole units, which are the same on a line and on its licenses.
pub type Quantity = Int where it >= 0
pub type PositiveQuantity = Int where it >= 1

pub type Money = Decimal(2)
pub type Value = Money where it >= 0

pub data Line {
  product: Text,
  origin: Text,
  quantity: PositiveQuantity,
  value: Value,
  needs_license: Bool,
}

pub Line is Ordered

// A consignment is filed whole, as one declaration, or not at all.
pub data Consignment { id: Text, lines: List<Line> }

pub data License {
  id: Text,
  products: Set<Text>,
  origins: Set<Text>,
  quantity: Quantity,
  expires: Date,
}

pub fn License.covers(self, line: Line) -> Bool {
  @products.has(line.product) and @origins.has(line.origin)
}

// A license can still be used on its expiry date.
pub fn License.has_expired(self, today: Date) -> Bool { @expires < today }

pub fn License.suits(self, line: Line, today: Date) -> Bool {
  claim result == (@products.has(line.product) and @origins.has(line.origin) and today <= @expires)

  @covers(line) and not @has_expired(today)
}
