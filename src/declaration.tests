import ./cargo { Quantity, Value }
import ./samples { line_of }

fn split_value(value: Value, quantities: [Quantity]) -> List<Money> {
  draws = List.filled_by(quantities.size, at => Draw { license: at, quantity: quantities[at] })
  SplitLine.over(line_of("CHEESE", quantities.sum(), value), draws).parts.map(part => part.value)
}

test "value follows quantity, and a license that gives nothing has no part" {
  expect split_value(250, [60, 0, 40]) == [150, 100]
}

test "odd cents go to the parts that rounding cost the most, and then to the earlier" {
  expect split_value(1, [1, 2]) == [0.33, 0.67]
  expect split_value(1, [1, 1, 1]) == [0.34, 0.33, 0.33]
  expect split_value(0.01, [1, 1]) == [0.01, 0]
  expect split_value(0, [1, 1]) == [0, 0]
}

test "the largest value and quantity split without overflow" {
  most = Int.max_value()
  expect split_value(Money.units(most), [most - 1, 1]) == [Money.units(most - 1), 0.01]
}

test "any split that was made passes the check" (line: Line, first: PositiveQuantity) {
  taken = min(first, line.quantity)
  draws = [
    Draw { license: 0, quantity: taken },
    Draw { license: 1, quantity: line.quantity - taken },
  ]
  split = SplitLine.over(line, draws)
  expect SplitLine.checked(line, split.parts) == split
}

fn passes_check(quantity: PositiveQuantity, first_value: Money, second_value: Money) -> Bool {
  parts: List<Part> = [
    Part { license: 0, quantity: 1, value: first_value },
    Part { license: 1, quantity, value: second_value },
  ]
  SplitLine.checked(line_of("CHEESE", 3, 1.00), parts) is not none
}

test "parts that don't add up, or that shift value between licenses, fail the check" {
  expect passes_check(2, 0.33, 0.67)
  expect not passes_check(1, 0.33, 0.67)
  expect not passes_check(2, 0.33, 0.66)
  expect not passes_check(2, 0.32, 0.68)
}
