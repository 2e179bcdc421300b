import ./cargo { Quantity, Value }
import ./samples { line_of }

fn split_value(value: Value, quantities: [Quantity]) -> List<Money> {
  draws = List.filled_by(quantities.size, at => Draw { license: at, quantity: quantities[at] })
  SplitLine.over(line_of("CHEESE", quantities.sum(), value), draws).parts.map(part => part.value)
}

test "value follows quantity, and a license that gives nothing has no part" {
  expect split_value(250, [60, 0, 40]) == [150, 100]
}

test "odd cents go to the parts that rounding cost the most, and then to the earlier" {
  expect split_value(1, [1, 2]) == [0.33, 0.67]
  expect split_value(1, [1, 1, 1]) == [0.34, 0.33, 0.33]
  expect split_value(0.01, [1, 1]) == [0.01, 0]
  expect split_value(0, [1, 1]) == [0, 0]
}

test "the largest value and quantity split without overflow" {
  most = Int.max_value()
  expect split_value(Money.units(most), [most - 1, 1]) == [Money.units(most - 1), 0.01]
}
