import ./samples { license_for, line_of, today }

test "a license has to cover both the product and the origin" {
  license = license_for("L", ["CHEESE", "BUTTER"], 10)
  expect license.suits(line_of("BUTTER", 1), today)
  expect not license.suits(line_of("BEEF", 1), today)
  expect not license.suits(Line { ..line_of("BUTTER", 1), origin: "NZ" }, today)
}

test "a license is good on its expiry date, and not the day after" {
  cheese = line_of("CHEESE", 1)
  expect license_for("L", ["CHEESE"], 10, days_left: 0).suits(cheese, today)
  expect not license_for("L", ["CHEESE"], 10, days_left: -1).suits(cheese, today)
}
