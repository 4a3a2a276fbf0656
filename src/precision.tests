test "a number's last place counts the zeros that were written, and any exponent" {
  expect ["52", "52.", "-.5", "52.010", "5.201e1", "5.2E+03", "52010E-3"].map(last_place)
    == [0, 0, 1, 3, 2, -2, 3]
}

test "a last digit before the point is worth more than a whole" {
  expect is_coarser(-2, 99_999, 1000) and not is_coarser(-2, 100_000, 1000)
}

test "no exponent is too large to judge" {
  power = each("30", "9223372036854775807", "9223372036854775808", "99999999999999999999")
  expect is_coarser(last_place("0.0e{power}"), 2_000_000, 1000)
  expect not is_coarser(last_place("0.0e-{power}"), 1, 1000)
}
