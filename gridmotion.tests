expect "{Fraction(6, 4)} {Fraction(-2, 6)} {Fraction(24, 12)} {Fraction(0, 2)}" == "3/2 -1/3 2 0"
expect Fraction(1, 2) == Fraction(2, 4) and Fraction(1, 3) < Fraction(1, 2)
expect Fraction(-3, 4).to_float() == -0.75
expect Fraction(Int.min_value()).reduced() == (i128(Int.min_value()), 1)

test "a fraction gives the nearest float, and the even one in a tie" {
  expect Fraction(3002399751580333).to_float() == 3002399751580333.0
  expect Fraction(-3002399751580333).to_float() == -3002399751580333.0
  expect Fraction(6004799503160665, 2).to_float() == 3002399751580332.5
  expect Fraction(1, 3).to_float() == 0.3333333333333333
  expect Fraction(9007199254740993).to_float() == 9007199254740992.0
}
