expect "{Fraction(6, 4)} {Fraction(-2, 6)} {Fraction(24, 12)} {Fraction(0, 2)}" == "3/2 -1/3 2 0"
expect Fraction(1, 2) == Fraction(2, 4) and Fraction(1, 3) < Fraction(1, 2)
expect Fraction(-3, 4).to_float() == -0.75
expect Fraction(Int.min_value()).reduced() == (i128(Int.min_value()), 1)
