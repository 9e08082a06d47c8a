expect "{Fraction(6, 4)} {Fraction(-2, 6)} {Fraction(24, 12)} {Fraction(0, 2)}" == "3/2 -1/3 2 0"
expect Fraction(1, 2) == Fraction(2, 4) and Fraction(1, 3) < Fraction(1, 2)
expect Fraction(-3, 4).to_float() == -0.75
expect Fraction(Int.min_value()).reduced() == (i128(Int.min_value()), 1)

test "a fraction gives the nearest float, and the even one in a tie" {
  expect Fraction(3002399751580333).to_float() == 3002399751580333.0
  expect Fraction(-3002399751580333).to_float() == -3002399751580333.0
  expect Fraction(6004799503160665, 2).to_float() == 3002399751580332.5
  expect Fraction(1, 3).to_float() == 0.3333333333333333
  expect Fraction(9007199254740993).to_float() == 9007199254740992.0
}

// How far a float is from a fraction, in units of 2^-60 twelfths for a fraction below 2^53, or else
// in twelfths. Any float that's near it is a whole number of those.
fn distance(float: F64, fraction: Fraction) -> i128 {
  shift = if fraction.twelfths.abs() < 12 << 53 { 60 } else { 0 }
  (mantissa, exponent) = float.frexp()
  digits = mantissa.ldexp(53).to_int() else panic("a float has 53 bits")
  (
    i128(digits) * 12 * power_of_two(exponent - 53 + shift)
      - fraction.twelfths * power_of_two(shift)
  ).abs()
}

fn power_of_two(exponent: Int) -> i128 { i128(1) << exponent }

fn expect_the_nearest_float(twelfths: i128) {
  fraction = Fraction { twelfths }
  float = fraction.to_float()
  if twelfths == 0 {
    expect float.bits() == 0
    return
  }

  for toward in [-F64.infinity(), F64.infinity()] {
    (own, rival) = (distance(float, fraction), distance(float.nextafter(toward), fraction))
    expect own < rival or (own == rival and float.bits() % 2 == 0)
  }
}

test "no float is nearer to a fraction of any size" (high: Int, low: u16) {
  for shift in 0..80 {
    expect_the_nearest_float((i128(high) * 65536 + low) >> shift)
  }
}

test "no float is nearer to a fraction at or beside a tie" (bits: u64) {
  // This has 54 bits and is odd, so any power of two times it is midway between two floats.
  odd = i128((bits >> 10) | (1 << 53) | 1)
  for shift in 0..25 {
    for step in -2..=2 {
      for sign in [-1, 1] {
        expect_the_nearest_float(sign * (odd * 3 * power_of_two(shift) + step))
      }
    }
  }
}

test "no float is nearer to a fraction beside a power of two" {
  middle = each(power_of_two(each(0..=80)), 3 * power_of_two(each(0..=78))) * each(-1, 1)
  for step in -50..=50 {
    if (middle + step).abs() <= 1 << 80 { expect_the_nearest_float(middle + step) }
  }
}
