// Works out evenly spaced edges in exact fractions, and rounds each one once. Float arithmetic
// would put the edge for 0.3 at 0.30000000000000004, and so a trait of 0.3 in the range below its
// own.

must only panic explicitly

import big { Integer }

// Returns the edges of this many equal ranges, or none if an end isn't finite.
pub fn evenly(low: F64, high: F64, ranges: Size) -> List<F64>? {
  require ranges >= 1

  (from, to) = (try Fraction.of(low), try Fraction.of(high))

  // The two ends and the width of a range are put over one denominator.
  denominator = from.denominator.mul(to.denominator).mul_int(ranges)
  width = to.numerator.mul(from.denominator).sub(from.numerator.mul(to.denominator))
  start = from.numerator.mul(to.denominator).mul_int(ranges)
  List.filled_by(ranges + 1, i => {
    numerator = start.add(width.mul_int(i))
    numerator.divide_to_float(denominator) else panic("an edge is between two finite ends")
  })
}

type Fraction { numerator: Integer, denominator: Integer }

// Any decimal of up to 15 digits prints as it was written, so a number that short is taken to mean
// that decimal. A longer one, such as pi, was worked out, and means just the float that it is.
fn Fraction.of(value: F64) -> Fraction? {
  (digits, exponent) = try value.decimal_digits()
  if digits.abs() < 1_000_000_000_000_000 { return Fraction.scaled(digits, 10, exponent) }
  (fraction, power) = value.frexp()
  bits = fraction.ldexp(53).to_int() else panic("a finite float has 53 bits")
  Fraction.scaled(bits, 2, power - 53)
}

// Returns `whole` times `base` to the power `exponent`.
fn Fraction.scaled(whole: Int, base: Int, exponent: Int) -> Fraction {
  // `decimal_digits` gives exponents within 400 of zero, and `Fraction.of` gives binary ones within
  // 1,153. Any round bound above those would do, to show that the exponent's magnitude is a Size.
  require -2000 <= exponent <= 2000

  Fraction {
    numerator: Integer.from_int(base).pow(max(exponent, 0)).mul_int(whole),
    denominator: Integer.from_int(base).pow(max(-exponent, 0)),
  }
}
