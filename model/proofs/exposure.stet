// Why multiplying by a reciprocal is exact.

part of exposure

const max_scaled = 100 * 255 + 200 / 2

// Whether `reciprocal / one` is 1 / divisor, or over by too little to alter a quotient.
spec fn is_reciprocal(reciprocal: Int, divisor: Int, one: Int) -> Bool {
  0 <= (reciprocal * divisor - one) * max_scaled < one
}

proof fn multiplying_divides(scaled: Int, reciprocal: Int, divisor: Int, one: Int) {
  require 0 <= scaled <= max_scaled, divisor > 0, is_reciprocal(reciprocal, divisor, one)
  claim scaled * reciprocal / one == scaled / divisor

  (quotient, excess) = (scaled / divisor, reciprocal * divisor - one)

  // The reciprocal is rounded up by so little that, even scaled, the excess is less than one.
  prove 0 <= scaled * excess < one

  // So the product is over by less than 1 / divisor, which can't reach the next whole number.
  prove quotient * one <= scaled * reciprocal < (quotient + 1) * one
}
