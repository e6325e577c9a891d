const one = Integer.from_int(1)
const largest = one.shl(128).sub_int(1)

test "a fraction is kept in lowest terms" {
  expect Fraction.new(6, 4) == Fraction.new(3, 2)
  expect "{Fraction.new(-6, 4)}" == "-3/2"
  expect "{Fraction.new(8, 4)}" == "2"
  expect "{Fraction.new(0, 7)}" == "0"
  expect "{Fraction.new(Int.min_value())}" == "-9223372036854775808"
}

test "each part may use all 128 bits, and no more" {
  expect "{Fraction.from_big(largest.neg(), one)}" == "-340282366920938463463374607431768211455"
  expect "{Fraction.from_big(one, largest)}" == "1/340282366920938463463374607431768211455"
  expect Fraction.from_big(largest.add_int(1), one) fails Overflow {}
  expect Fraction.from_big(one, largest.add_int(1)) fails Overflow {}
}

test "a common factor of any size cancels" (top: Int, bottom: u32) {
  factor = largest.mul(largest)
  scaled = Fraction.from_big(factor.mul_int(top), factor.mul_int(Int(bottom) + 1))
  expect scaled == Fraction.new(top, Int(bottom) + 1)
}
