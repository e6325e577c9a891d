const one = Integer.from_int(1)
const largest = one.shl(128).sub_int(1)

test "a fraction is kept in lowest terms" {
  expect Fraction.new(6, 4) == Fraction.new(3, 2)
  expect "{Fraction.new(-6, 4)}" == "-3/2"
  expect "{Fraction.new(8, 4)}" == "2"
  expect "{Fraction.new(0, 7)}" == "0"
  expect "{Fraction.new(Int.min_value())}" == "-9223372036854775808"
}

test "each part may use all 128 bits, and no more" {
  expect "{Fraction.from_big(largest.neg(), one)}" == "-340282366920938463463374607431768211455"
  expect "{Fraction.from_big(one, largest)}" == "1/340282366920938463463374607431768211455"
  expect Fraction.from_big(largest.add_int(1), one) fails Overflow {}
  expect Fraction.from_big(one, largest.add_int(1)) fails Overflow {}
}

test "a common factor of any size cancels" (top: Int, bottom: u32) {
  factor = largest.mul(largest)
  scaled = Fraction.from_big(factor.mul_int(top), factor.mul_int(Int(bottom) + 1))
  expect scaled == Fraction.new(top, Int(bottom) + 1)
}

test "arithmetic is exact" {
  (half, third) = (Fraction.new(1, 2), Fraction.new(1, 3))
  expect half.plus(third) == Fraction.new(5, 6)
  expect third.minus(half) == Fraction.new(-1, 6)
  expect third.minus(third) == Fraction.new(0)
  expect half.times(Fraction.new(-2, 3)) == Fraction.new(-1, 3)
  expect half.over(third) == Fraction.new(3, 2)
  expect third.is_less_than(half) and not half.is_less_than(third) and not half.is_less_than(half)
}

test "dividing undoes multiplying, whatever the signs" (a: i32, b: i32, c: i32, d: i32) {
  if b == 0 or c == 0 or d == 0 { return }
  (number, factor) = (Fraction.new(a, b), Fraction.new(c, d))
  expect number.times(Fraction.new(b)) == Fraction.new(a)
  expect number.times(factor).over(factor) == number
}

test "an answer that doesn't fit is reported" {
  (huge, tiny) = (Fraction.from_big(largest, one), Fraction.from_big(one, largest))
  expect huge.plus(Fraction.new(1)) fails Overflow {}
  expect Fraction.new(-1).minus(huge) fails Overflow {}
  expect tiny.times(Fraction.new(1, 2)) fails Overflow {}
  expect huge.over(tiny) fails Overflow {}
}

test "an answer that fits is given, however large the products on the way" {
  almost_one = Fraction.from_big(largest.sub_int(1), largest)
  expect almost_one.plus(almost_one.minus(Fraction.new(1)).times(Fraction.new(-1)))
    == Fraction.new(1)
  expect almost_one.over(almost_one) == Fraction.new(1)
  expect Fraction.from_big(largest.sub_int(2), largest.sub_int(1)).is_less_than(almost_one)
}

test "a sum of many terms overflows only if the whole of it doesn't fit" {
  // No two of these denominators have a common factor, so three of them need about 180 bits.
  parts = [(1 << 61) - 1, 1 << 60, 3.pow(38)].map(bottom => Fraction(1, bottom))
  rests = parts.map(part => Fraction(1).minus(part))
  expect Fraction.sum(parts) fails Overflow {}
  expect Fraction.sum(parts[..] + rests[..]) == Fraction(3)
  expect Fraction.sum([]) == Fraction(0)
}
