import big { Integer }

fn whole(links: Int) -> Fraction { Fraction.new(links) }

test "a surplus is shared in the record ratio, and every step is kept" {
  expect proportion(whole(100), whole(6110), whole(4000), whole(2000)) == Proportion {
    start: whole(100),
    end: whole(6110),
    record: whole(6000),
    ratio: Fraction.new(2, 3),
    measured: whole(6010),
    offset: Fraction.new(12_020, 3),
    restored: Fraction.new(12_320, 3),
  }
}

test "the point is the same from either end" (start: i32, end: i32, near: u16, far: u16) {
  (first, second) = (Fraction.new(Int(near) + 1, 7), Fraction.new(Int(far) + 1, 10))
  forward = proportion(whole(start), whole(end), first, second)
  expect forward.restored == proportion(whole(end), whole(start), second, first).restored
}

test "controls with the same coordinate give the corner that coordinate" {
  expect proportion(whole(-5), whole(-5), whole(1), whole(2)).restored == whole(-5)
}

test "a point that needs more than 128 bits is reported" {
  one = Integer.from_int(1)
  end = Fraction.from_big(one, one.shl(126))
  expect "{proportion(whole(0), end, whole(1), whole(2)).restored}" == "1/{one.shl(126).mul_int(3)}"
  expect proportion(whole(0), end, whole(1), whole(3)) fails Overflow {}
}
