data Small { top: u8, bottom: Int where 1 <= it <= 255 }

fn Small.fraction(self) -> Fraction { Fraction(@top, u64(@bottom)) }

fn lowest(top: Int, bottom: Int) -> Text { "{top / top.gcd(bottom)}/{bottom / top.gcd(bottom)}" }

test "small fractions are added, subtracted and compared as on paper" (a: Small, b: Small) {
  (left, right, bottom) = (a.top * b.bottom, b.top * a.bottom, a.bottom * b.bottom)
  expect "{a.fraction().add(b.fraction()).in_lowest_terms()}" == lowest(left + right, bottom)
  expect a.fraction().compare(b.fraction()) == (left - right).sign()
  expect a.fraction().checked_sub(b.fraction()).map(rest => "{rest.in_lowest_terms()}")
    == if left < right { none } else { some(lowest(left - right, bottom)) }
}

test "a sum can be finer than 64 bits allow" {
  (one, other) = (Fraction(1, 4294967311), Fraction(1, 4294967357))
  sum = one.add(other)
  expect "{sum.in_lowest_terms()}" == "8589934668/18446744400127067027"
  expect sum.checked_sub(other).map(rest => "{rest.in_lowest_terms()}") == "1/4294967311"
}
