fn is_whole(shares: [Str]) -> Bool {
  adds_up_to_one(shares.map(text => Share.read(text) else panic("a test's shares are fractions")))
}

expect is_whole(["1"])
expect is_whole(["1/3", "1/3", "1/3"])
expect is_whole(["1/2", "1/3", "2/12"])
expect not is_whole(["3333/10000", "3333/10000", "3333/10000"])
expect not is_whole(["1/2", "1/2", "1/18446744073709551615"])
expect is_whole(["18446744073709551614/18446744073709551615", "1/18446744073709551615"])

test "a share is a fraction that's over 0 and at most 1" {
  expect Share.read(
    each("", "0", "0/3", "4/3", "2", "1/0", "0/0", "-1/2", "1/", "/2", "0.5", "1/2/3")
  ) is none
}

test "parts of one denominator are whole just when they add up to it" (
  parts: List<u8>,
  is_off: Bool,
) {
  sizes = parts.map(part => Int(part) + 1) + [1]
  whole = sizes.sum() + if is_off { 1 } else { 0 }
  shares = sizes.map(size => Share { numerator: u64(size), denominator: u64(whole) })
  expect adds_up_to_one(shares) == not is_off
}
