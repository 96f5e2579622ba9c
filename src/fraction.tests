expect Fraction(23, 69).reduced().text() == "1/3"
expect Fraction(46, 2).reduced().text() == "23"
expect Fraction(0, 7).reduced().text() == "0"
expect Fraction(2, 6).equals(Fraction(1, 3))
expect not Fraction(333_333_333_333_333, 1_000_000_000_000_000).equals(Fraction(1, 3))

test "a chain of ratios and then their inverses comes back to exactly 1" (pairs: List<(u16, u16)>) {
  var ratio = Fraction(1)
  for (a, b) in pairs {
    ratio = ratio.times(Fraction(Int(a) + 1, Int(b) + 1)).reduced()
  }

  for (a, b) in pairs {
    ratio = ratio.times(Fraction(Int(b) + 1, Int(a) + 1)).reduced()
  }

  expect ratio.text() == "1"
}
