import ./samples { integers }

test "narrow arithmetic gives the same row as wide" (own: [Int; 3], other: [Int; 3], divisor: Int) {
  if other[0] == 0 or divisor <= 0 { return }

  // Multiples of the divisor keep the divisions exact, as a tableau's are.
  scale = Integer.from_int(divisor)
  solved = Row.new(integers(other), Integer.from_int(1)).solved_for(0)
  var row = Row.new(integers(own).map(each => each.mul(scale)), scale)
  if row.sign(0) == 0 { return }

  mix = Mix { first: solved.divisor, second: row.numerator(0), divisor: scale }
  rest = Numerators.of([zero, row.numerator(1), row.numerator(2)])
  row.substitute(0, solved)
  expect row == Row { numerators: mix.wide(rest, solved.numerators), divisor: solved.divisor }
}

test "a quotient that fits in an Int stays narrow" (xs: [Int; 3], divisor: Int) {
  if divisor > 0 {
    expect mix_ints(divisor, xs, 0, xs, divisor) == some(copy xs[..])
  }
}

test "a row that outgrows an Int loses nothing" {
  one = Integer.from_int(1)
  most = Integer.from_int(Int.max_value())
  var row = Row.new([most, one], one)
  row.substitute(0, Row.new([one.neg(), most], one).solved_for(0))
  expect row.numerator(1) == most.mul(most).add(one)
}
