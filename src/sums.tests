import ./samples { count, group, two_channels, weighted }

fn proves(weights: [Int], members: [Int], times: Int) -> Bool {
  weighted(two_channels().counts, weights)
    .limits(two_channels(), group(members), Integer.from_int(times))
}

test "two totals limit the reach from above, and with their overlap from below" {
  expect proves([1, 1, 0], [1, 2, 3], 1)
  expect proves([-1, -1, 1], [1, 2, 3], -1)
  expect weighted(two_channels().counts, [-1, -1, 1]).total() == Integer.from_int(-12)
}

test "a sum that misses someone, or counts someone too often, proves nothing" {
  expect not proves([1, 0, 0], [1, 2, 3], 1)
  expect not proves([1, 1, 0], [1, 2, 3], 2)
  expect not proves([-1, -1, 0], [1, 2, 3], -1)
  expect not proves([1, -1, 0], [1], 1)
}

test "an inequality can't be used backward" {
  expect not proves([1, 1, -1], [1, 2, 3], 1)

  floor = Facts { combinations: 2, counts: [count([1], :at_least, 3)] }
  expect weighted(floor.counts, [-1]).limits(floor, group([1]), Integer.from_int(-1))
  expect not weighted(floor.counts, [1]).limits(floor, group([1]), Integer.from_int(1))
}

test "a sum can only use the counts that were given" {
  invented = Facts { combinations: 4, counts: [count([1, 3], :exactly, 1)] }
  expect not weighted(invented.counts, [1]).limits(two_channels(), group([1]), Integer.from_int(1))
}

test "a count whose weight is 0 is left out of a sum, though it would do no harm there" {
  facts = two_channels()
  var sum = weighted(facts.counts, [1, 1, 0])
  expect sum.terms.map(term => term.count) == facts.counts[..2]

  sum.terms.push(Term { weight: zero, count: facts.counts[2] })
  expect sum.limits(facts, group([1, 2, 3]), Integer.from_int(1))
}
