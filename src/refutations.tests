import ./samples { count, group, triangle, weighted }

fn by_sum(counts: [Count], weights: [Int]) -> Refutation { :by_sum(weighted(counts, weights)) }

test "an overlap that's larger than its channel is refuted, and one that's as large isn't" {
  overlap = each(10, 11)
  facts = Facts {
    combinations: 4,
    counts: [count([1, 3], :exactly, 10), count([3], :exactly, overlap)],
  }

  refutation = by_sum(facts.counts, [1, -1])
  expect refutation.refutes(facts) == (overlap == 11)
  expect refutation.relies_on(facts.counts[1]) and not refutation.relies_on(count([2], :exactly, 1))
}

test "half people are refuted only by both cases" {
  facts = triangle(:exactly, 1)
  split = Split { group: group([1]), people: zero }
  low = by_sum(facts.counts + [split.low_case()], [-1, 1, -1, 2])
  high = by_sum(facts.counts + [split.high_case()], [1, -1, 1, -2])
  expect Refutation.by_cases(split, low, high).refutes(facts)
  expect not Refutation.by_cases(split, low, low).refutes(facts)
  expect not Refutation.by_cases(split, high, high).refutes(facts)
  expect not low.refutes(facts)
}

test "a pin is refuted only by all three cases" {
  facts = triangle(:exactly, 1)
  pin = Pin { group: group([1]), people: zero }
  fewer = by_sum([pin.fewer_case()], [1])
  more = by_sum(facts.counts + [pin.more_case()], [1, -1, 1, -2])
  exact = by_sum(facts.counts + [pin.exact_case()], [-1, 1, -1, 2])
  expect Refutation.by_pin(pin, fewer, more, exact).refutes(facts)
  expect not Refutation.by_pin(pin, more, more, exact).refutes(facts)
  expect not Refutation.by_pin(pin, fewer, exact, exact).refutes(facts)
  expect not Refutation.by_pin(pin, fewer, more, fewer).refutes(facts)
}
