import ./model
import ./samples { Drawn, count, drawn_facts, triangle, weighted }

test "three pairs have an odd total just if each is odd" {
  facts = triangle(:exactly, 1_000_001)
  :by_remainder(sum, 2) = refute(facts) else panic("each person is counted twice")
  expect sum.leaves_remainder(facts, 2)
  expect not sum.leaves_remainder(facts, each(-2, 0, 1, 3, 4))
  expect not sum.leaves_remainder(triangle(:exactly, 1_000_000), 2)
  expect refute(triangle(:exactly, 1_000_000)) is none
}

test "four triples have to add up to a multiple of three" {
  triples: List<List<Int>> = [[1, 2, 3], [1, 2, 4], [1, 3, 4], [2, 3, 4]]
  facts = Facts { combinations: 8, counts: triples.map(triple => count(triple, :exactly, 100)) }
  expect refute(facts) is some(:by_remainder(_, 3))
}

test "groups that count each person five or seven times have to add up to a multiple of that" {
  prime = each(5, 7)
  all = List.filled_by(prime + 1, at => Int(at))
  counts = all.map(left_out => count(all.filter(at => at != left_out), :exactly, 100 * prime + 1))
  expect refute(Facts { combinations: 8, counts }) is some(:by_remainder(_, modulus))
    and modulus == prime
}

test "an inequality has no remainder" {
  facts = triangle(:at_most, 1)
  sum = weighted(facts.counts, [1, 1, 1])
  expect refute(facts) is none and not sum.leaves_remainder(facts, 2)
}

test "what's found passes the check, and the model has no audience" (drawn: List<Drawn>) {
  counts = model.capped(drawn)
  if refute(drawn_facts(counts)) is some(refutation) {
    expect refutation.refutes(drawn_facts(counts)) and model.fitting(counts).is_empty()
  }
}
