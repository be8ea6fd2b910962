import big { Integer }
import ./facts { Count, zero }
import ./model
import ./samples { Drawn, count, drawn_facts, group, triangle }

test "three pairs of an even size have an audience, and of an odd size have none" {
  expect find_audience(triangle(:exactly, 1_000_000)) is :found(_)
  expect find_audience(triangle(:exactly, 1_000_001)) is :refuted(:by_cases(_, _, _))
}

test "a fraction can't hide among combinations that look alike" {
  pairs: List<List<Int>> = [[1, 2, 3, 4], [3, 4, 5, 6], [1, 2, 5, 6]]
  facts = Facts { combinations: 8, counts: pairs.map(pair => count(pair, :exactly, 1_000_001)) }
  expect find_audience(facts) is :refuted(_)
}

test "the cheapest audience may have fractions where another doesn't" {
  expect find_audience(triangle(:at_least, 1_000_001)) is :found(_)
}

test "an audience is found just if the model has one" (drawn: List<Drawn>) {
  counts = model.capped(drawn)
  finding = find_audience(drawn_facts(counts))
  if model.fitting(counts).is_empty() {
    expect finding is :refuted(_)
  } else {
    expect finding is :found(_)
  }
}

// The totals count those who saw four channels four times, which leaves half a person among them.
test "a suspect shows a contradiction that the search alone gives up on" {
  million = Integer.from_int(1_000_000)
  fours = Group.frequency(32, 4, 4)
  totals = List.filled_by(5, bit => Count {
    group: Group.overlap(32, 1 << bit),
    relation: :exactly,
    people: million,
  })

  others = Group.of(32, at => u64(at).count_ones() is 2 | 3 | 5)
  facts = Facts {
    combinations: 32,
    counts: totals + [
      Count { group: Group.frequency(32, 1, 1), relation: :exactly, people: million.add_int(2) },
      Count { group: others, relation: :at_most, people: zero },
    ],
  }

  expect find_audience(facts) is :refuted(_)

  // With a sixth channel that nothing counts, the half is in just a part of its layer.
  wider = Facts { ..facts, combinations: 64 }
  expect find_audience(wider) is :undecided(_)
  expect find_audience(wider, [Group.overlap(32, 3), fours]) is :refuted(_)
}
