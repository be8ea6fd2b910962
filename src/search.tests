import ./model
import ./samples { Drawn, count, drawn_facts, group, triangle }

test "three pairs of an even size have an audience, and of an odd size have none" {
  expect find_audience(triangle(:exactly, 1_000_000)) is :found(_)
  expect find_audience(triangle(:exactly, 1_000_001)) is :refuted(:by_cases(_, _, _))
}

test "a fraction can't hide among combinations that look alike" {
  pairs: List<List<Int>> = [[1, 2, 3, 4], [3, 4, 5, 6], [1, 2, 5, 6]]
  facts = Facts { combinations: 8, counts: pairs.map(pair => count(pair, :exactly, 1_000_001)) }
  expect find_audience(facts) is :refuted(_)
}

test "the cheapest audience may have fractions where another doesn't" {
  expect find_audience(triangle(:at_least, 1_000_001)) is :found(_)
}

test "an audience is found just if the model has one" (drawn: List<Drawn>) {
  counts = model.capped(drawn)
  finding = find_audience(drawn_facts(counts))
  if model.fitting(counts).is_empty() {
    expect finding is :refuted(_)
  } else {
    expect finding is :found(_)
  }
}

// The totals count those who saw two channels twice, which leaves half a person among them.
test "a suspect shows a contradiction that the search alone gives up on" {
  facts = Facts {
    combinations: 8,
    counts: [
      count([1, 3, 5, 7], :exactly, 1_000_000),
      count([2, 3, 6, 7], :exactly, 1_000_000),
      count([4, 5, 6, 7], :exactly, 1_000_000),
      count([1, 2, 4], :exactly, 1_000_001),
      count([7], :at_most, 0),
    ],
  }

  expect find_audience(facts) is :undecided(_)
  expect find_audience(facts, [group([1, 3]), group([3, 5, 6])]) is :refuted(_)
}
