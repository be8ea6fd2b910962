import ./model
import ./samples { Drawn, count, drawn_facts, triangle, two_channels, weighted }

fn named(counts: List<Count>) -> List<List<Count>> {
  :contradictory(found) = judge(Facts { combinations: 8, counts }, []) else return []
  found.map(each => each.named.counts)
}

test "counts that an audience fits aren't named" {
  expect judge(two_channels(), []) is :consistent(_)
}

test "two separate mistakes are both named, and the innocent count isn't" {
  first = count([1, 3, 5, 7], :exactly, 10)
  overlap = count([3, 7], :exactly, 11)
  innocent = count([2, 3, 6, 7], :exactly, 50)
  third = count([4, 5, 6, 7], :exactly, 20)
  third_again = count([4, 5, 6, 7], :exactly, 21)
  found = named([first, third, innocent, overlap, third_again])
  expect found.size == 2 and found.has([first, overlap]) and found.has([third, third_again])
}

test "a count of people who can't exist is named alone" {
  expect named([count([1], :exactly, 5), count([], :at_least, 1)]) == [[count([], :at_least, 1)]]
}

test "counts that only half people fit are named" {
  counts = triangle(:exactly, 7).counts
  expect named(counts + [count([0], :exactly, 3)]) == [counts]
}

test "a count that an argument about whole people uses, but doesn't need, isn't named" {
  needed = triangle(:exactly, 7)
  spare = count([0], :exactly, 3)
  refutation = Refutation.by_remainder(weighted(needed.counts + [spare], [1, 1, 1, 2]), 2)
  expect refutation.refutes(needed.assuming(spare))
  expect narrowed(needed.assuming(spare), refutation, []).named == needed
}

fn compare_with_model(drawn: [Drawn]) {
  counts = model.capped(drawn)
  facts = drawn_facts(counts)
  verdict = judge(facts, [])
  if not model.fitting(counts).is_empty() {
    expect verdict is :consistent(_)
    return
  }

  :contradictory(found) = verdict else panic("the model has no audience")
  rest = facts.counts.filter(count => not found.any(each => each.named.counts.has(count)))
  expect find_audience(Facts { ..facts, counts: rest }) is :found(_)

  for contradiction in found {
    for dropped in contradiction.named.counts {
      others = Facts { ..facts, counts: contradiction.named.counts.filter(each => each != dropped) }
      if contradiction.refutation is :by_sum(_) {
        var afresh = Tableau.new(others)
        expect afresh.settle() is none
      } else {
        expect find_audience(others) is not :refuted(_)
      }
    }
  }
}

test "the verdict is the model's, and the counts that aren't named agree" (drawn: List<Drawn>) {
  compare_with_model(drawn)
}

// Drawn counts seldom give a contradiction of this kind.
test "the verdict is the model's where only half people fit" {
  pairs: List<u8> = [0b00110, 0b10100, 0b10010]
  compare_with_model(pairs.map(members => Drawn { members, relation: :exactly, people: 1 }))
}
