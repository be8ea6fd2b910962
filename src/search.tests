import big { Integer }
import ./model
import ./samples { Drawn, count, drawn_facts, group, triangle }

test "three pairs of an even size have an audience, and of an odd size have none" {
  expect find_audience(triangle(:exactly, 1_000_000)) is :found(_)
  expect find_audience(triangle(:exactly, 1_000_001)) is :refuted(:by_cases(_, _, _))
}

test "a fraction can't hide among combinations that look alike" {
  pairs: List<List<Int>> = [[1, 2, 3, 4], [3, 4, 5, 6], [1, 2, 5, 6]]
  facts = Facts { combinations: 8, counts: pairs.map(pair => count(pair, :exactly, 1_000_001)) }
  expect find_audience(facts) is :refuted(_)
}

test "the cheapest audience may have fractions where another doesn't" {
  expect find_audience(triangle(:at_least, 1_000_001)) is :found(_)
}

test "an audience is found just if the model has one" (drawn: List<Drawn>) {
  counts = model.capped(drawn)
  finding = find_audience(drawn_facts(counts))
  if model.fitting(counts).is_empty() {
    expect finding is :refuted(_)
  } else {
    expect finding is :found(_)
  }
}

test "each tactic alone finds an audience just if the model has one" (
  drawn: List<Drawn>,
  seed: u8,
) {
  counts = model.capped(drawn)
  facts = drawn_facts(counts)
  tactic = each(Tactic.all)
  suspects: List<Group> = if tactic.is_layered { layers_and_parts(8) } else { [] }
  var attempt = Attempt { tactic, suspects, splits_left: 1000 }, rng = random.new(seed)
  finding = attempt.explore(Tableau.new(facts), 0, edit rng)
  if model.fitting(counts).is_empty() {
    expect finding is :refuted(refutation) and refutation.refutes(facts)
  } else {
    expect finding is :found(example) and example.fits(facts)
  }
}

// The totals count those who saw two channels twice, which leaves half a person among them unless
// somebody saw all three.
fn odd_totals(others: [Count]) -> Facts {
  totals: List<List<Int>> = [[1, 3, 5, 7], [2, 3, 6, 7], [4, 5, 6, 7]]
  counts = totals.map(members => count(members, :exactly, 1_000_000))
  Facts { combinations: 8, counts: counts + others }
}

fn is_refuted_by_pin(facts: Facts) -> Bool {
  var settled = Tableau.new(facts)
  settled.settle() is none
    and pinned_remainder(settled) is some(refutation)
    and refutation is :by_pin(_, _, _, _)
    and refutation.refutes(facts)
    and find_audience(facts) is :refuted(_)
}

test "a remainder can use a size that the counts fix without stating it" {
  alone = count([1, 2, 4], :exactly, 1_000_001)
  expect find_audience(odd_totals([alone])) is :found(_)
  expect is_refuted_by_pin(odd_totals([alone, count([7], :at_most, 0)]))

  between = [count([1, 2, 4, 7], :at_most, 1_000_001), count([1, 2, 4, 7], :at_least, 1_000_001)]
  expect is_refuted_by_pin(odd_totals(between))
}

// The triples count each person three times, apart from those who saw all three channels.
test "a layer with room for a few sizes is refuted if each leaves a remainder" {
  triples: List<List<Int>> = [[1, 2, 3, 7], [1, 2, 4], [1, 3, 4], [2, 3, 4]]
  facts = Facts { combinations: 8, counts: triples.map(triple => count(triple, :exactly, 101)) }
  expect is_refuted_by_pin(facts.assuming(count([7], :at_most, 1)))
  expect not is_refuted_by_pin(facts.assuming(count([7], :at_most, 2)))
  expect find_audience(facts.assuming(count([7], :at_most, 2))) is :found(_)
}

// The totals count those who saw four channels four times, which leaves half a person among them.
test "a suspect shows a contradiction that the search alone gives up on" {
  million = Integer.from_int(1_000_000)
  fours = Group.frequency(32, 4, 4)
  totals = List.filled_by(5, bit => Count {
    group: Group.overlap(32, 1 << bit),
    relation: :exactly,
    people: million,
  })

  others = Group.of(32, at => u64(at).count_ones() is 2 | 3 | 5)
  facts = Facts {
    combinations: 32,
    counts: totals + [
      Count { group: Group.frequency(32, 1, 1), relation: :exactly, people: million.add_int(2) },
      Count { group: others, relation: :at_most, people: zero },
    ],
  }

  expect find_audience(facts) is :refuted(_)

  // With a sixth channel that nothing counts, the half is in just a part of its layer.
  wider = Facts { ..facts, combinations: 64 }
  expect find_audience(wider) is :undecided(_)
  expect find_audience(wider, [Group.overlap(32, 3), fours]) is :refuted(_)
}
