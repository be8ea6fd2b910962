// Names the counts that contradict each other.
import ./facts { Count, Example, Facts, Group }
import ./refutations { Refutation }
import ./search { find_audience }
import ./simplex { Tableau }

// Some of the counts, and why no audience fits them.
pub data Contradiction { named: Facts, refutation: Refutation }

// The named counts are among those that were given, and no audience fits even those alone.
pub spec fn Contradiction.is_real(self, facts: Facts) -> Bool {
  @named.combinations == facts.combinations
    and (every count in @named.counts { facts.counts.has(count) })
    and @named.is_impossible()
}

pub type Verdict = consistent(Example) | contradictory(List<Contradiction>) | undecided

// Finds an audience that fits, or else contradictions that have no count in common, until the
// counts that are left have no more.
pub fn judge(facts: Facts, suspects: [Group]) -> Verdict {
  claim if result is :consistent(example) { example.audience().fits(facts) }
  claim if result is not :contradictory(_) { facts.allows_fractions() }
  claim if result is :contradictory(found) {
    facts.is_impossible() and found.size > 0 and every each in found { each.is_real(facts) }
  }

  var refutation = match find_audience(facts, suspects) {
    :found(example) => return :consistent(example)
    :undecided(_) => return :undecided
    :refuted(first) => first
  }

  var found = List<Contradiction>(), rest = facts
  loop {
    contradiction = narrowed(rest, refutation, suspects)
    if not contradiction.is_checked(facts) { panic("the named counts contradict each other") }
    rest.counts.retain(count => not contradiction.named.counts.has(count))
    found.push(contradiction)

    :refuted(next) = find_audience(rest, suspects) else return :contradictory(found)
    refutation = next
  }
}

fn Contradiction.is_checked(self, facts: Facts) -> Bool {
  claim if result { @is_real(facts) }

  @named.combinations == facts.combinations
    and @named.counts.all(count => facts.counts.has(count))
    and @refutation.refutes(@named)
}

// Tries without each count in turn, so that none is blamed that the contradiction doesn't need.
fn narrowed(facts: Facts, refutation: Refutation, suspects: [Group]) -> Contradiction {
  var smallest = blamed(facts, refutation)
  for count in copy smallest.named.counts {
    if not smallest.named.counts.has(count) { continue }

    others = Facts { ..smallest.named, counts: smallest.named.counts.filter(each => each != count) }
    if refute_like(refutation, others, suspects) is some(next) { smallest = blamed(others, next) }
  }

  smallest
}

fn blamed(facts: Facts, refutation: Refutation) -> Contradiction {
  counts = facts.counts.filter(count => refutation.relies_on(count))
  Contradiction { named: Facts { ..facts, counts }, refutation }
}

// A sum is only traded for another sum, since a reader can check one by hand.
fn refute_like(original: Refutation, facts: Facts, suspects: [Group]) -> Refutation? {
  if original is :by_sum(_) {
    var tableau = Tableau.new(facts, List.filled(facts.combinations, 1))
    return Refutation.by_sum(try tableau.settle())
  }

  :refuted(refutation) = find_audience(facts, suspects) else return none
  refutation
}
