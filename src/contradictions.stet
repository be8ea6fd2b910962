// Names the counts that contradict each other.
import ./facts { Count, Example, Facts, Group }
import ./refutations { Refutation }
import ./search { find_audience }
import ./simplex { Tableau }

// Some of the counts, and why no audience fits them.
pub data Contradiction { named: Facts, refutation: Refutation }

// The named counts are among those that were given, and no audience fits even those alone.
pub spec fn Contradiction.is_real(self, facts: Facts) -> Bool {
  @named.combinations == facts.combinations
    and (every count in @named.counts { facts.counts.has(count) })
    and @named.is_impossible()
    and @refutation.shows_a_proof(@named)
}

// No count is named twice.
pub spec fn are_separate(found: [Contradiction]) -> Bool {
  every later in 0..found.size {
    every earlier in 0..later {
      every count in found[later].named.counts { not found[earlier].named.counts.has(count) }
    }
  }
}

// The counts that aren't named agree with each other, at least if people can be fractions.
pub spec fn leave_none_out(found: [Contradiction], facts: Facts) -> Bool {
  any rest: Facts {
    rest.combinations == facts.combinations
      and rest.allows_fractions()
      and every count in facts.counts {
        rest.counts.has(count) or any each in found { each.named.counts.has(count) }
      }
  }
}

pub type Verdict = consistent(Example) | contradictory(List<Contradiction>) | undecided

// Finds an audience that fits, or else contradictions that have no count in common, until the
// counts that are left have no more.
pub fn judge(facts: Facts, suspects: [Group]) -> Verdict {
  claim if result is :consistent(example) { example.audience().fits(facts) }
  claim if result is not :contradictory(_) { facts.allows_fractions() }
  claim if result is :contradictory(found) {
    facts.is_impossible() and found.size > 0 and every each in found { each.is_real(facts) }
  }

  claim if result is :contradictory(found) { are_separate(found) and leave_none_out(found, facts) }

  var refutation = match find_audience(facts, suspects) {
    :found(example) => return :consistent(example)
    :undecided(_) => return :undecided
    :refuted(first) => first
  }

  var found = List<Contradiction>(), rest = facts
  loop {
    invariant every count in rest.counts { facts.counts.has(count) }
    invariant every count in facts.counts {
      rest.counts.has(count) or any each in found { each.named.counts.has(count) }
    }

    invariant every each in found {
      every count in rest.counts { not each.named.counts.has(count) }
    }

    invariant are_separate(found)

    contradiction = narrowed(rest, refutation, suspects)
    if not contradiction.is_checked(rest) { panic("the named counts contradict each other") }
    rest.counts.retain(count => not contradiction.named.counts.has(count))
    found.push(contradiction)

    :refuted(next) = find_audience(rest, suspects) else return :contradictory(found)
    refutation = next
  }
}

fn Contradiction.is_checked(self, facts: Facts) -> Bool {
  claim if result { @is_real(facts) }

  @named.combinations == facts.combinations
    and @named.counts.all(count => facts.counts.has(count))
    and @refutation.refutes(@named)
}

// Tries without each count in turn, so that none is blamed that the contradiction doesn't need.
fn narrowed(facts: Facts, refutation: Refutation, suspects: [Group]) -> Contradiction {
  var smallest = blamed(facts, refutation)
  if refutation is :by_sum(_) { return narrowed_by_sums(smallest) }

  for count in copy smallest.named.counts {
    if not smallest.named.counts.has(count) { continue }

    others = Facts { ..smallest.named, counts: smallest.named.counts.filter(each => each != count) }
    if find_audience(others, suspects) is :refuted(next) { smallest = blamed(others, next) }
  }

  smallest
}

// A sum is only traded for another sum, since a reader can check one by hand.
fn narrowed_by_sums(take smallest: Contradiction) -> Contradiction {
  var tableau = Tableau.new(smallest.named)
  if tableau.settle() is none { panic("counts that a sum refutes can't be settled") }

  for count in copy smallest.named.counts {
    if not smallest.named.counts.has(count) { continue }

    var others = copy tableau
    others.remove(count)
    sum = others.settle() else continue
    smallest = blamed(others.facts, :by_sum(sum))
    spares = others.facts.counts.filter(each => not smallest.named.counts.has(each))
    for spare in spares { others.remove(spare) }
    tableau = others
  }

  smallest
}

fn blamed(facts: Facts, refutation: Refutation) -> Contradiction {
  counts = facts.counts.filter(count => refutation.relies_on(count))
  Contradiction { named: Facts { ..facts, counts }, refutation }
}
