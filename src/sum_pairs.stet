// An upper and a lower sum that share a study's unknown results, and the check of such a pair.
//
// Whatever the results are, each sum bounds the question as in sums.stet. The results have the same
// weights in both, so they cancel, and the gap between the two bounds is known in advance.
import big { Integer }
import ./facts { Facts, Group, zero }
import ./studies { Study }
import ./sums { WeightedSum }

// The upper sum is `upper` plus `unknowns`. The lower one is negated, like any lower bound's, so
// it's `lower` less `unknowns`. Those stand for the results, and their numbers are never read.
pub data SumPair { upper: WeightedSum, lower: WeightedSum, unknowns: WeightedSum }

// Returns the upper sum less the lower.
pub fn SumPair.total(self) -> Integer { @upper.total().add(@lower.total()) }

// Checks that, after the study, `times` times the question's width can't be more than the total.
pub fn SumPair.limits(self, facts: Facts, question: Group, study: Study, times: Integer) -> Bool {
  if not (@upper.uses_only(facts) and @lower.uses_only(facts)) { return false }
  if not @unknowns.terms.all(term => study.groups.has(term.count.group)) { return false }

  for combination in 0..facts.combinations {
    needed = if question.has(combination) { times } else { zero }
    unknown = @unknowns.times_counted(combination)
    if @upper.times_counted(combination).add(unknown).compare(needed) < 0 { return false }
    if @lower.times_counted(combination).sub(unknown).compare(needed.neg()) < 0 { return false }
  }

  true
}
