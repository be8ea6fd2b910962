// Both of a question's bounds, before any audience has been looked for.
import ./bounds { Bound }
import ./facts { Facts, Group }
import ./simplex { Tableau }

pub type Upper = limited(Bound) | unlimited(combination: Size)

pub data Range { question: Group, lower: Bound, upper: Upper }

pub spec fn Range.is_right(self, facts: Facts) -> Bool {
  @lower.is_right(facts, @question, :lower) and match @upper {
    :limited(upper) => upper.is_right(facts, @question, :upper)
    :unlimited(combination) => bounds.is_uncapped(facts, @question, combination)
      and bounds.is_unbounded(facts, @question)
      and bounds.has_no_upper_sum(facts, @question)
  }
}

// `settled` is a tableau of the facts.
pub fn find_range(facts: Facts, settled: Tableau, question: Group) -> Range {
  claim result.question == question and result.is_right(facts)

  lower = bounds.find_bound(facts, settled, question, :lower)
  upper: Upper = match bounds.uncapped_combination(facts, question) {
    some(combination) => :unlimited(combination)
    none => :limited(bounds.find_bound(facts, settled, question, :upper))
  }

  Range { question, lower, upper }
}
