// How wide a question's range can still be after a study, with the pair of sums that proves it.
//
// That's the most that the question's size can differ between two audiences that agree on the
// study. The solver takes those as one audience with twice the combinations, in two halves.
import big { Integer }
import ./facts { Count, Example, Facts, FractionalExample, Group, zero }
import ./simplex { Tableau }
import ./studies { Study }
import ./sum_pairs { SumPair }
import ./sums { Term, WeightedSum }

// The exact promise is the sums' total over `times`, and `people` is that rounded down.
pub data Promise { people: Integer, sums: SumPair, times: Integer }

// Two lots of people, with each person shrunk to one `scale`th of a person.
data Twins { larger: Example, smaller: Example, scale: Integer }

// Says whether both meet every count at this scale, and have the same size in each of the groups.
fn Twins.agree(self, facts: Facts, study: Study) -> Bool {
  FractionalExample { whole: @larger, scale: @scale }.meets_all(facts)
    and FractionalExample { whole: @smaller, scale: @scale }.meets_all(facts)
    and study.groups.all(group => @difference(group).compare(zero) == 0)
}

fn Twins.difference(self, group: Group) -> Integer {
  @larger.size_of(group).sub(@smaller.size_of(group))
}

// Checks the solver's sums, and rounds them. Returns none if they don't limit the question's width,
// or if the solver's audiences don't show that they're the tightest.
fn checked_promise(
  facts: Facts,
  question: Group,
  study: Study,
  sums: SumPair,
  times: Integer,
  met_by: Twins,
) -> Promise? {
  if times.compare(zero) <= 0 or not sums.limits(facts, question, study, times) { return none }
  if met_by.scale.compare(zero) <= 0 or not met_by.agree(facts, study) { return none }

  total = sums.total()
  if times.mul(met_by.difference(question)).compare(met_by.scale.mul(total)) != 0 { return none }

  division = try total.div_rem_floor(times)
  Promise { people: division.quotient, sums, times }
}

// With a scale of 0, twins are people who can join two audiences any number of times, without
// breaking a count. This checks that they widen the question, and that the study can't tell.
fn Twins.widen_forever(self, facts: Facts, question: Group, study: Study) -> Bool {
  @scale.compare(zero) == 0 and @agree(facts, study) and @difference(question).compare(zero) > 0
}

// Returns a settled tableau of two audiences that each fit the facts.
pub fn settle_twice(facts: Facts) -> Tableau {
  size = facts.combinations
  counts = facts.counts.map(count => Count { ..count, group: in_first_half(count.group, size) })
    + facts.counts.map(count => Count { ..count, group: in_second_half(count.group, size) })
  var tableau = Tableau.new(Facts { combinations: 2 * size, counts }, List.filled(2 * size, 1))
  if tableau.settle() is not none { panic("counts that are answered can be settled") }
  tableau
}

fn in_first_half(group: Group, size: Size) -> Group {
  Group.of(2 * size, at => at < size and group.has(at))
}

fn in_second_half(group: Group, size: Size) -> Group {
  Group.of(2 * size, at => at >= size and group.has(at - size))
}

fn Twins.from_halves(both: Example, scale: Integer) -> Twins {
  size = both.people.size / 2
  Twins {
    larger: Example { people: copy both.people[..size] },
    smaller: Example { people: copy both.people[size..] },
    scale,
  }
}

// `twice` is from `settle_twice`. Returns none if the study may leave the question unlimited.
pub fn find_promise(facts: Facts, take twice: Tableau, question: Group, study: Study) -> Promise? {
  size = facts.combinations
  for group in study.groups {
    twice.tie(in_first_half(group, size), in_second_half(group, size))
  }

  if twice.settle() is not none { panic("an audience agrees with itself") }

  match twice.maximize_lead(in_first_half(question, size), in_second_half(question, size)) {
    :greatest(count_weights, tie_weights, times, example) => {
      results = study.groups.map(group => Count { group, relation: :exactly, people: zero })
      sums = SumPair {
        upper: weighted(facts.counts, count_weights[..facts.counts.size]),
        lower: weighted(facts.counts, count_weights[facts.counts.size..]),
        unknowns: weighted(results, tie_weights),
      }

      met_by = Twins.from_halves(example.whole, example.scale)
      checked_promise(facts, question, study, sums, times, met_by)
        else panic("the solver's sums prove the smallest promise")
    }
    :endless(growth) => {
      if not Twins.from_halves(growth, zero).widen_forever(facts, question, study) {
        panic("the solver's growth shows that there's no promise")
      }

      none
    }
  }
}

fn weighted(counts: [Count], weights: [Integer]) -> WeightedSum {
  terms = List.filled_by(counts.size, at => Term { weight: weights[at], count: counts[at] })
  WeightedSum { terms: terms.filter(term => not term.weight.is_zero()) }
}
