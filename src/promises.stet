// How wide a question's range can still be after a study, with the pair of sums that proves it.
//
// That's the most that the question's size can differ between two audiences that agree on the
// study. The solver takes those as one audience with twice the combinations, in two halves.
import big { Integer }
import ./facts { Count, Example, Facts, FractionalExample, Group, zero }
import ./simplex { Optimum, Tableau }
import ./studies { Study }
import ./sum_pairs { Couple, SumPair }
import ./sums { WeightedSum }

// The exact promise is the sums' total over `times`, and `people` is that rounded down.
pub data Promise { people: Integer, sums: SumPair, times: Integer }

// The sums are a proof, and the promise is their difference rounded down.
pub spec fn Promise.follows_from_its_sums(
  self,
  facts: Facts,
  question: Group,
  study: Study,
) -> Bool {
  times = @times.value()
  @sums.covers(facts, question, study, times)
    and times > 0
    and times * @people.value() <= @sums.value() < times * (@people.value() + 1)
}

// Two audiences that agree on the study differ by just what the sums allow, and no two by more.
pub spec fn Promise.is_the_worst_case(self, facts: Facts, question: Group, study: Study) -> Bool {
  (any couple: Couple {
    couple.scale > 0
      and couple.agrees(facts, study)
      and @times.value() * couple.difference(question) == couple.scale * @sums.value()
  })
    and every couple: Couple {
      if couple.agrees(facts, study) {
        @times.value() * couple.difference(question) <= couple.scale * @sums.value()
      }
    }
}

// Any pair of sums, with fractions for weights: each is the pair's weight over `times`.
pub spec data RivalPair { sums: SumPair, times: Int }

// Some pair of sums proves a promise, once it's rounded down, of less than `people`.
pub spec fn can_beat(facts: Facts, question: Group, study: Study, people: Int) -> Bool {
  any rival: RivalPair {
    rival.times > 0
      and rival.sums.covers(facts, question, study, rival.times)
      and rival.sums.value() < rival.times * people
  }
}

// No pair of sums proves any promise at all.
pub spec fn has_no_promise(facts: Facts, question: Group, study: Study) -> Bool {
  every rival: RivalPair {
    if rival.times > 0 { not rival.sums.covers(facts, question, study, rival.times) }
  }
}

pub spec fn Promise.is_right(self, facts: Facts, question: Group, study: Study) -> Bool {
  @follows_from_its_sums(facts, question, study)
    and @is_the_worst_case(facts, question, study)
    and not can_beat(facts, question, study, @people.value())
}

// Every pair of sums has to allow for two audiences that are as far apart as promised.
proof fn met_promise_is_right(
  promise: Promise,
  facts: Facts,
  question: Group,
  study: Study,
  met_by: Couple,
) {
  require promise.follows_from_its_sums(facts, question, study)
  require met_by.scale > 0, met_by.agrees(facts, study)
  require promise.times.value() * met_by.difference(question) == met_by.scale * promise.sums.value()
  claim promise.is_right(facts, question, study)

  times = promise.times.value()
  prove every couple: Couple {
    if couple.agrees(facts, study) {
      times * couple.difference(question) <= couple.scale * promise.sums.value()
    }
  } by {
    sum_pairs.covering_pair_is_a_limit(promise.sums, facts, question, study, times, couple)
  }

  prove met_by.difference(question) >= met_by.scale * promise.people.value()
  prove every rival: RivalPair {
    if rival.times > 0 and rival.sums.covers(facts, question, study, rival.times) {
      rival.sums.value() >= rival.times * promise.people.value()
    }
  } by {
    sum_pairs.covering_pair_is_a_limit(rival.sums, facts, question, study, rival.times, met_by)
  }
}

// Two lots of people, with each person shrunk to one `scale`th of a person.
data Twins { larger: Example, smaller: Example, scale: Integer }

spec fn Twins.couple(self) -> Couple {
  Couple { larger: @larger.audience(), smaller: @smaller.audience(), scale: @scale.value() }
}

fn Twins.agree(self, facts: Facts, study: Study) -> Bool {
  claim result == @couple().agrees(facts, study)

  FractionalExample { whole: @larger, scale: @scale }.meets_all(facts)
    and FractionalExample { whole: @smaller, scale: @scale }.meets_all(facts)
    and study.groups.all(group => @difference(group).compare(zero) == 0)
}

fn Twins.difference(self, group: Group) -> Integer {
  claim result.value() == @couple().difference(group)

  @larger.size_of(group).sub(@smaller.size_of(group))
}

// Checks the solver's sums, and rounds them. Returns none if they don't limit the question's width,
// or if the solver's audiences don't show that they're the tightest.
fn checked_promise(
  facts: Facts,
  question: Group,
  study: Study,
  sums: SumPair,
  times: Integer,
  met_by: Twins,
) -> Promise? {
  claim if result is some(promise) { promise.is_right(facts, question, study) }

  if times.compare(zero) <= 0 or not sums.limits(facts, question, study, times) { return none }
  if met_by.scale.compare(zero) <= 0 or not met_by.agree(facts, study) { return none }

  total = sums.total()
  if times.mul(met_by.difference(question)).compare(met_by.scale.mul(total)) != 0 { return none }

  division = try total.div_rem_floor(times)
  promise = Promise { people: division.quotient, sums, times }
  proof met_promise_is_right(promise, facts, question, study, met_by.couple())
  promise
}

// With a scale of 0, twins are people who can join two audiences any number of times, without
// breaking a count. This checks that they widen the question, and that the study can't tell.
fn Twins.widen_forever(self, facts: Facts, question: Group, study: Study) -> Bool {
  claim if result { has_no_promise(facts, question, study) }

  prove every rival: RivalPair {
    if rival.sums.covers(facts, question, study, rival.times) and @couple().agrees(facts, study) {
      rival.times * @couple().difference(question) <= @scale.value() * rival.sums.value()
    }
  } by {
    sum_pairs.covering_pair_is_a_limit(rival.sums, facts, question, study, rival.times, @couple())
  }

  @scale.compare(zero) == 0 and @agree(facts, study) and @difference(question).compare(zero) > 0
}

// Returns a settled tableau of two audiences that each fit the facts.
pub fn settle_twice(facts: Facts) -> Tableau {
  size = facts.combinations
  counts = facts.counts.map(count => Count { ..count, group: in_first_half(count.group, size) })
    + facts.counts.map(count => Count { ..count, group: in_second_half(count.group, size) })
  var tableau = Tableau.new(Facts { combinations: 2 * size, counts })
  if tableau.settle() is not none { panic("counts that are answered can be settled") }
  tableau
}

fn in_first_half(group: Group, size: Size) -> Group {
  Group.of(2 * size, at => at < size and group.has(at))
}

fn in_second_half(group: Group, size: Size) -> Group {
  Group.of(2 * size, at => at >= size and group.has(at - size))
}

fn Twins.from_halves(both: Example, scale: Integer) -> Twins {
  size = both.people.size / 2
  Twins {
    larger: Example { people: copy both.people[..size] },
    smaller: Example { people: copy both.people[size..] },
    scale,
  }
}

// `twice` is from `settle_twice`. Returns none if the study may leave the question unlimited.
pub fn find_promise(facts: Facts, take twice: Tableau, question: Group, study: Study) -> Promise? {
  claim match result {
    some(promise) => promise.is_right(facts, question, study)
    none => has_no_promise(facts, question, study)
  }

  size = facts.combinations
  for group in study.groups {
    twice.tie(in_first_half(group, size), in_second_half(group, size))
  }

  if twice.settle() is not none { panic("an audience agrees with itself") }

  match twice.maximize_lead(in_first_half(question, size), in_second_half(question, size)) {
    :greatest(Optimum { count_weights, tie_weights, times, example }) => {
      results = study.groups.map(group => Count { group, relation: :exactly, people: zero })
      sums = SumPair {
        upper: WeightedSum.of(facts.counts, count_weights[..facts.counts.size]),
        lower: WeightedSum.of(facts.counts, count_weights[facts.counts.size..]),
        unknowns: WeightedSum.of(results, tie_weights),
      }

      met_by = Twins.from_halves(example.whole, example.scale)
      checked_promise(facts, question, study, sums, times, met_by)
        else panic("the solver's sums prove the smallest promise")
    }
    :endless(growth) => {
      if not Twins.from_halves(growth, zero).widen_forever(facts, question, study) {
        panic("the solver's growth shows that there's no promise")
      }

      none
    }
  }
}
