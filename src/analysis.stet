// Answers questions about a campaign, unless its counts contradict each other.
import big { Integer }
import ./bounds { Bound, Side }
import ./contradictions { Contradiction }
import ./facts { Count, Example, Facts, Group, max_channels }
import ./search
import ./simplex { Tableau }
import ./sums { WeightedSum }

// If no example meets a bound, these are the distances from it at which to look for one.
const near_misses: List<Int> = [1, 2, 4, 16]

pub type Witness =
  | attaining(Example)
  | nearest(Example)  // This is the closest that was found, and not always the closest there is.
  | missing

pub data Extreme { bound: Bound, witness: Witness }

pub type Most = limited(Extreme) | unlimited(combination: Size)

pub data Answer { question: Group, fewest: Extreme, most: Most }

pub type Analysis =
  | contradictory(List<Contradiction>)
  | answered(answers: List<Answer>, has_audience: Bool)  // It's false if the search gave up.

pub spec fn Witness.is_honest(self, facts: Facts, question: Group, bound: Bound) -> Bool {
  match self {
    :attaining(example) => example.audience().fits(facts)
      and example.audience().size_of(question) == bound.people.value()
    :nearest(example) => example.audience().fits(facts)
      and example.audience().size_of(question) != bound.people.value()
    :missing => true
  }
}

pub spec fn Extreme.is_right(self, facts: Facts, question: Group, side: Side) -> Bool {
  @bound.holds(facts, question, side)
    and @bound.follows_from_its_sum(facts, question, side)
    and @bound.is_tightest(facts, question, side)
    and @witness.is_honest(facts, question, @bound)
}

pub spec fn Answer.is_right(self, facts: Facts) -> Bool {
  @fewest.is_right(facts, @question, :lower) and match @most {
    :limited(most) => most.is_right(facts, @question, :upper)
    :unlimited(combination) => bounds.is_uncapped(facts, @question, combination)
  }
}

pub fn analyze(facts: Facts, questions: [Group]) -> Analysis {
  claim if result is :answered(answers, _) {
    answers.size == questions.size and every at in 0..answers.size {
      answers[at].question == questions[at] and answers[at].is_right(facts)
    }
  }

  // Even if the search gives up, counts that a sum refutes are never answered.
  claim if result is :answered(_, _) {
    facts.allows_fractions() and every sum: WeightedSum { not sum.contradicts(facts) }
  }

  claim if result is :answered(_, true) { not facts.is_impossible() }
  claim if result is :contradictory(found) {
    facts.is_impossible() and found.size > 0 and every each in found { each.is_real(facts) }
  }

  var known: Example? = match contradictions.judge(facts, suspects(facts.combinations, questions)) {
    :contradictory(found) => return :contradictory(found)
    :consistent(example) => example
    :undecided => none
  }

  proof sums.no_sum_contradicts(facts)

  var settled = Tableau.new(facts, List.filled(facts.combinations, 1))
  if settled.settle() is not none { panic("counts that no sum refutes can be settled") }

  var answers = List<Answer>()
  for question in questions {
    fewest = find_extreme(facts, settled, edit known, question, :lower)
    most: Most = match bounds.uncapped_combination(facts, question) {
      some(combination) => :unlimited(combination)
      none => :limited(find_extreme(facts, settled, edit known, question, :upper))
    }

    answers.push(Answer { question, fewest, most })
  }

  :answered(answers, known is not none)
}

// The questions are among these so that no answer's rounded bounds can cross.
fn suspects(combinations: Size, questions: [Group]) -> List<Group> {
  (copy questions)
    + List.filled_by(max_channels, at => Group.frequency(combinations, at + 1, max_channels))
    + List.filled_by(combinations, channels => Group.overlap(combinations, channels))
}

// `known` is an audience that fits. If there's none yet, this bound's example becomes it.
fn find_extreme(
  facts: Facts,
  settled: Tableau,
  edit known: Example?,
  question: Group,
  side: Side,
) -> Extreme {
  claim result.is_right(facts, question, side)
  claim known == old known or (known is some(example) and example.audience().fits(facts))

  bound = bounds.find_bound(facts, settled, question, side)
  example = closest_example(facts, known, question, side, bound.people)
    else return Extreme { bound, witness: :missing }
  if not example.fits(facts) { panic("an example fits the counts") }
  if known is none { known = example }

  is_attained = example.size_of(question).compare(bound.people) == 0
  Extreme { bound, witness: if is_attained { :attaining(example) } else { :nearest(example) } }
}

// Without a known audience, there's little hope of a near miss.
fn closest_example(
  facts: Facts,
  known: Example?,
  question: Group,
  side: Side,
  bound: Integer,
) -> Example? {
  for distance in [0] + near_misses {
    target = bound.sub_int(side.sign * distance)
    if known is some(example) and example.size_of(question).compare(target) * side.sign >= 0 {
      break
    }

    aim = Count {
      group: copy question,
      relation: if side is :lower { :at_most } else { :at_least },
      people: target,
    }

    if search.find_audience(facts.assuming(aim)) is :found(example) { return example }
    if known is none { break }
  }

  known
}
