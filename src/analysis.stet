// Answers questions about a campaign, unless its counts contradict each other.
import big { Integer }
import ./bounds { Bound, Side }
import ./contradictions { Contradiction }
import ./facts { Count, Example, Facts, Group, max_channels }
import ./search
import ./simplex { Tableau }
import ./sums { WeightedSum }

// If no example meets a bound, these are the distances from it at which to look for one.
const near_misses: List<Int> = [1, 2, 4, 16]

pub type Witness =
  | attaining(Example)
  | nearest(Example)  // This is the closest that was found, and not always the closest there is.
  | missing

pub data Extreme { bound: Bound, witness: Witness }

pub type Most = limited(Extreme) | unlimited(combination: Size)

pub data Answer { question: Group, fewest: Extreme, most: Most }

pub type Analysis =
  | contradictory(List<Contradiction>)
  | answered(answers: List<Answer>, has_audience: Bool)  // It's false if the search gave up.

pub spec fn Witness.is_honest(self, facts: Facts, question: Group, bound: Bound) -> Bool {
  match self {
    :attaining(example) => example.audience().fits(facts)
      and example.audience().size_of(question) == bound.people.value()
    :nearest(example) => example.audience().fits(facts)
      and example.audience().size_of(question) != bound.people.value()
    :missing => true
  }
}

pub spec fn Extreme.is_right(self, facts: Facts, question: Group, side: Side) -> Bool {
  @bound.holds(facts, question, side)
    and @bound.follows_from_its_sum(facts, question, side)
    and @bound.is_tightest(facts, question, side)
    and @bound.is_met(facts, question)
    and @witness.is_honest(facts, question, @bound)
}

pub spec fn Answer.is_right(self, facts: Facts) -> Bool {
  @fewest.is_right(facts, @question, :lower) and match @most {
    :limited(most) => most.is_right(facts, @question, :upper)
    :unlimited(combination) => bounds.is_uncapped(facts, @question, combination)
      and bounds.is_unbounded(facts, @question)
      and bounds.has_no_upper_sum(facts, @question)
  }
}

// There's a right answer for each question, in order.
pub spec fn are_right(answers: [Answer], facts: Facts, questions: [Group]) -> Bool {
  answers.size == questions.size and every at in 0..answers.size {
    answers[at].question == questions[at] and answers[at].is_right(facts)
  }
}

// Each of its bounds comes with an example if `has_audience`, and otherwise neither does.
pub spec fn Answer.has_examples_just_if(self, has_audience: Bool) -> Bool {
  (@fewest.witness is not :missing) == has_audience
    and if @most is :limited(most) { (most.witness is not :missing) == has_audience }
}

spec fn Witness.example(self) -> Example? {
  match self {
    :attaining(example) | :nearest(example) => example
    :missing => none
  }
}

// The rival is no nearer to the bound than the example under it. If it meets the bound, then that's
// called attainable.
spec fn Extreme.is_unbeaten_by(self, rival: Example, question: Group) -> Bool {
  miss = (rival.audience().size_of(question) - @bound.people.value()).abs()
  @witness.example() is some(own)
    and (own.audience().size_of(question) - @bound.people.value()).abs() <= miss
    and if miss == 0 { @witness is :attaining(_) }
}

spec fn Answer.is_unbeaten_by(self, rival: Example) -> Bool {
  @fewest.is_unbeaten_by(rival, @question)
    and if @most is :limited(most) { most.is_unbeaten_by(rival, @question) }
}

// No bound's example is beaten by one that's shown anywhere among the answers.
pub spec fn show_the_nearest(answers: [Answer]) -> Bool {
  every answer in answers {
    every other in answers {
      (if other.fewest.witness.example() is some(rival) { answer.is_unbeaten_by(rival) })
        and if other.most is :limited(most) and most.witness.example() is some(rival) {
          answer.is_unbeaten_by(rival)
        }
    }
  }
}

pub fn analyze(facts: Facts, questions: [Group]) -> Analysis {
  claim if result is :answered(answers, _) { are_right(answers, facts, questions) }
  claim if result is :answered(answers, _) { show_the_nearest(answers) }
  claim if result is :answered(answers, has_audience) {
    every answer in answers { answer.has_examples_just_if(has_audience) }
  }

  // Even if the search gives up, counts that a sum refutes are never answered.
  claim if result is :answered(_, _) {
    facts.allows_fractions() and every sum: WeightedSum { not sum.contradicts(facts) }
  }

  claim if result is :answered(_, true) { not facts.is_impossible() }
  claim if result is :contradictory(found) {
    facts.is_impossible() and found.size > 0 and every each in found { each.is_real(facts) }
  }

  claim if result is :contradictory(found) {
    contradictions.are_separate(found) and contradictions.leave_none_out(found, facts)
  }

  var known: Example? = match contradictions.judge(facts, suspects(facts.combinations, questions)) {
    :contradictory(found) => return :contradictory(found)
    :consistent(example) => example
    :undecided => none
  }

  proof sums.no_sum_contradicts(facts)

  var settled = Tableau.new(facts, List.filled(facts.combinations, 1))
  if settled.settle() is not none { panic("counts that no sum refutes can be settled") }

  answers = answer_all(facts, settled, edit known, questions)
  :answered(answers, known is not none)
}

// `known` is an audience that fits. If there's none yet, the first example that's found becomes it.
fn answer_all(
  facts: Facts,
  settled: Tableau,
  edit known: Example?,
  questions: [Group],
) -> List<Answer> {
  claim are_right(result, facts, questions)
  claim every answer in result { answer.has_examples_just_if(known is not none) }
  claim known == old known or (known is some(example) and example.audience().fits(facts))

  had_audience = known is not none
  var answers = List<Answer>()
  for question in questions {
    fewest = find_extreme(facts, settled, edit known, question, :lower)
    most: Most = match bounds.uncapped_combination(facts, question) {
      some(combination) => :unlimited(combination)
      none => :limited(find_extreme(facts, settled, edit known, question, :upper))
    }

    // The bounds so far went without an example, and now they can have one.
    if known is not none and not had_audience {
      return answer_all(facts, settled, edit known, questions)
    }

    answers.push(Answer { question, fewest, most })
  }

  answers
}

// The questions are among these so that no answer's rounded bounds can cross.
fn suspects(combinations: Size, questions: [Group]) -> List<Group> {
  (copy questions)
    + List.filled_by(max_channels, at => Group.frequency(combinations, at + 1, max_channels))
    + List.filled_by(combinations, channels => Group.overlap(combinations, channels))
}

// `known` is an audience that fits. If there's none yet, this bound's example becomes it.
fn find_extreme(
  facts: Facts,
  settled: Tableau,
  edit known: Example?,
  question: Group,
  side: Side,
) -> Extreme {
  claim result.is_right(facts, question, side)
  claim (result.witness is :missing) == (known is none)
  claim known == old known or (known is some(example) and example.audience().fits(facts))

  bound = bounds.find_bound(facts, settled, question, side)
  example = closest_example(facts, known, question, side, bound.people)
    else return Extreme { bound, witness: :missing }
  if not example.fits(facts) { panic("an example fits the counts") }
  if known is none { known = example }

  is_attained = example.size_of(question).compare(bound.people) == 0
  Extreme { bound, witness: if is_attained { :attaining(example) } else { :nearest(example) } }
}

// Without a known audience, there's little hope of a near miss.
fn closest_example(
  facts: Facts,
  known: Example?,
  question: Group,
  side: Side,
  bound: Integer,
) -> Example? {
  for distance in [0] + near_misses {
    target = bound.sub_int(side.sign * distance)
    if known is some(example) and example.size_of(question).compare(target) * side.sign >= 0 {
      break
    }

    aim = Count {
      group: copy question,
      relation: if side is :lower { :at_most } else { :at_least },
      people: target,
    }

    if search.find_audience(facts.assuming(aim)) is :found(example) { return example }
    if known is none { break }
  }

  known
}
