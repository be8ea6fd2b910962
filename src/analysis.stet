// Answers questions about a campaign, unless its counts contradict each other.
import big { Integer }
import ./bounds { Bound, Side }
import ./contradictions { Contradiction }
import ./facts { Count, Example, Facts, Group, Relation, max_channels }
import ./search
import ./simplex { Tableau }
import ./sums { WeightedSum }

// Where to look for an example, as a number of people from its bound.
data Aim { distance: Int, is_exact: Bool = false }

// If no example meets a bound, these are tried in turn. A search that's free to move toward the
// bound can get stuck there, where only fractions fit, so some hold it at an exact distance.
const near_misses: List<Aim> = [
  Aim { distance: 1 },
  Aim { distance: 2 },
  Aim { distance: 4 },
  Aim { distance: 16 },
  Aim { distance: 16, is_exact: true },
  Aim { distance: 15, is_exact: true },
  Aim { distance: 11 },
  Aim { distance: 40 },
  Aim { distance: 1000 },
]

pub type Witness =
  | attaining(Example)
  | nearest(Example)  // This is the closest that was found, and not always the closest there is.
  | missing

pub data Extreme { bound: Bound, witness: Witness }

pub type Most = limited(Extreme) | unlimited(combination: Size)

pub data Answer { question: Group, fewest: Extreme, most: Most }

pub type Analysis =
  | contradictory(List<Contradiction>)
  | answered(answers: List<Answer>, has_audience: Bool)  // It's false if the search gave up.

pub spec fn Witness.is_honest(self, facts: Facts, question: Group, bound: Bound) -> Bool {
  match self {
    :attaining(example) => example.audience().fits(facts)
      and example.audience().size_of(question) == bound.people.value()
    :nearest(example) => example.audience().fits(facts)
      and example.audience().size_of(question) != bound.people.value()
    :missing => true
  }
}

pub spec fn Extreme.is_right(self, facts: Facts, question: Group, side: Side) -> Bool {
  @bound.holds(facts, question, side)
    and @bound.follows_from_its_sum(facts, question, side)
    and @bound.is_tightest(facts, question, side)
    and @bound.is_met(facts, question)
    and @witness.is_honest(facts, question, @bound)
}

pub spec fn Answer.is_right(self, facts: Facts) -> Bool {
  @fewest.is_right(facts, @question, :lower) and match @most {
    :limited(most) => most.is_right(facts, @question, :upper)
    :unlimited(combination) => bounds.is_uncapped(facts, @question, combination)
      and bounds.is_unbounded(facts, @question)
      and bounds.has_no_upper_sum(facts, @question)
  }
}

// There's a right answer for each question, in order.
pub spec fn are_right(answers: [Answer], facts: Facts, questions: [Group]) -> Bool {
  answers.size == questions.size and every at in 0..answers.size {
    answers[at].question == questions[at] and answers[at].is_right(facts)
  }
}

// Each of its bounds comes with an example if `has_audience`, and otherwise neither does.
pub spec fn Answer.has_examples_just_if(self, has_audience: Bool) -> Bool {
  (@fewest.witness is not :missing) == has_audience
    and if @most is :limited(most) { (most.witness is not :missing) == has_audience }
}

spec fn Witness.example(self) -> Example? {
  match self {
    :attaining(example) | :nearest(example) => example
    :missing => none
  }
}

// How many people the example is from the bound.
spec fn Extreme.miss(self, example: Example, question: Group) -> Int {
  (example.audience().size_of(question) - @bound.people.value()).abs()
}

// The rival is no nearer to the bound than the example under it. If it meets the bound, then that's
// called attainable.
spec fn Extreme.is_unbeaten_by(self, rival: Example, question: Group) -> Bool {
  @witness.example() is some(own)
    and @miss(own, question) <= @miss(rival, question)
    and if @miss(rival, question) == 0 { @witness is :attaining(_) }
}

spec fn Answer.is_unbeaten_by(self, rival: Example) -> Bool {
  @fewest.is_unbeaten_by(rival, @question)
    and if @most is :limited(most) { most.is_unbeaten_by(rival, @question) }
}

// No bound's example is beaten by one that's shown anywhere among the answers.
pub spec fn show_the_nearest(answers: [Answer]) -> Bool {
  every answer in answers {
    every other in answers {
      (if other.fewest.witness.example() is some(rival) { answer.is_unbeaten_by(rival) })
        and if other.most is :limited(most) and most.witness.example() is some(rival) {
          answer.is_unbeaten_by(rival)
        }
    }
  }
}

pub fn analyze(facts: Facts, questions: [Group]) -> Analysis {
  claim if result is :answered(answers, _) { are_right(answers, facts, questions) }
  claim if result is :answered(answers, _) { show_the_nearest(answers) }
  claim if result is :answered(answers, has_audience) {
    every answer in answers { answer.has_examples_just_if(has_audience) }
  }

  // Even if the search gives up, counts that a sum refutes are never answered.
  claim if result is :answered(_, _) {
    facts.allows_fractions() and every sum: WeightedSum { not sum.contradicts(facts) }
  }

  claim if result is :answered(_, true) { not facts.is_impossible() }
  claim if result is :contradictory(found) {
    facts.is_impossible() and found.size > 0 and every each in found { each.is_real(facts) }
  }

  claim if result is :contradictory(found) {
    contradictions.are_separate(found) and contradictions.leave_none_out(found, facts)
  }

  var known = List<Example>()
  match contradictions.judge(facts, suspects(facts.combinations, questions)) {
    :contradictory(found) => return :contradictory(found)
    :consistent(example) => known.push(example)
    :undecided => {}
  }

  proof sums.no_sum_contradicts(facts)

  answers = answer_all(facts, edit known, questions)
  :answered(answers, not known.is_empty())
}

// `known` has audiences that fit, and gains those that are found. One bound's search may turn up
// the best example for another, so none is chosen until all the searches are done.
fn answer_all(facts: Facts, edit known: List<Example>, questions: [Group]) -> List<Answer> {
  claim are_right(result, facts, questions) and show_the_nearest(result)
  claim every answer in result { answer.has_examples_just_if(not known.is_empty()) }
  claim all_fit(known, facts)

  var settled = Tableau.new(facts)
  if settled.settle() is not none { panic("counts that no sum refutes can be settled") }

  answers = questions.map(question => bounds_alone(facts, settled, question))
  find_examples(facts, answers, [Aim { distance: 0 }], edit known)

  // Without a known audience, there's little hope of a near miss.
  if not known.is_empty() { find_examples(facts, answers, near_misses, edit known) }
  if not known.all(example => example.fits(facts)) { panic("an example fits the counts") }

  answers.map(answer => answer.with_nearest(known))
}

spec fn all_fit(examples: [Example], facts: Facts) -> Bool {
  every example in examples { example.audience().fits(facts) }
}

// The questions are among these so that no answer's rounded bounds can cross.
fn suspects(combinations: Size, questions: [Group]) -> List<Group> {
  (copy questions)
    + List.filled_by(max_channels, at => Group.frequency(combinations, at + 1, max_channels))
    + List.filled_by(combinations, channels => Group.overlap(combinations, channels))
}

// Returns an answer that has no examples yet.
fn bounds_alone(facts: Facts, settled: Tableau, question: Group) -> Answer {
  claim result.question == question and result.is_right(facts)

  fewest = Extreme { bound: bounds.find_bound(facts, settled, question, :lower), witness: :missing }
  most: Most = match bounds.uncapped_combination(facts, question) {
    some(combination) => :unlimited(combination)
    none => :limited(Extreme {
      bound: bounds.find_bound(facts, settled, question, :upper),
      witness: :missing,
    })
  }

  Answer { question, fewest, most }
}

fn find_examples(facts: Facts, answers: [Answer], aims: [Aim], edit known: List<Example>) {
  for answer in answers {
    find_example(facts, answer.question, :lower, answer.fewest.bound, aims, edit known)
    if answer.most is :limited(most) {
      find_example(facts, answer.question, :upper, most.bound, aims, edit known)
    }
  }
}

// Tries each aim in turn, until an audience that near is known.
fn find_example(
  facts: Facts,
  question: Group,
  side: Side,
  bound: Bound,
  aims: [Aim],
  edit known: List<Example>,
) {
  or_nearer: Relation = if side is :lower { :at_most } else { :at_least }
  for aim in aims {
    near = Count {
      group: copy question,
      relation: or_nearer,
      people: bound.people.sub_int(side.sign * aim.distance),
    }

    if known.any(example => example.meets(near)) { return }

    wanted = Count { ..near, relation: if aim.is_exact { :exactly } else { or_nearer } }
    if search.find_audience(facts.assuming(wanted)) is :found(example) {
      known.push(example)
      return
    }
  }
}

spec fn Witness.is_among(self, known: [Example]) -> Bool {
  if @example() is some(example) { known.has(example) }
}

fn Answer.with_nearest(self, known: [Example]) -> Answer {
  claim result.question == @question and result.has_examples_just_if(not known.is_empty())
  claim every facts: Facts {
    if @is_right(facts) and all_fit(known, facts) { result.is_right(facts) }
  }

  claim every rival in known { result.is_unbeaten_by(rival) }
  claim result.fewest.witness.is_among(known)
  claim if result.most is :limited(most) { most.witness.is_among(known) }

  most: Most = match @most {
    :limited(extreme) => :limited(extreme.with_nearest(known, @question))
    :unlimited(combination) => :unlimited(combination)
  }

  Answer { question: @question, fewest: @fewest.with_nearest(known, @question), most }
}

fn Extreme.with_nearest(self, known: [Example], question: Group) -> Extreme {
  claim result.bound == @bound and result.witness.is_among(known)
  claim every rival in known { result.is_unbeaten_by(rival, question) }

  var nearest = known.first() else return Extreme { bound: @bound, witness: :missing }
  var least = @distance_to(nearest, question)
  for at, example in known {
    invariant known.has(nearest) and least.value() == @miss(nearest, question)
    invariant every rival in known[..at] { least.value() <= @miss(rival, question) }

    distance = @distance_to(example, question)
    if distance.compare(least) < 0 { (nearest, least) = (example, distance) }
  }

  Extreme {
    bound: @bound,
    witness: if least.is_zero() { :attaining(nearest) } else { :nearest(nearest) },
  }
}

fn Extreme.distance_to(self, example: Example, question: Group) -> Integer {
  claim result.value() == @miss(example, question)

  example.size_of(question).sub(@bound.people).abs()
}
