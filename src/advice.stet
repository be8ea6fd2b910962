// Says which studies are sure to narrow a question's range, and by how much.
import big { Integer }
import ./answers { Answer }
import ./facts { Facts, Group }
import ./outcomes
import ./promises { Promise, can_beat, has_no_promise }
import ./simplex { Tableau }
import ./studies { Study }

const most_listed = 5

// `position` is the study's place among all the studies.
pub data Suggestion { study: Study, position: Size, promise: Promise }

// There's no width if the question has no upper bound.
pub data Advice { width: Integer?, suggestions: List<Suggestion> }

spec fn is_width_of(width: Integer?, answer: Answer) -> Bool {
  match answer.most {
    :limited(most) => width is some(now)
      and now.value() == most.bound.people.value() - answer.fewest.bound.people.value()
    :unlimited(_) => width is none
  }
}

// Each suggestion is one of the studies, with its own promise, which is less than the width.
spec fn Advice.lists_only_gains(self, facts: Facts, question: Group, studies: [Study]) -> Bool {
  every each in @suggestions {
    each.position < studies.size
      and each.study == studies[each.position]
      and each.promise.is_right(facts, question, each.study)
      and outcomes.is_kept(each.promise, facts, question, each.study)
      and if @width is some(now) { each.promise.people.value() < now.value() }
  }
}

// The smallest promise is first, and ties keep the studies' order.
spec fn are_ranked(suggestions: [Suggestion]) -> Bool {
  every later in 0..suggestions.size {
    every earlier in 0..later {
      (a, b) = (suggestions[earlier], suggestions[later])
      a.promise.people.value() < b.promise.people.value()
        or (a.promise.people.value() == b.promise.people.value() and a.position < b.position)
    }
  }
}

// No sums could show that the study narrows the range.
spec fn is_no_gain(facts: Facts, question: Group, study: Study, width: Integer?) -> Bool {
  has_no_promise(facts, question, study)
    or (width is some(now) and not can_beat(facts, question, study, now.value()))
}

// The study is no gain, or else five are listed, and no sums could show that it outranks any.
spec fn Advice.can_leave_out(
  self,
  facts: Facts,
  question: Group,
  study: Study,
  position: Int,
) -> Bool {
  is_no_gain(facts, question, study, @width)
    or (@suggestions.size == 5 and every each in @suggestions {
      tie = if position < each.position { 1 } else { 0 }
      not can_beat(facts, question, study, each.promise.people.value() + tie)
    })
}

spec fn Advice.is_right(self, facts: Facts, answer: Answer, studies: [Study]) -> Bool {
  is_width_of(@width, answer)
    and @suggestions.size <= 5
    and @lists_only_gains(facts, answer.question, studies)
    and are_ranked(@suggestions)
    and every position in 0..studies.size {
      (any each in @suggestions { each.position == position })
        or @can_leave_out(facts, answer.question, studies[position], position)
    }
}

// Returns the advice for each answer, in order.
pub fn advise(facts: Facts, answers: [Answer], studies: [Study]) -> List<Advice> {
  claim result.size == answers.size
  claim every at in 0..answers.size { result[at].is_right(facts, answers[at], studies) }

  twice = promises.settle_twice(facts)
  answers.map(answer => advise_on(facts, twice, answer, studies))
}

fn advise_on(facts: Facts, twice: Tableau, answer: Answer, studies: [Study]) -> Advice {
  claim result.is_right(facts, answer, studies)

  width = width_of(answer)
  var suggestions = gains(facts, twice, answer.question, width, studies)
  spec ranked = suggestions
  suggestions.truncate(most_listed)
  prove every at in suggestions.size..ranked.size {
    every each in suggestions {
      tie = if ranked[at].position < each.position { 1 } else { 0 }
      each.promise.people.value() + tie <= ranked[at].promise.people.value()
    }
  }

  Advice { width, suggestions }
}

// Returns all the studies that promise less than the width, with the best first.
fn gains(
  facts: Facts,
  twice: Tableau,
  question: Group,
  width: Integer?,
  studies: [Study],
) -> List<Suggestion> {
  claim are_ranked(result)
  claim Advice { width, suggestions: result }.lists_only_gains(facts, question, studies)
  claim every position in 0..studies.size {
    (any each in result { each.position == position })
      or is_no_gain(facts, question, studies[position], width)
  }

  var ranked = List<Suggestion>()
  for position, study in studies {
    invariant are_ranked(ranked) and every each in ranked { each.position < position }
    invariant every done in 0..position {
      (any each in ranked { each.position == done })
        or is_no_gain(facts, question, studies[done], width)
    }

    promise = promises.find_promise(facts, copy twice, question, study) else continue
    if width is some(now) and promise.people.compare(now) >= 0 { continue }

    proof outcomes.proved_promise_is_kept(promise, facts, question, study)
    add_in_rank(edit ranked, Suggestion { study, position, promise })
  }

  ranked
}

// It goes after any that it ties with.
fn add_in_rank(edit ranked: List<Suggestion>, added: Suggestion) {
  claim if are_ranked(old ranked)
      and (every each in old ranked { each.position < added.position }) {
    are_ranked(ranked)
  }

  claim ranked.has(added) and every each in old ranked { ranked.has(each) }
  claim every each in ranked { each == added or (old ranked).has(each) }

  rank = ranked.find_where(other => other.promise.people.compare(added.promise.people) > 0)
  ranked.insert(rank else ranked.size, added)
}

fn width_of(answer: Answer) -> Integer? {
  :limited(most) = answer.most else return none
  most.bound.people.sub(answer.fewest.bound.people)
}
