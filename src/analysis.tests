import big { Integer }
import ./answers { Extreme }
import ./model
import ./samples { Drawn, count, drawn_facts, drawn_group, group }

fn Extreme.example_size(self, question: Group) -> Int? {
  match @witness {
    :attaining(example) | :nearest(example) => example.size_of(question).to_int()
    :missing => none
  }
}

test "the bounds hold for the model's audiences, and the examples are its extremes" (
  drawn: List<Drawn>,
  members: u8,
) {
  counts = model.consistent(drawn)
  sizes = model.fitting(counts).map(audience => model.size_in(audience, members))
  question = drawn_group(members)
  :answered([Answer { fewest, most: :limited(most), .. }], true) = analyze(drawn_facts(counts), [
    question,
  ]) else {
    panic("the counts have an audience, and a cap")
  }

  expect sizes.all(size => fewest.bound.people.compare(Integer.from_int(size)) <= 0)
  expect sizes.all(size => most.bound.people.compare(Integer.from_int(size)) >= 0)
  expect fewest.example_size(question) == sizes.min() and most.example_size(question) == sizes.max()
  expect (fewest.witness is :attaining(_)) == (fewest.bound.people.to_int() == sizes.min())
  expect (most.witness is :attaining(_)) == (most.bound.people.to_int() == sizes.max())
}

// Combination 7 can only be empty if 1, 2 and 4 have half a person each.
fn halves_or_one() -> Facts {
  groups: List<List<Int>> = [[1, 2, 7], [2, 4, 7], [1, 4, 7]]
  Facts { combinations: 8, counts: groups.map(members => count(members, :exactly, 1)) }
}

test "a whole bound that only fractions reach isn't attainable" {
  :answered([answer], true) = analyze(halves_or_one(), [group([7])]) else {
    panic("one person in combination 7 fits")
  }

  expect answer.fewest.bound.people.is_zero()
  expect answer.fewest.witness is :nearest(_) and answer.fewest.example_size(group([7])) == 1
}

test "an audience that misses a bound by one is preferred to one that's known already" {
  (facts, question) = (halves_or_one(), group([0, 7]))
  var known: List<Example> = [samples.example([2, 0, 0, 0, 0, 0, 0, 1])]
  [answer] = answer_all(facts, edit known, [question]) else panic("there's one question")
  expect answer.fewest.bound.people.is_zero() and answer.fewest.example_size(question) == 1
}

test "a question whose rounded bounds would cross shows a contradiction" {
  facts = Facts {
    combinations: 8,
    counts: [
      count([0, 3, 5, 7], :exactly, 1_000_000),
      count([2, 3, 1, 7], :exactly, 1_000_000),
      count([4, 5, 1, 7], :exactly, 1_000_000),
      count([0, 2, 4], :exactly, 1_000_001),
      count([7], :at_most, 0),
    ],
  }

  expect analyze(facts, [group([1, 3, 5])]) is :contradictory(_)
}

test "with no counts, a group has from nobody up" {
  :answered([answer], true) = analyze(Facts { combinations: 2, counts: [] }, [group([1])]) else {
    panic("the empty audience fits")
  }

  expect answer.fewest.bound.people.is_zero() and answer.fewest.witness is :attaining(_)
  expect answer.most == :unlimited(1)
}

test "a bound's example shows that the counts have an audience, if nothing had yet" {
  facts = Facts { combinations: 2, counts: [count([1], :exactly, 3)] }
  var known = List<Example>()
  _ = answer_all(facts, edit known, [group([1])])
  expect known is [example] and example.fits(facts)
}

test "an audience that turns up late is also shown for the bounds before it" {
  var known = List<Example>()

  // The lower bound has no example of its own, and the upper one does.
  [answer] = answer_all(halves_or_one(), edit known, [group([7])]) else {
    panic("there's one question")
  }

  expect answer.fewest.witness is :nearest(_) and answer.fewest.example_size(group([7])) == 1
  expect answer.most is :limited(Extreme { witness: :attaining(_), .. })
}
