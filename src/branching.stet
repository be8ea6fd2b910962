// One attempt to find an audience of whole people, by branch and bound.
//
// While the cheapest audience has a fraction of a person, it picks a group whose size isn't whole,
// and tries the two cases on either side of that size. If both are refuted, so are the facts.
import random
import ./facts { Example, Facts, Group, max_channels }
import ./refutations { Refutation, Split }
import ./simplex { Tableau }

// No one way of choosing splits suits all counts, so there are several.
// - One that's layered splits on `layers_and_parts` before any single combination.
// - One that's steered sets new prices for each split. With large counts, fixed prices can send it
//   back and forth among a few combinations, where no whole people fit.
// - One that's nearer first begins with the case that the size is nearer to. Otherwise the high
//   case goes first, which places people for good, and ends a plain attempt much sooner.
pub table Tactic | is_layered: Bool | is_steered: Bool | is_nearer_first: Bool {
  plain          | false            | false            | false
  layered        | true             | false            | true
  steered        | false            | true             | true
  both           | true             | true             | true
}

// Each level holds a tableau, and attempts that go this deep seldom end.
const max_split_depth = 100

pub type Decision = found(Example) | refuted(Refutation)

// It splits on single combinations only once each group in `split_first` has a whole size.
pub data Attempt { tactic: Tactic, split_first: List<Group>, splits_left: Size }

pub fn Attempt.new(tactic: Tactic, combinations: Size, splits: Size) -> Attempt {
  split_first: List<Group> = if tactic.is_layered { layers_and_parts(combinations) } else { [] }
  Attempt { tactic, split_first, splits_left: splits }
}

// Returns the layers, and then each channel's part of each. Taken together, totals and pairs count
// all the people in one of these alike, so they can trap a fraction there. Splitting on single
// combinations would just move it around inside.
fn layers_and_parts(combinations: Size) -> List<Group> {
  whole = Group.layers(combinations)
  whole + whole.flat_map(layer => List.filled_by(max_channels, channel => {
    Group.of(combinations, at => layer.has(at) and (at >> channel) & 1 == 1)
  }))
}

// Returns none if it runs out of splits, or goes too deep.
pub fn Attempt.explore(
  edit self,
  take tableau: Tableau,
  edit rng: random.Rng,
  depth: Int = 0,
) -> Decision? {
  if tableau.settle() is some(sum) { return :refuted(:by_sum(sum)) }

  people = tableau.people()
  fractional = List<Size>.filled_by(people.size, at => at).filter(at => not people[at].is_whole())
  combination =
    rng.choice(fractional) else return :found(Example { people: people.map(each => each.floor()) })
  if @splits_left == 0 or depth == max_split_depth { return none }
  @splits_left -= 1

  group = match @split_first.first_where(each => not tableau.size_of(each).is_whole()) {
    some(first) => first
    none => lookalikes(tableau.facts, combination)
  }

  size = tableau.size_of(group)
  split = Split { group, people: size.floor() }
  if @tactic.is_steered { tableau.steer(split.group, edit rng) }

  is_low_first = @tactic.is_nearer_first and size.is_nearer_its_floor()
  var cases = [split.high_case(), split.low_case()]
  if is_low_first { cases.reverse() }

  var first_tableau = copy tableau
  first_tableau.add(cases[0])
  first_decision = @explore(first_tableau, edit rng, depth + 1)
  some(:refuted(first)) = first_decision else return first_decision

  tableau.add(cases[1])
  second_decision = @explore(tableau, edit rng, depth + 1)
  some(:refuted(second)) = second_decision else return second_decision

  :refuted(
    if is_low_first { :by_cases(split, first, second) } else { :by_cases(split, second, first) }
  )
}

// Returns the combinations that no count tells apart from this one. If they weren't split together,
// a fraction would just move from one of them to the next.
fn lookalikes(facts: Facts, combination: Size) -> Group {
  Group.of(facts.combinations, other => {
    facts.counts.all(count => count.group.has(other) == count.group.has(combination))
  })
}
