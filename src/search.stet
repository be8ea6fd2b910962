// Looks for an audience of whole people, by branch and bound.
//
// A search that begins badly can wander for a long time, while most others end in a few steps. So
// this makes several short attempts, each with its own random prices and order of cases. The seed
// is fixed, so the same facts always give the same result.
import random
import ./facts {
  Count, Example, Facts, FractionalAudience, FractionalExample, Group, max_channels, zero,
}
import ./refutations { Pin, Refutation, Split }
import ./remainders
import ./simplex { Tableau }

// No one way of choosing splits suits all counts, so the attempts take turns among these. One
// that's layered splits on `layers_and_parts` first, and one that's steered sets new prices for
// each split.
table Tactic | is_layered: Bool | is_steered: Bool {
  plain      | false            | false
  layered    | true             | false
  steered    | false            | true
  both       | true             | true
}

// Each attempt's tactic, and how many times it may split into cases.
const attempts: List<(Tactic, Size)> = [
  (:plain, 40),
  (:layered, 80),
  (:steered, 80),
  (:plain, 40),
  (:both, 80),
  (:plain, 40),
  (:steered, 80),
  (:both, 80),
  (:layered, 80),
  (:plain, 40),
  (:plain, 80),
  (:steered, 80),
  (:both, 160),
  (:plain, 80),
  (:plain, 160),
  (:plain, 640),
]

const last_resort_splits: Size = 160

// Trying every pin costs about as much as this many attempts, so it waits until they've failed.
const attempts_before_pins = 4

// Each level holds a tableau, and attempts that go this deep seldom end.
const max_split_depth = 100

// No prime that's tried can leave a remainder at this many sizes in a row.
const max_pin_depth = 7

pub type Finding =
  | found(Example)
  | refuted(Refutation)
  | undecided(FractionalExample)  // This is where it gave up, and shows that no sum was overlooked.

// `suspects` are groups that the counts may trap between two whole numbers. Splitting on single
// combinations can take a step for each person to find that out.
pub fn find_audience(facts: Facts, suspects: [Group] = []) -> Finding {
  claim if result is :found(example) { example.audience().fits(facts) }
  claim if result is :refuted(_) { facts.is_impossible() }
  claim if result is not :refuted(_) { facts.allows_fractions() }

  finding = propose(facts, suspects)
  is_right = match finding {
    :found(example) => example.fits(facts)
    :refuted(refutation) => refutation.refutes(facts)
    :undecided(example) => example.fits(facts)
  }

  if not is_right { panic("what the search finds passes its check") }
  prove if finding is :found(example) {
    FractionalAudience { whole: example.audience(), scale: 1 }.fits(facts)
  }

  finding
}

fn propose(facts: Facts, suspects: [Group]) -> Finding {
  // Each tactic has its own random numbers, so that tuning one doesn't change another's luck.
  var rngs = Tactic.all.map(tactic => random.new(1 + Int(tactic)))
  var given_up: FractionalExample? = none
  for tried, (tactic, splits) in attempts {
    edit rng = rngs[Int(tactic)]
    first: List<Group> = if tactic.is_layered { layers_and_parts(facts.combinations) } else { [] }
    var attempt = Attempt { tactic, suspects: first, splits_left: splits }
    var tableau = Tableau.new(facts)
    tableau.draw_prices(edit rng)
    if tableau.settle() is some(sum) { return :refuted(:by_sum(sum)) }

    finding = attempt.explore(copy tableau, 0, edit rng)
    :undecided(example) = finding else return finding
    given_up = example

    // These arguments don't depend on luck, so once is enough.
    if tried + 1 == attempts_before_pins and pinned_remainder(tableau) is some(refutation) {
      return :refuted(refutation)
    }

    if tried > 0 { continue }
    if remainders.refute(facts) is some(refutation) { return :refuted(refutation) }
    for group in suspects {
      if trap(tableau, group) is some(refutation) { return :refuted(refutation) }
    }
  }

  if suspects.is_empty() {
    return :undecided(given_up else panic("there's at least one attempt"))
  }

  // Among a few people, a suspect has few sizes to try, however many combinations it has.
  var last_resort = Attempt { tactic: :plain, suspects, splits_left: last_resort_splits }
  last_resort.explore(Tableau.new(facts), 0, edit rngs[Int(Tactic.plain)])
}

// A layer is the people who saw some number of channels. The highest comes first, as it tends to
// have the fewest sizes to try.
fn layers(combinations: Size) -> List<Group> {
  List.filled_by(max_channels, at => Group.frequency(combinations, at + 1, at + 1)).reversed()
}

// Returns the layers, and then each channel's part of each. Taken together, totals and pairs count
// all the people in one of these alike, so they can trap a fraction there. Splitting on single
// combinations would just move it around inside.
fn layers_and_parts(combinations: Size) -> List<Group> {
  whole = layers(combinations)
  whole + whole.flat_map(layer => List.filled_by(max_channels, channel => {
    Group.of(combinations, at => layer.has(at) and (at >> channel) & 1 == 1)
  }))
}

// Refutes a settled tableau's facts if they leave the group no whole size.
fn trap(settled: Tableau, group: Group) -> Refutation? {
  size = settled.size_of(group)
  if size.is_whole() { return none }

  split = Split { group, people: size.floor() }
  low = try contradiction_with(settled, split.low_case())
  high = try contradiction_with(settled, split.high_case())
  Refutation.by_cases(split, low, high)
}

// A pin whose group can have no other whole size, and why not.
data Pinned { pin: Pin, fewer: Refutation, more: Refutation }

// A remainder needs exact counts, and the facts may imply more of those than they state: a
// combination that has no room for one person is at 0, and so is the slack of some inequalities.
fn pinned_remainder(settled: Tableau) -> Refutation? {
  facts = settled.facts
  limits = facts.counts.filter(count => count.relation is not :exactly)
  pins = limits.map(count => Pin { group: count.group, people: count.people })
    + List.filled_by(facts.combinations, combination => Pin {
      group: Group.of(facts.combinations, other => other == combination),
      people: zero,
    })

  pinned = pins.filter_map(pin => {
    more = try contradiction_with(copy settled, pin.more_case())
    fewer = try contradiction_with(copy settled, pin.fewer_case())
    Pinned { pin, fewer, more }
  })

  implied = Facts { ..facts, counts: facts.counts + pinned.map(each => each.pin.exact_case()) }
  remainder = try remainder_by_layers(settled, implied)
  var refutation = copy remainder
  for each in pinned {
    if remainder.relies_on(each.pin.exact_case()) {
      refutation = Refutation.by_pin(each.pin, each.fewer, each.more, refutation)
    }
  }

  refutation
}

// If the counts leave no remainder, a layer may have room for just a few sizes, which each do.
fn remainder_by_layers(settled: Tableau, implied: Facts) -> Refutation? {
  if remainders.refute(implied) is some(found) { return found }
  for layer in layers(implied.combinations) {
    if remainder_at_each_size(copy settled, implied, layer, 0) is some(found) { return found }
  }

  none
}

fn remainder_at_each_size(
  take tableau: Tableau,
  implied: Facts,
  group: Group,
  depth: Int,
) -> Refutation? {
  if tableau.settle() is some(sum) { return Refutation.by_sum(sum) }
  if depth == max_pin_depth { return none }

  pin = Pin { group: copy group, people: tableau.size_of(group).floor() }
  exact = try remainders.refute(implied.assuming(pin.exact_case()))

  var below = copy tableau
  below.add(pin.fewer_case())
  fewer = try remainder_at_each_size(below, implied, group, depth + 1)

  tableau.add(pin.more_case())
  more = try remainder_at_each_size(tableau, implied, group, depth + 1)
  Refutation.by_pin(pin, fewer, more, exact)
}

fn contradiction_with(take tableau: Tableau, count: Count) -> Refutation? {
  tableau.add(count)
  Refutation.by_sum(try tableau.settle())
}

// It splits on single combinations only once all of its suspects have whole sizes.
type Attempt { tactic: Tactic, suspects: [Group], splits_left: Size }

fn Attempt.explore(edit self, take tableau: Tableau, depth: Int, edit rng: random.Rng) -> Finding {
  if tableau.settle() is some(sum) { return :refuted(:by_sum(sum)) }

  people = tableau.people()
  fractional = List<Size>.filled_by(people.size, at => at).filter(at => not people[at].is_whole())
  combination =
    rng.choice(fractional) else return :found(Example { people: people.map(each => each.floor()) })
  if @splits_left == 0 or depth == max_split_depth { return :undecided(tableau.example()) }
  @splits_left -= 1

  group = match @suspects.first_where(each => not tableau.size_of(each).is_whole()) {
    some(suspect) => suspect
    none => lookalikes(tableau.facts, combination)
  }

  size = tableau.size_of(group)
  split = Split { group, people: size.floor() }
  if @tactic.is_steered { tableau.steer(split.group, edit rng) }

  // The high case places people for good, so a plain attempt ends much sooner if that goes first.
  // The others do better to begin with the nearer case.
  is_low_first = @tactic is not :plain and size.is_nearer_its_floor()
  var cases = [split.high_case(), split.low_case()]
  if is_low_first { cases.reverse() }

  var first_tableau = copy tableau
  first_tableau.add(cases[0])
  first_finding = @explore(first_tableau, depth + 1, edit rng)
  :refuted(first) = first_finding else return first_finding

  tableau.add(cases[1])
  second_finding = @explore(tableau, depth + 1, edit rng)
  :refuted(second) = second_finding else return second_finding

  :refuted(
    if is_low_first { :by_cases(split, first, second) } else { :by_cases(split, second, first) }
  )
}

// Returns the combinations that no count tells apart from this one. If they weren't split together,
// a fraction would just move from one of them to the next.
fn lookalikes(facts: Facts, combination: Size) -> Group {
  Group.of(facts.combinations, other => {
    facts.counts.all(count => count.group.has(other) == count.group.has(combination))
  })
}
