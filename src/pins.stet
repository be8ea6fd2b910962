// Looks for a remainder that only shows once some groups are pinned to one size.
//
// A remainder needs exact counts, and the facts may imply more of those than they state: a
// combination that has no room for one person is at 0, and so is the slack of some inequalities.
import ./facts { Facts, Group, zero }
import ./refutations { Pin, Refutation }
import ./remainders
import ./simplex { Tableau }
import ./traps { contradiction_with }

// No prime that's tried can leave a remainder at this many sizes in a row.
const max_pin_depth = 7

// A pin whose group can have no other whole size, and why not.
data Pinned { pin: Pin, fewer: Refutation, more: Refutation }

pub fn refute(settled: Tableau) -> Refutation? {
  facts = settled.facts
  limits = facts.counts.filter(count => count.relation is not :exactly)
  pins = limits.map(count => Pin { group: count.group, people: count.people })
    + List.filled_by(facts.combinations, combination => Pin {
      group: Group.of(facts.combinations, other => other == combination),
      people: zero,
    })

  pinned = pins.filter_map(pin => {
    more = try contradiction_with(copy settled, pin.more_case())
    fewer = try contradiction_with(copy settled, pin.fewer_case())
    Pinned { pin, fewer, more }
  })

  implied = Facts { ..facts, counts: facts.counts + pinned.map(each => each.pin.exact_case()) }
  remainder = try remainder_by_layers(settled, implied)
  var refutation = copy remainder
  for each in pinned {
    if remainder.relies_on(each.pin.exact_case()) {
      refutation = Refutation.by_pin(each.pin, each.fewer, each.more, refutation)
    }
  }

  refutation
}

// If the counts leave no remainder, a layer may have room for just a few sizes, which each do.
fn remainder_by_layers(settled: Tableau, implied: Facts) -> Refutation? {
  if remainders.refute(implied) is some(found) { return found }
  for layer in Group.layers(implied.combinations) {
    if remainder_at_each_size(copy settled, implied, layer, 0) is some(found) { return found }
  }

  none
}

fn remainder_at_each_size(
  take tableau: Tableau,
  implied: Facts,
  group: Group,
  depth: Int,
) -> Refutation? {
  if tableau.settle() is some(sum) { return Refutation.by_sum(sum) }
  if depth == max_pin_depth { return none }

  pin = Pin { group: copy group, people: tableau.size_of(group).floor() }
  exact = try remainders.refute(implied.assuming(pin.exact_case()))

  var below = copy tableau
  below.add(pin.fewer_case())
  fewer = try remainder_at_each_size(below, implied, group, depth + 1)

  tableau.add(pin.more_case())
  more = try remainder_at_each_size(tableau, implied, group, depth + 1)
  Refutation.by_pin(pin, fewer, more, exact)
}
