// Hunts for audiences of whole people that meet the bounds, or else come near them.
import ./bounds { Bound, Side }
import ./facts { Count, Example, Facts, Group, Relation }
import ./ranges { Range }
import ./search

// Where to look for an example, as a number of people from its bound.
data Aim { distance: Int, is_exact: Bool = false }

// If no example meets a bound, these are tried in turn.
const near_misses: List<Aim> = [
  // Nearly every hunt ends among these. README.md tells users to expect an audience within 16.
  Aim { distance: 1 },
  Aim { distance: 2 },
  Aim { distance: 4 },
  Aim { distance: 16 },

  // The search may have given up on an audience that's there. The same aim would fail in the same
  // way, so these are other ways to ask for one within 16. A search that's free to move toward the
  // bound can get stuck there, where only fractions fit, so two hold it at an exact distance. One
  // is even and one is odd, since whole people may fit only every second size. There's nothing
  // special about 11, which is one more try with a number that hasn't been used.
  Aim { distance: 16, is_exact: true },
  Aim { distance: 15, is_exact: true },
  Aim { distance: 11 },

  // These settle for less, which still beats an audience at the far end of the range.
  Aim { distance: 40 },
  Aim { distance: 1000 },
]

// `known` has audiences that fit, and gains those that are found.
pub fn find_examples(facts: Facts, ranges: [Range], edit known: List<Example>) {
  hunt_each_bound(facts, ranges, [Aim { distance: 0 }], edit known)

  // Without a known audience, there's little hope of a near miss.
  if not known.is_empty() { hunt_each_bound(facts, ranges, near_misses, edit known) }
}

fn hunt_each_bound(facts: Facts, ranges: [Range], aims: [Aim], edit known: List<Example>) {
  for range in ranges {
    hunt(facts, range.question, :lower, range.lower, aims, edit known)
    if range.upper is :limited(upper) {
      hunt(facts, range.question, :upper, upper, aims, edit known)
    }
  }
}

// Tries each aim in turn, until an audience that near is known.
fn hunt(
  facts: Facts,
  question: Group,
  side: Side,
  bound: Bound,
  aims: [Aim],
  edit known: List<Example>,
) {
  or_nearer: Relation = if side is :lower { :at_most } else { :at_least }
  for aim in aims {
    near = Count {
      group: copy question,
      relation: or_nearer,
      people: bound.people.sub_int(side.sign * aim.distance),
    }

    if known.any(example => example.meets(near)) { return }

    wanted = Count { ..near, relation: if aim.is_exact { :exactly } else { or_nearer } }
    if search.find_audience(facts.assuming(wanted)) is :found(example) {
      known.push(example)
      return
    }
  }
}
