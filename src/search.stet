// Looks for an audience of whole people, or else for an argument that there's none.
//
// This file has the order in which things are tried, and checks what comes of them. The work itself
// is in branching.stet, which can end either way, and in remainders.stet, traps.stet and pins.stet,
// which can only refute. The seeds are fixed, so the same facts always give the same result.
import random
import ./branching { Attempt, Decision, Tactic }
import ./facts { Example, Facts, FractionalAudience, FractionalExample, Group }
import ./pins
import ./refutations { Refutation }
import ./remainders
import ./simplex { Tableau }
import ./traps

type Step =
  | attempt(tactic: Tactic, splits: Size)
  | remainders
  | traps
  | pins
  | split_suspects(splits: Size)

// These are tried in order, until one decides.
//
// An attempt that begins badly can wander for a long time, while most others end in a few splits.
// So there are many short ones, each with new random prices, and the long ones come last. The
// numbers come from trials on drawn campaigns, and not from any theory. The eight plain attempts
// were there first, and the others were put among them for campaigns that those gave up on. The
// first two attempts decide nearly every search. Remainders, traps and pins don't depend on luck,
// so each is tried once.
//
// A change here can't make a report wrong. It can change which audiences and contradictions are
// shown, which bounds are confirmed, and how long that takes. It tends to win some campaigns and
// lose others, so the tests are too few to judge it. Run the old and the new build on a few
// thousand seeds of `drawn_campaign` in test/nearest.py and test/mistyped.py. Then compare how many
// reports have the warning, how many audiences are over 16 people from their bounds, and the
// slowest times. README.md has today's figures, under "Limits" and "Speed".
const plan: List<Step> = [
  :attempt(:plain, 40),
  :remainders,
  :traps,
  :attempt(:layered, 80),
  :attempt(:steered, 80),
  :attempt(:plain, 40),
  :pins,  // It costs about as much as four attempts, so it waits until they've failed.
  :attempt(:both, 80),
  :attempt(:plain, 40),
  :attempt(:steered, 80),
  :attempt(:both, 80),
  :attempt(:layered, 80),
  :attempt(:plain, 40),
  :attempt(:plain, 80),
  :attempt(:steered, 80),
  :attempt(:both, 160),
  :attempt(:plain, 80),
  :attempt(:plain, 160),
  :attempt(:plain, 640),
  :split_suspects(160),
]

pub type Finding =
  | found(Example)
  | refuted(Refutation)
  | undecided(FractionalExample)  // It gave up. This shows that no sum was overlooked.

// `suspects` are groups that the counts may trap between two whole numbers.
pub fn find_audience(facts: Facts, suspects: [Group] = []) -> Finding {
  claim if result is :found(example) { example.audience().fits(facts) }
  claim if result is :refuted(_) { facts.is_impossible() }
  claim if result is not :refuted(_) { facts.allows_fractions() }

  finding = propose(facts, suspects)
  is_right = match finding {
    :found(example) => example.fits(facts)
    :refuted(refutation) => refutation.refutes(facts)
    :undecided(example) => example.fits(facts)
  }

  if not is_right { panic("what the search finds passes its check") }
  prove if finding is :found(example) {
    FractionalAudience { whole: example.audience(), scale: 1 }.fits(facts)
  }

  finding
}

fn propose(facts: Facts, suspects: [Group]) -> Finding {
  rngs = Tactic.all.map(tactic => random.new(1 + Int(tactic)))
  var search = Search { facts, suspects, rngs }
  for step in plan {
    match search.run(step) {
      some(:found(example)) => return :found(example)
      some(:refuted(refutation)) => return :refuted(refutation)
      none => {}
    }
  }

  :undecided(search.settled().example())
}

type Search {
  facts: read Facts,
  suspects: [Group],
  // Each tactic has its own random numbers, so that tuning one doesn't change another's luck.
  rngs: List<random.Rng>,
  latest_start: Tableau? = none,
}

// Returns the tableau that the latest attempt began with. Traps and pins go on from there.
fn Search.settled(self) -> read Tableau {
  @latest_start else panic("the plan begins with an attempt")
}

fn Search.run(edit self, step: Step) -> Decision? {
  match step {
    :attempt(tactic, splits) => @attempt(tactic, splits)
    :remainders => :refuted(try remainders.refute(@facts))
    :traps => :refuted(try traps.refute(@settled(), @suspects))
    :pins => :refuted(try pins.refute(@settled()))
    :split_suspects(splits) => @split_suspects(splits)
  }
}

fn Search.attempt(edit self, tactic: Tactic, splits: Size) -> Decision? {
  edit rng = @rngs[Int(tactic)]
  var tableau = Tableau.new(@facts)
  tableau.draw_prices(edit rng)
  if tableau.settle() is some(sum) { return :refuted(:by_sum(sum)) }

  @latest_start = copy tableau
  var attempt = Attempt.new(tactic, @facts.combinations, splits)
  attempt.explore(tableau, edit rng)
}

// Among a few people, a suspect has few sizes to try, however many combinations it has.
fn Search.split_suspects(edit self, splits: Size) -> Decision? {
  if @suspects.is_empty() { return none }

  var attempt = Attempt { tactic: :plain, split_first: copy @suspects, splits_left: splits }
  attempt.explore(Tableau.new(@facts), edit @rngs[Int(Tactic.plain)])
}
