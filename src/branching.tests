import ./model
import ./samples { Drawn, drawn_facts }

test "each tactic alone finds an audience just if the model has one" (
  drawn: List<Drawn>,
  seed: u8,
) {
  counts = model.capped(drawn)
  facts = drawn_facts(counts)
  var attempt = Attempt.new(each(Tactic.all), 8, 1000), rng = random.new(seed)
  decision = attempt.explore(Tableau.new(facts), edit rng)
  if model.fitting(counts).is_empty() {
    expect decision is some(:refuted(refutation)) and refutation.refutes(facts)
  } else {
    expect decision is some(:found(example)) and example.fits(facts)
  }
}
