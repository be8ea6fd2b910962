// Words the results for a reader.
import big { Integer }
import unicode
import ./advice { Advice, Suggestion }
import ./answers { Answer, Extreme }
import ./bounds { Side }
import ./contradictions { Contradiction }
import ./facts { Count, Example, Group }
import ./fractions { divide_exactly }
import ./markets { Market }
import ./phrases { Channels }
import ./sums { Term, WeightedSum }

const undecided_warning = """
  Fractions of people can fit these counts, but the search for whole people who do gave up.
  The counts may contradict each other. If they don't, these bounds hold.
  """

pub data Report {
  channels: Channels,
  answers: List<Answer>,
  has_audience: Bool,     // It's false if the search gave up.
  advice: List<Advice>?,  // If advice was asked for, there's some for each answer.
  market: Market?,        // With one, the summary gives shares of it in place of people.
}

// A summary of all the answers.
pub fn Report.brief(self) -> Text {
  claim if not @has_audience { result.starts_with(undecided_warning) }

  var text = if @has_audience { "" } else { "{undecided_warning}\n\n" }
  for at, answer in @answers {
    text.add("{answer.question.name}: {summary(answer, @market)}\n")
    if @advice is some(advice) { text.add(outlook(advice[at], @market)) }
  }

  text
}

// The summary, and then the evidence for each answer.
pub fn Report.full(self) -> Text {
  claim if not @has_audience { result.starts_with(undecided_warning) }

  var text = @brief()
  for at, answer in @answers {
    text.add("\n== {answer.question.name} ==\n")
    text.add(evidence(@channels, answer.question, :lower, answer.fewest))
    text.add("\n")
    text.add(match answer.most {
      :limited(most) => evidence(@channels, answer.question, :upper, most)
      :unlimited(combination) =>
        "No upper bound, since no count limits \"{@channels.describe(combination)}\".\n"
    })

    if @advice is some(advice) {
      for each in advice[at].suggestions { text.add("\n{promise_evidence(each)}") }
    }
  }

  text
}

fn summary(answer: Answer, market: Market?) -> Text {
  most = match answer.most {
    :limited(extreme) => "at most {headline(extreme, :upper, market)}"
    :unlimited(_) => "with no upper bound"
  }

  "at least {headline(answer.fewest, :lower, market)}, {most}"
}

fn headline(extreme: Extreme, side: Side, market: Market?) -> Text {
  figure = match market {
    some(whole) => "{whole.share(extreme.bound.people, side)}%"
    none => number(extreme.bound.people)
  }

  if extreme.witness is :attaining(_) { figure } else { "{figure} (unconfirmed)" }
}

fn outlook(advice: Advice, market: Market?) -> Text {
  var text = match advice.width {
    some(width) => "  now {span(width, market)} wide\n"
    none => "  now unlimited\n"
  }

  for each in advice.suggestions {
    text.add("  after {each.study.name}: at most {span(each.promise.people, market)} wide\n")
  }

  is_settled = advice.width is some(width) and width.is_zero()
  if advice.suggestions.is_empty() and not is_settled {
    text.add("  no study is sure to narrow it\n")
  }

  text
}

// A promise is an upper limit. A width is rounded the same way, so that the two can be compared.
fn span(people: Integer, market: Market?) -> Text {
  match market {
    some(whole) => "{whole.share(people, :upper)} points"
    none => number(people)
  }
}

fn evidence(channels: Channels, question: Group, side: Side, extreme: Extreme) -> Text {
  (limit, direction) = match side {
    :lower => ("At least", "up")
    :upper => ("At most", "down")
  }

  bound = extreme.bound
  people = number(bound.people)
  exact = fraction(bound.sum.total(), bound.times)
  rounding = if exact == people { "" } else { ", which rounds {direction} to {people}" }
  argument = if bound.sum.terms.is_empty() {
    "{limit} {people}, whatever the counts (the empty sum).\n"
  } else {
    "{limit} {people}, by this sum:\n{terms(bound.sum, bound.times)}  = {exact}{rounding}\n"
  }

  argument + match extreme.witness {
    :attaining(example) => "Attainable, as in this audience:\n{audience(channels, example)}"
    :nearest(example) => {
      size = number(example.size_of(question))
      "Unconfirmed. The nearest audience that was found has {size}:\n{audience(channels, example)}"
    }
    :missing => "Unconfirmed. No audience of whole people was found.\n"
  }
}

fn promise_evidence(suggestion: Suggestion) -> Text {
  promise = suggestion.promise
  (sums, times) = (promise.sums, promise.times)
  people = number(promise.people)
  exact = fraction(sums.total(), times)
  rounding = if exact == people { "" } else { ", which rounds down to {people}" }
  unknowns = sums.unknowns.terms.map(term => unknown_row(term, times))

  "After {suggestion.study.name}, at most {people} wide, by these sums:\n"
    + indented(sum_with_unknowns("Upper", sums.upper, times, unknowns))
    + indented(sum_with_unknowns("Lower", sums.lower, times.neg(), unknowns))
    + "  Upper less lower = {exact}{rounding}\n"
}

fn sum_with_unknowns(
  title: Str,
  known: WeightedSum,
  divisor: Integer,
  unknowns: [List<Text>],
) -> Text {
  rows = known.terms.map(term => count_row(term, divisor)) + unknowns
  if rows.is_empty() { return "{title}: 0 (the empty sum)\n" }

  rest = if unknowns.is_empty() { "" } else { " and the unknowns" }
  "{title}:\n{sum_table(rows)}  = {fraction(known.total(), divisor)}{rest}\n"
}

fn audience(channels: Channels, example: Example) -> Text {
  var rows = List<List<Text>>()
  for combination, people in example.people {
    if not people.is_zero() { rows.push([number(people), channels.describe(combination)]) }
  }

  if rows.is_empty() {
    "  nobody at all\n"
  } else {
    indented(unicode.format_table(rows, [:right, :left]))
  }
}

pub fn of_contradictions(found: [Contradiction]) -> Text {
  var text = "The counts contradict each other, so no question is answered.\n"
  for contradiction in found {
    text.add("\nNo audience fits:\n")
    for count in contradiction.named.counts { text.add("  {source(count)}: {statement(count)}\n") }

    match contradiction.refutation {
      :by_sum(sum) => {
        common = common_factor(sum)
        text.add("For any audience, this sum would be 0 or more:\n{terms(sum, common)}")
        text.add("  = {fraction(sum.total(), common)}\n")
      }
      :by_remainder(sum, modulus) => {
        text.add("For whole people, this sum would be a multiple of {modulus}:\n")
        text.add("{terms(sum, Integer.from_int(1))}  = {number(sum.total())}\n")
      }
      :by_cases(_, _, _) | :by_pin(_, _, _, _) =>
        text.add("Fractions of people could, but whole people can't.\n")
    }
  }

  text
}

fn common_factor(sum: WeightedSum) -> Integer {
  var common = big.Nat.zero()
  for term in sum.terms { common = common.gcd(term.weight.magnitude) }
  common.to_integer()
}

// Lists a sum's terms, with each weight divided by `divisor`.
fn terms(sum: WeightedSum, divisor: Integer) -> Text {
  sum_table(sum.terms.map(term => count_row(term, divisor)))
}

fn sum_table(rows: [List<Text>]) -> Text {
  indented(unicode.format_table(rows, [:right, :right, :left]))
}

fn count_row(term: Term, divisor: Integer) -> List<Text> {
  count = term.count
  [factor(term, divisor), number(count.people), "{source(count)}: {statement(count)}"]
}

fn unknown_row(term: Term, divisor: Integer) -> List<Text> {
  [factor(term, divisor), "?", "unknown: {term.count.group.name}"]
}

fn factor(term: Term, divisor: Integer) -> Text {
  weight = fraction(term.weight, divisor)
  if weight.starts_with("-") { "{weight} x" } else { "+{weight} x" }
}

fn source(count: Count) -> Text {
  "line {count.line else panic("only given counts are shown")}"
}

fn statement(count: Count) -> Text {
  "{count.group.name} {count.relation.symbol} {number(count.people)}"
}

fn number(people: Integer) -> Text { people.decimal().with_commas() }

// Writes a fraction in its lowest terms, and a whole number without a denominator.
fn fraction(numerator: Integer, denominator: Integer) -> Text {
  common = numerator.magnitude.gcd(denominator.magnitude).to_integer().mul_int(denominator.sign())
  top = number(divide_exactly(numerator, common))
  bottom = number(divide_exactly(denominator, common))
  if bottom == "1" { top } else { "{top}/{bottom}" }
}

fn indented(text: Str) -> Text { text.lines().map(line => "  {line}\n").join("") }
