import random
import ./phrase_model

// These begin like keywords or like each other, or are words that a phrase also uses.
const awkward_names: List<Text> = ["notes", "android", "or-1", "tv", "TV", "tv_é", "channels", "2"]

fn members(phrase: Str) -> List<Int> {
  group = Channels.parse("a, b, c").parse_group(phrase)
  List.filled_by(8, at => Int(at)).filter(at => group.members[at])
}

fn mistake(phrase: Str) -> Text {
  _ = members(phrase) catch e { return e.message }
  "none"
}

test "each kind of phrase has the right combinations" {
  expect members("a") == [1, 3, 5, 7]
  expect members("a and b") == [3, 7]
  expect members("a or b or c") == members("reached")
  expect members("b and no a") == [2, 6]
  expect members("not a and b") == [2, 6]
  expect members("c or not a") == [0, 2, 4, 5, 6, 7]
  expect members("not(a or b)") == [0, 4]
  expect members("(a and b) or c") == [3, 4, 5, 6, 7]
  expect members("only a and c") == [5]
  expect members("(only a) or (only b)") == [1, 2]
  expect members("everyone") == [0, 1, 2, 3, 4, 5, 6, 7]
  expect members("exactly 1 channel") == [1, 2, 4]
  expect members("at least 2 channels and a") == [3, 5, 7]
  expect members("at most 1 channel") == [0, 1, 2, 4]
}

test "a combination's description reads back as just that combination" {
  for size in 1..=8 {
    channels = Channels.parse(awkward_names[..size].join(","))
    for combination in 0..1 << size {
      expect channels.parse_group(channels.describe(combination)).members
        == List.filled_by(1 << size, at => at == combination)
    }
  }
}

test "a phrase that could be read in two ways is refused" {
  expect mistake("a and b or c") == `use parentheses to mix "and" with "or"`
  expect mistake("a or b and c") == `use parentheses to mix "and" with "or"`
  expect mistake(each("no a or b", "c or not a or b"))
    == `use parentheses to show whether the negation covers the "or"`
  expect mistake("only a or b") == `use parentheses to mix "only" with "or"`
  expect mistake("a and only b") == `put parentheses around "only" and its channels`
}

test "a broken phrase is refused, with where it broke" {
  expect mistake("") == "expected a channel at the end"
  expect mistake("a and d") == `"d" isn't one of the channels: a, b, c`
  expect mistake("a b") == `expected "and", "or" or the end at "b"`
  expect mistake("(a") == `expected ")" at the end`
  expect mistake("only a and not b") == `expected a channel at "not b"`
  expect mistake("at 2") == `expected "least" or "most" at "2"`
  expect mistake("at least 4 channels") == `expected a number from 0 to 3 at "4 channels"`
  expect mistake("exactly 2") == `expected "channels" at the end`
  expect mistake("(".repeat(100_000)) == "the phrase is nested too deeply"
}

test "a phrase can be nested 1,000 deep, and no deeper" {
  (open, close) = each(("(", ")"), ("not ", ""))
  expect members(open.repeat(1000) + "a" + close.repeat(1000)) == members("a")
  expect mistake(open.repeat(1001) + "a" + close.repeat(1001)) == "the phrase is nested too deeply"
}

test "there are one to eight channels, each with its own one-word name" {
  expect Channels.parse("e-mail,Radio_2, télé, d, e, f, g, notes").combinations() == 256
  expect Channels.parse(
    each("", "a,", "a, a", "paid search", "not", "a=b", "a,b,c,d,e,f,g,h,i")
  ) fails Mistake { .. }
}

// Expects that the phrase is refused just if the model refuses it, and else has the same members.
fn check_against_model(names: [Text], words: [Text], text: Str) -> Bool {
  group: Group? = Channels.parse(names.join(", ")).parse_group(text) catch _ { none }
  expect (text, group?.members) == (text, phrase_model.members(names, words))
  group is not none
}

test "every phrase of up to five words means what the model says, or both refuse it" {
  set_time_limit(120s)
  vocabulary: List<Text> = ["a", "b", "and", "or", "not", "only", "(", ")"]
  var phrases: List<List<Text>> = [[]], accepted = 0
  for _ in 0..5 {
    phrases = phrases.flat_map(start => vocabulary.map(word => start + [word]))
    accepted += phrases.count(words => check_against_model(["a", "b"], words, words.join(" ")))
  }

  expect accepted == 2 + 4 + 12 + 24 + 68  // These were counted by hand, for each length.
}

// Writes random phrases that follow the README, so each of them has to be accepted.
type Writer { names: List<Text>, rng: random.Rng }

fn Writer.one_of(edit self, choices: [Text]) -> Text { choices[@rng.below(choices.size)] }

fn Writer.phrase(edit self, depth: Int) -> Text {
  var parts = List<Text>()
  kind = @one_of(["only", "and", "and", "or", "or"])
  for left in reverse 0..1 + @rng.below(4) {
    parts.push(
      if kind == "only" {
        @one_of(@names)
      } else {
        @part(depth, may_negate: kind == "and" or left == 0)
      }
    )
  }

  if kind == "only" { "only {parts.join(" and ")}" } else { parts.join(" {kind} ") }
}

fn Writer.part(edit self, depth: Int, may_negate: Bool) -> Text {
  match @rng.below(10) {
    0..=1 if depth > 0 => "( {@phrase(depth - 1)} )"
    2..=3 if may_negate => "{@one_of(["not", "no"])} {@part(depth, true)}"
    4..=5 => {
      limit = @one_of(["at least", "at most", "exactly"])
      "{limit} {@rng.below(@names.size + 1)} {@one_of(["channel", "channels"])}"
    }
    6 => @one_of(["everyone", "reached"])
    else => @one_of(@names)
  }
}

// Separates words by varied white space, and leaves out some of it beside parentheses.
fn Writer.spaced(edit self, words: [Text]) -> Text {
  var text = words.map(word => word + @one_of([" ", " ", "  ", "\t"])).join("")
  for (loose, tight) in [("( ", "("), (" (", "("), (") ", ")"), (" )", ")")] {
    if @rng.below(2) == 0 { text = text.replace(loose, tight) }
  }

  text
}

test "phrases about one to eight channels mean what the model says, even with a slip" (seed: u32) {
  set_time_limit(120s)
  var writer = Writer { names: awkward_names, rng: random.new(seed) }
  writer.rng.shuffle(edit writer.names)
  for size in reverse 1..9 {
    writer.names.truncate(size)
    names = copy writer.names
    words = writer.phrase(2).split(' ').map(word => copy word)
    expect check_against_model(names, words, writer.spaced(words))

    at = writer.rng.below(words.size)
    wrong =
      writer.one_of(keywords + awkward_names + ["(", ")", "least", "most", "0", "8", "9", ","])
    for slipped in [
      words[..at] + words[at + 1..],
      words[..at] + [wrong] + words[at..],
      words[..at] + [wrong] + words[at + 1..],
    ] {
      _ = check_against_model(names, slipped, writer.spaced(slipped))
    }
  }
}
