fn members(phrase: Str) -> List<Int> {
  group = Channels.parse("a, b, c").parse_group(phrase)
  List.filled_by(8, at => Int(at)).filter(at => group.members[at])
}

fn mistake(phrase: Str) -> Text {
  _ = members(phrase) catch e { return e.message }
  "none"
}

test "each kind of phrase has the right combinations" {
  expect members("a") == [1, 3, 5, 7]
  expect members("a and b") == [3, 7]
  expect members("a or b or c") == members("reached")
  expect members("b and no a") == [2, 6]
  expect members("not a and b") == [2, 6]
  expect members("c or not a") == [0, 2, 4, 5, 6, 7]
  expect members("not(a or b)") == [0, 4]
  expect members("(a and b) or c") == [3, 4, 5, 6, 7]
  expect members("only a and c") == [5]
  expect members("(only a) or (only b)") == [1, 2]
  expect members("everyone") == [0, 1, 2, 3, 4, 5, 6, 7]
  expect members("exactly 1 channel") == [1, 2, 4]
  expect members("at least 2 channels and a") == [3, 5, 7]
  expect members("at most 1 channel") == [0, 1, 2, 4]
}

test "a combination's description reads back as just that combination" {
  combination = each(0..8)
  expect members(Channels.parse("a, b, c").describe(combination)) == [combination]
}

test "a phrase that could be read in two ways is refused" {
  expect mistake("a and b or c") == `use parentheses to mix "and" with "or"`
  expect mistake("a or b and c") == `use parentheses to mix "and" with "or"`
  expect mistake(each("no a or b", "c or not a or b"))
    == `use parentheses to show whether the negation covers the "or"`
  expect mistake("only a or b") == `use parentheses to mix "only" with "or"`
  expect mistake("a and only b") == `put parentheses around "only" and its channels`
}

test "a broken phrase is refused, with where it broke" {
  expect mistake("") == "expected a channel at the end"
  expect mistake("a and d") == `"d" isn't one of the channels: a, b, c`
  expect mistake("a b") == `expected "and", "or" or the end at "b"`
  expect mistake("(a") == `expected ")" at the end`
  expect mistake("only a and not b") == `expected a channel at "not b"`
  expect mistake("at 2") == `expected "least" or "most" at "2"`
  expect mistake("at least 4 channels") == `expected a number from 0 to 3 at "4 channels"`
  expect mistake("exactly 2") == `expected "channels" at the end`
  expect mistake("(".repeat(100_000)) == "the phrase is nested too deeply"
}

test "a phrase can be nested 1,000 deep, and no deeper" {
  (open, close) = each(("(", ")"), ("not ", ""))
  expect members(open.repeat(1000) + "a" + close.repeat(1000)) == members("a")
  expect mistake(open.repeat(1001) + "a" + close.repeat(1001)) == "the phrase is nested too deeply"
}

test "there are one to eight channels, each with its own one-word name" {
  expect Channels.parse("e-mail,Radio_2, télé, d, e, f, g, notes").combinations() == 256
  expect Channels.parse(
    each("", "a,", "a, a", "paid search", "not", "a=b", "a,b,c,d,e,f,g,h,i")
  ) fails Mistake { .. }
}
