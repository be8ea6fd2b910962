// Reads the phrases that name a group of people, such as `webinar and not email`.
import scan { Scanner }
import ./facts { Group, max_channels }

// What's wrong with a piece of the input, in words for the user.
pub data Mistake { message: Text }

// The channel at position n has bit n of a combination.
pub type Channels { names: List<Text> } where 1 <= names.size <= max_channels

const keywords: List<Text> = [
  "and", "or", "not", "no", "only", "at", "exactly", "everyone", "reached",
]

fn is_name_char(c: Char) -> Bool {
  c is 'a'..='z' | 'A'..='Z' | '0'..='9' | '_' | '-'
    or (Int(c) > 127 and not c.is_space() and not c.is_unsafe_to_print())
}

// Refuses a name that a channel or a study can't have. `kind` says which of those it's for.
pub fn check_name(name: Str, kind: Str) {
  if name.is_empty() { fail Mistake { message: "a {kind}'s name is missing" } }
  if not name.char_list().all(c => is_name_char(c)) {
    fail Mistake { message: "\"{name}\" isn't one word of letters, digits, - and _" }
  }

  if keywords.has(name) {
    fail Mistake { message: "\"{name}\" has its own meaning, so it can't name a {kind}" }
  }
}

// Reads names with commas between them.
pub fn Channels.parse(text: Str) -> Channels {
  var names = List<Text>()
  for part in text.split(',') {
    name = part.trim()
    check_name(name, "channel")
    if names.has(name) { fail Mistake { message: "\"{name}\" is listed twice" } }
    names.push(name)
  }

  if names.size > max_channels {
    fail Mistake { message: "there are {names.size} channels, and the most is {max_channels}" }
  }

  Channels { names }
}

pub fn Channels.combinations(self) -> Size { 1 << @names.size }

// Returns the phrase for the people who saw just this combination.
pub fn Channels.describe(self, combination: Size) -> Text {
  var seen = List<Text>()
  for bit, name in @names {
    if (combination >> bit) & 1 == 1 { seen.push(name) }
  }

  if seen.is_empty() { "not reached" } else { "only {seen.join(" and ")}" }
}

// Returns the people who saw each channel, and then those who saw each pair.
pub fn Channels.singles_and_pairs(self) -> List<Group> {
  var singles = List<Group>(), pairs = List<Group>()
  for first, name in @names {
    singles.push(Group { ..Group.overlap(@combinations(), 1 << first), name })
    for second in first + 1..@names.size {
      both = Group.overlap(@combinations(), (1 << first) | (1 << second))
      pairs.push(Group { ..both, name: "{name} and {@names[second]}" })
    }
  }

  singles + pairs
}

// The people who saw any channel.
pub fn Channels.reached(self) -> Group {
  Group { ..Group.frequency(@combinations(), 1, max_channels), name: "reached" }
}

pub fn Channels.parse_group(self, text: Str) -> Group {
  var reader = Reader { channels: self, input: scan.new(text) }
  group = reader.group() catch TooDeep(_) {
    fail Mistake { message: "the phrase is nested too deeply" }
  }

  if reader.input.skip_to_token() is not none { fail reader.expected("\"and\", \"or\" or the end") }

  Group { ..group, name: text.words().list().join(" ") }
}

type Reader { channels: read Channels, input: Scanner }

fn Reader.word(edit self) -> Text {
  _ = @input.skip_to_token()
  @input.eat_chars_while(c => is_name_char(c))
}

fn Reader.next_word(self) -> Text {
  var ahead = copy self
  ahead.word()
}

fn Reader.eat(edit self, word: Str) -> Bool {
  if @next_word() != word { return false }
  _ = @word()
  true
}

fn Reader.expected(self, what: Str) -> Mistake {
  rest = @input.rest.trim()
  Mistake {
    message: if rest.is_empty() {
      "expected {what} at the end"
    } else {
      "expected {what} at \"{rest}\""
    },
  }
}

// Where people would disagree about what goes with what, this asks for parentheses.
fn Reader.group(edit self) -> Group {
  if @eat("only") { return @single_combination() }

  var is_negated = @is_at_negation(), group = @operand()
  joiner = @next_word()
  if joiner != "and" and joiner != "or" { return group }

  while @eat(joiner) {
    if joiner == "or" and is_negated {
      fail Mistake { message: "use parentheses to show whether the negation covers the \"or\"" }
    }

    is_negated = @is_at_negation()
    other = @operand()
    group = Group.of(@channels.combinations(), at => {
      if joiner == "and" { group.has(at) and other.has(at) } else { group.has(at) or other.has(at) }
    })
  }

  if @eat("and") or @eat("or") {
    fail Mistake { message: "use parentheses to mix \"and\" with \"or\"" }
  }

  group
}

fn Reader.is_at_negation(self) -> Bool { @next_word() is "not" | "no" }

fn Reader.single_combination(edit self) -> Group {
  var combination = @channel()
  while @eat("and") { combination |= @channel() }
  if @eat("or") {
    fail Mistake { message: "use parentheses to mix \"only\" with \"or\"" }
  }

  Group.of(@channels.combinations(), at => at == combination)
}

fn Reader.operand(edit self) -> Group {
  max_depth 1001  // The innermost operand takes a call too.

  combinations = @channels.combinations()
  if @input.eat_token("(") {
    group = @group()
    if not @input.eat_token(")") { fail @expected("\")\"") }
    return group
  }

  if @eat("not") or @eat("no") {
    negated = @operand()
    return Group.of(combinations, at => not negated.has(at))
  }

  if @eat("everyone") { return Group.of(combinations, _ => true) }
  if @eat("reached") { return @channels.reached() }
  if @eat("only") {
    fail Mistake { message: "put parentheses around \"only\" and its channels" }
  }

  if @eat("exactly") {
    seen = @channel_count()
    return Group.frequency(combinations, seen, seen)
  }

  if @eat("at") {
    if @eat("least") {
      return Group.frequency(combinations, @channel_count(), max_channels)
    }

    if @eat("most") { return Group.frequency(combinations, 0, @channel_count()) }
    fail @expected("\"least\" or \"most\"")
  }

  Group.overlap(combinations, @channel())
}

// Reads a channel's name, and returns the combination of it alone.
fn Reader.channel(edit self) -> Size {
  name = @next_word()
  if name.is_empty() or keywords.has(name) { fail @expected("a channel") }

  _ = @word()
  bit = @channels.names.find(name) else fail Mistake {
    message: "\"{name}\" isn't one of the channels: {@channels.names.join(", ")}",
  }

  1 << bit
}

// Reads words such as `2 channels`.
fn Reader.channel_count(edit self) -> Int {
  most = @channels.names.size
  if @next_word().to_int() is some(seen) and 0 <= seen <= most {
    _ = @word()
    if not (@eat("channels") or @eat("channel")) { fail @expected("\"channels\"") }
    return seen
  }

  fail @expected("a number from 0 to {most}")
}
