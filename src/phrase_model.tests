// A slow model of phrases, written from README.md and NOTES.md. It calls none of the program's
// code, and works another way: it asks about one person at a time, and splits a phrase at its
// joining words.

data Person { channels: List<Text>, seen: List<Text> }

// Says for each combination whether it's in the group, or returns none if the phrase is refused.
pub fn members(channels: [Text], words: [Text]) -> List<Bool>? {
  var members = List<Bool>()
  for seen in subsets(channels) { members.push(try Person { channels, seen }.is_in(words)) }
  members
}

// They're in the order of the combinations: nothing, the first, the second, both, and so on.
fn subsets(channels: [Text]) -> List<List<Text>> {
  var subsets: List<List<Text>> = [[]]
  for channel in channels {
    subsets = subsets + subsets.map(subset => subset + [channel])
  }

  subsets
}

fn Person.is_in(self, words: [Text]) -> Bool? {
  if words is ["only", ..] {
    parts = split(words[1..], "and")
    if not parts.all(part => part is [name] and @channels.has(name)) { return none }
    return Set.of(parts.map(part => part[0])) == Set.of(@seen)
  }

  alternatives = split(words, "or")
  if alternatives.size == 1 {
    return (try @answers(split(words, "and"))).all(is_in => is_in)
  }

  if alternatives[..alternatives.size - 1].any(part => part is ["not" | "no", ..]) { return none }
  (try @answers(alternatives)).any(is_in => is_in)
}

fn Person.answers(self, parts: [List<Text>]) -> List<Bool>? {
  answers = parts.filter_map(part => @is_in_part(part))
  if answers.size == parts.size { answers } else { none }
}

fn Person.is_in_part(self, words: [Text]) -> Bool? {
  if words.size >= 2 and words[0] == "(" and words[words.size - 1] == ")" {
    return @is_in(words[1..words.size - 1])
  }

  match words {
    ["not" | "no", ..] => not (try @is_in_part(words[1..]))
    ["everyone"] => true
    ["reached"] => not @seen.is_empty()
    ["exactly", n, "channel" | "channels"] => @seen.size == try @number(n)
    ["at", "least", n, "channel" | "channels"] => @seen.size >= try @number(n)
    ["at", "most", n, "channel" | "channels"] => @seen.size <= try @number(n)
    [name] if @channels.has(name) => @seen.has(name)
    else => none
  }
}

fn Person.number(self, word: Str) -> Int? {
  List.filled_by(@channels.size + 1, n => "{n}").find(word)
}

// Splits the words wherever the joining word is outside all parentheses.
fn split(words: [Text], joiner: Str) -> List<List<Text>> {
  var parts: List<List<Text>> = [[]], depth = 0
  for word in words {
    depth += Int(word == "(") - Int(word == ")")
    if word == joiner and depth == 0 { parts.push([]) } else { parts[parts.size - 1].push(word) }
  }

  parts
}
