fn mistake(text: Str) -> Text {
  _ = parse(text) catch e { return e.message }
  "none"
}

test "counts keep their lines, and the reach is the first question" {
  campaign = parse(
    "\u{feff}# Spring\r\nchannels: a, b\r\n\r\na = 1,200 # sent\r\n? b\r\na  and b<=30\r\nb >= 0\r\n? reached"
  )
  expect campaign.facts.combinations == 4
  expect campaign.facts.counts.map(
    count => (count.line, count.group.name, count.relation, "{count.people}")
  ) == [(4, "a", :exactly, "1200"), (6, "a and b", :at_most, "30"), (7, "b", :at_least, "0")]
  expect campaign.questions.map(question => question.name) == ["reached", "b"]
}

test "a count is a whole number of any size" {
  expect parse_people("1,000,000,000,000,000,000,000") == Integer.from_int(10).pow(21)
  expect parse_people(
    each("", "-1", "+1", "1.5", "1.200", "1,5", "12,00", "0,500", ",100", "1 200", "5k", "= 5")
  ) fails Mistake { .. }
}

test "a line that can't be read is refused by its number" {
  expect mistake("# nothing") == no_channels
  expect mistake("\na = 1") == "line 2: {no_channels}"
  expect mistake("channels: a\nchannels: b") == "line 2: the channels are already listed"
  expect mistake("channels: a\na = 1\n? b") == `line 3: "b" isn't one of the channels: a`
  expect mistake(each("channels: a\na < 5", "channels: a\na 5"))
    == "line 2: expected a count with =, <= or >=, or a question that begins with ?"
}

test "a study has a name and its groups, and is neither a count nor a question" {
  campaign = parse("channels: a, b\nstudy x-1: a  and b, reached # two\na = 5\nstudy\ta :b")
  expect campaign.studies.map(study => study.name) == ["x-1", "a"]
  expect campaign.studies[0].groups.map(group => group.name) == ["a and b", "reached"]
  expect campaign.studies[1].groups == [campaign.channels.parse_group("b")]
  expect campaign.facts.counts.size == 1 and campaign.questions.size == 1
}

test "a channel can be named study" {
  campaign = parse(
    "channels: study, study-2\nstudy = 4 # a: b\nstudy or study-2 <= 9\nstudy-2>=1\nstudy study: study"
  )
  expect campaign.facts.counts.map(count => count.group.name)
    == ["study", "study or study-2", "study-2"]
  expect campaign.studies.map(study => study.name) == ["study"]
}

test "a study with a bad name, or a missing or unreadable group, is refused" {
  (line, message) = each(
    ("study x: b", `there's already a study named "x"`),
    ("study: a", "a study's name is missing"),
    ("study my panel: a", `"my panel" isn't one word of letters, digits, - and _`),
    ("study not: a", `"not" has its own meaning, so it can't name a study`),
    ("study y", `expected a study's name, a colon and its groups, as in "study survey: reached"`),
    ("study y:", "a study's group is missing"),
    ("study y: a,", "a study's group is missing"),
    ("study y: a, , b", "a study's group is missing"),
    ("study y: a, c", `"c" isn't one of the channels: a, b`),
    ("study y: a = 5", `expected "and", "or" or the end at "= 5"`),
    ("studyy: a", "expected a count with =, <= or >=, or a question that begins with ?"),
  )
  expect mistake("channels: a, b\nstudy x: a\n{line}") == "line 3: {message}"
}

test "with no studies, each channel could be measured, and then each pair" {
  studies = parse("channels: d, c, b, 2").possible_studies()
  expect studies.map(study => study.name).join(", ")
    == "d, c, b, 2, d and c, d and b, d and 2, c and b, c and 2, b and 2"
  expect studies[6].groups.map(group => group.members) == [Group.overlap(16, 0b1001).members]
  expect parse("channels: a, b\nstudy x: a").possible_studies().map(study => study.name) == ["x"]
}

test "a study can't come before the channels" {
  expect mistake("study x: a\nchannels: a") == "line 1: {no_channels}"
}

test "a stray line break hides no count, and joins no lines" {
  stray = each("\r", "\u{b}", "\u{c}", "\u{85}", "\u{2028}", "\u{2029}")
  expect mistake("channels: a, b\na = 5 # note{stray}b = 3\n") == "line 2: {stray_break}"
  expect mistake("channels: a, b\n# note{stray}b = 3\n") == "line 2: {stray_break}"
  expect mistake("channels: a, b\n? a{stray}and b\n") == "line 2: {stray_break}"
  expect mistake("channels: a, b # Spring{stray}a = 5{stray}") == "line 1: {stray_break}"
}

test "a carriage return or a page break at either end of a line is just white space" {
  campaign = parse("channels: a, b\r\r\n\u{c}\n\ra = 5 # note\r\r\nb = 3\r")
  expect campaign.facts.counts.map(count => count.line) == [3, 4]
}

test "damaged text is read or refused, and never panics" (position: u16, inserted: Text) {
  text = "channels: a, b\nonly a and b = 1,000\nnot (a or b) <= 5\n? at least 2 channels or no a"
  at = Int(position) % text.size
  _ = mistake(text[..at] + inserted + text[at + 1..])
}

test "a damaged study is read or refused, and never panics" (position: u16, inserted: Text) {
  study = "study panel: a and b, no a"
  at = Int(position) % study.size
  _ = mistake("channels: a, b\n" + study[..at] + inserted + study[at + 1..])
}
