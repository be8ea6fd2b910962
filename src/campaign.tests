fn mistake(text: Str) -> Text {
  _ = parse(text) catch e { return e.message }
  "none"
}

test "counts keep their lines, and the reach is the first question" {
  campaign = parse(
    "\u{feff}# Spring\r\nchannels: a, b\r\n\r\na = 1,200 # sent\r\n? b\r\na  and b<=30\r\nb >= 0\r\n? reached"
  )
  expect campaign.facts.combinations == 4
  expect campaign.facts.counts.map(
    count => (count.line, count.group.name, count.relation, "{count.people}")
  ) == [(4, "a", :exactly, "1200"), (6, "a and b", :at_most, "30"), (7, "b", :at_least, "0")]
  expect campaign.questions.map(question => question.name) == ["reached", "b"]
}

test "a count is a whole number of any size" {
  expect parse_people("1,000,000,000,000,000,000,000") == Integer.from_int(10).pow(21)
  expect parse_people(
    each("", "-1", "+1", "1.5", "1.200", "1,5", "12,00", "0,500", ",100", "1 200", "5k", "= 5")
  ) fails Mistake { .. }
}

test "a line that can't be read is refused by its number" {
  expect mistake("# nothing") == no_channels
  expect mistake("\na = 1") == "line 2: {no_channels}"
  expect mistake("channels: a\nchannels: b") == "line 2: the channels are already listed"
  expect mistake("channels: a\na = 1\n? b") == `line 3: "b" isn't one of the channels: a`
  expect mistake(each("channels: a\na < 5", "channels: a\na 5"))
    == "line 2: expected a count with =, <= or >=, or a question that begins with ?"
}

test "a stray line break hides no count, and joins no lines" {
  stray = each("\r", "\u{b}", "\u{c}", "\u{85}", "\u{2028}", "\u{2029}")
  expect mistake("channels: a, b\na = 5 # note{stray}b = 3\n") == "line 2: {stray_break}"
  expect mistake("channels: a, b\n# note{stray}b = 3\n") == "line 2: {stray_break}"
  expect mistake("channels: a, b\n? a{stray}and b\n") == "line 2: {stray_break}"
  expect mistake("channels: a, b # Spring{stray}a = 5{stray}") == "line 1: {stray_break}"
}

test "a carriage return or a page break at either end of a line is just white space" {
  campaign = parse("channels: a, b\r\r\n\u{c}\n\ra = 5 # note\r\r\nb = 3\r")
  expect campaign.facts.counts.map(count => count.line) == [3, 4]
}

test "damaged text is read or refused, and never panics" (position: u16, inserted: Text) {
  text = "channels: a, b\nonly a and b = 1,000\nnot (a or b) <= 5\n? at least 2 channels or no a"
  at = Int(position) % text.size
  _ = mistake(text[..at] + inserted + text[at + 1..])
}
