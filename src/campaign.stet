// Reads a campaign's file: its channels, then counts, questions and studies, one on each line.
import big { Integer }
import system
import ./facts { Count, Facts, Group, Relation }
import ./phrases { Channels, Mistake }
import ./studies { Study }

pub data Campaign { channels: Channels, facts: Facts, questions: List<Group>, studies: List<Study> }

const no_channels = "begin by listing the channels, as in \"channels: email, webinar\""
const stray_break = "there's a line break here that isn't LF or CR LF, such as a lone CR"

spec fn is_number_for(text: [u8], people: Integer) -> Bool {
  digits = text.replace(",", "")
  digits.size > 0
    and (every digit in digits { '0' <= digit <= '9' })
    and people.value() == value_of_digits(digits, 10)
}

// The content is the count's phrase, its relation and its number, with nothing left over.
spec fn states(content: Str, count: Count, channels: Channels) -> Bool {
  content.cut_text(count.relation.symbol) is (phrase, some(number))
    and (channels.parse_group(phrase) returns group and group == count.group)
    and is_number_for(number.trim(), count.people)
}

spec fn asks(content: Str, question: Group, channels: Channels) -> Bool {
  content.strip_prefix("?") is some(phrase)
    and (channels.parse_group(phrase) returns group and group == question)
}

spec fn proposes(content: Str, study: Study, channels: Channels) -> Bool {
  content.strip_prefix("study") is some(rest)
    and (Study.parse(rest, channels) returns parsed and parsed == study)
}

spec fn lists(content: Str, channels: Channels) -> Bool {
  content.strip_prefix("channels:") is some(names)
    and (Channels.parse(names) returns listed and listed == channels)
}

spec fn Campaign.has_line(self, content: Str, line: Int) -> Bool {
  (any count in @facts.counts { count.line == line and states(content, count, @channels) })
    or (any question in @questions { asks(content, question, @channels) })
    or any study in @studies { proposes(content, study, @channels) }
}

// Each line is blank, or lists the channels, or has become a count, a question or a study.
spec fn Campaign.skips_none_of(self, lines: [Str]) -> Bool {
  every index, line in lines {
    content_of(line).is_empty()
      or lists(content_of(line), @channels)
      or @has_line(content_of(line), index + 1)
  }
}

// Each count is what its line says.
spec fn Campaign.adds_no_count_to(self, lines: [Str]) -> Bool {
  every count in @facts.counts {
    count.line is some(line)
      and 1 <= line <= lines.size
      and states(content_of(lines[line - 1]), count, @channels)
  }
}

fn content_of(line: Str) -> Str {
  // All that's left out is a comment, and white space at the ends.
  claim result == line.bytes[..line.bytes.find_where(byte => byte == '#') else line.size].trim()

  line.cut('#').0.trim()
}

pub fn parse(text: Str) -> Campaign { parse_lines(text.trim_prefix("\u{feff}").lines()) }

fn parse_lines(lines: [Str]) -> Campaign {
  claim if succeeds {
    result.skips_none_of(lines) and result.adds_no_count_to(lines)
  }

  claim if succeeds { result.facts.combinations == result.channels.combinations() }

  var campaign: Campaign? = none
  for index, line in lines {
    invariant match campaign {
      none => every earlier in lines[..index] { content_of(earlier).is_empty() }
      some(so_far) => so_far.skips_none_of(lines[..index])
        and so_far.adds_no_count_to(lines)
        and so_far.facts.combinations == so_far.channels.combinations()
    }

    if has_stray_break(line) { fail Mistake { message: "line {index + 1}: {stray_break}" } }

    content = content_of(line)
    if content.is_empty() { continue }

    {
      if edit campaign is some(started) {
        started.add_line(content, index + 1)
      } else {
        campaign = start(content)
      }
    } catch e {
      fail Mistake { message: "line {index + 1}: {e.message}" }
    }
  }

  campaign else fail Mistake { message: no_channels }
}

// Some editors start a new line at these characters, and others don't. So there's no telling
// whether what follows one is a line of its own, or more of the phrase or the comment before it.
fn has_stray_break(line: Str) -> Bool {
  line.trim()
    .char_list()
    .any(c => c is '\r' | '\u{b}' | '\u{c}' | '\u{85}' | '\u{2028}' | '\u{2029}')
}

// Every campaign is asked how many people it reached.
fn start(line: Str) -> Campaign {
  names = line.strip_prefix("channels:") else fail Mistake { message: no_channels }
  channels = Channels.parse(names)
  facts = Facts { combinations: channels.combinations(), counts: [] }
  Campaign { channels, facts, questions: [channels.reached()], studies: [] }
}

pub fn Campaign.ask(edit self, question: Str) {
  @questions.push_unique(@channels.parse_group(question))
}

// With no studies of its own, a campaign could measure any channel, or any pair.
pub fn Campaign.possible_studies(self) -> List<Study> {
  if not @studies.is_empty() { return @studies }
  @channels.singles_and_pairs().map(group => Study { name: group.name, groups: [group] })
}

fn Campaign.add_line(edit self, content: Str, line: Int) {
  claim if succeeds { @has_line(content, line) }
  claim @channels == old @channels and @facts.combinations == old @facts.combinations
  claim every question in old @questions { @questions.has(question) }
  claim every study in old @studies { @studies.has(study) }
  claim every count in old @facts.counts { @facts.counts.has(count) }
  claim every count in @facts.counts {
    (old @facts.counts).has(count) or (count.line == line and states(content, count, @channels))
  }

  if content.strip_prefix("?") is some(question) { return @ask(question) }
  if content.starts_with("channels:") {
    fail Mistake { message: "the channels are already listed" }
  }

  if is_study(content) and content.strip_prefix("study") is some(rest) { return @add_study(rest) }

  // The others contain "=", so it's tried last.
  for relation in [Relation.at_most, Relation.at_least, Relation.exactly] {
    if content.cut_text(relation.symbol) is (phrase, some(number)) {
      group = @channels.parse_group(phrase)
      @facts.counts.push(Count { group, relation, people: parse_people(number.trim()), line })
      return
    }
  }

  fail Mistake { message: "expected a count with =, <= or >=, or a question that begins with ?" }
}

// A channel may be named `study` too, but a count of it has an "=" and no colon.
fn is_study(content: Str) -> Bool {
  content.cut(':').0.words().first() == "study" and (content.has(':') or not content.has('='))
}

fn Campaign.add_study(edit self, text: Str) {
  study = Study.parse(text, @channels)
  if @studies.any(other => other.name == study.name) {
    fail Mistake { message: "there's already a study named \"{study.name}\"" }
  }

  @studies.push(study)
}

// Commas have to separate thousands, so that 1,5 isn't taken for 15.
fn parse_people(text: Str) -> Integer {
  claim if succeeds { is_number_for(text, result) }

  digits = text.replace(",", "")
  if big.Nat.parse_decimal(digits, system.no_limit) is some(people) {
    if text == digits or text == people.decimal().with_commas() { return people.to_integer() }
  }

  fail Mistake {
    message: "expected a whole number of people, such as 1200 or 1,200, and not \"{text}\"",
  }
}
