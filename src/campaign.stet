// Reads a campaign's file: its channels, then counts and questions, one on each line.
import big { Integer }
import system
import ./facts { Count, Facts, Group, Relation }
import ./phrases { Channels, Mistake }

pub data Campaign { channels: Channels, facts: Facts, questions: List<Group> }

const no_channels = "begin by listing the channels, as in \"channels: email, webinar\""
const stray_break = "there's a line break here that isn't LF or CR LF, such as a lone CR"

pub fn parse(text: Str) -> Campaign {
  var campaign: Campaign? = none
  for index, line in text.trim_prefix("\u{feff}").lines() {
    if has_stray_break(line) { fail Mistake { message: "line {index + 1}: {stray_break}" } }

    content = line.cut('#').0.trim()
    if content.is_empty() { continue }

    {
      if edit campaign is some(started) {
        started.add_line(content, index + 1)
      } else {
        campaign = start(content)
      }
    } catch e {
      fail Mistake { message: "line {index + 1}: {e.message}" }
    }
  }

  campaign else fail Mistake { message: no_channels }
}

// Some editors start a new line at these characters, and others don't. So there's no telling
// whether what follows one is a line of its own, or more of the phrase or the comment before it.
fn has_stray_break(line: Str) -> Bool {
  line.trim()
    .char_list()
    .any(c => c is '\r' | '\u{b}' | '\u{c}' | '\u{85}' | '\u{2028}' | '\u{2029}')
}

// Every campaign is asked how many people it reached.
fn start(line: Str) -> Campaign {
  names = line.strip_prefix("channels:") else fail Mistake { message: no_channels }
  channels = Channels.parse(names)
  facts = Facts { combinations: channels.combinations(), counts: [] }
  Campaign { channels, facts, questions: [channels.reached()] }
}

pub fn Campaign.ask(edit self, question: Str) {
  @questions.push_unique(@channels.parse_group(question))
}

fn Campaign.add_line(edit self, content: Str, line: Int) {
  if content.strip_prefix("?") is some(question) { return @ask(question) }
  if content.starts_with("channels:") {
    fail Mistake { message: "the channels are already listed" }
  }

  // The others contain "=", so it's tried last.
  for relation in [Relation.at_most, Relation.at_least, Relation.exactly] {
    if content.cut_text(relation.symbol) is (phrase, some(number)) {
      group = @channels.parse_group(phrase)
      @facts.counts.push(Count { group, relation, people: parse_people(number.trim()), line })
      return
    }
  }

  fail Mistake { message: "expected a count with =, <= or >=, or a question that begins with ?" }
}

// Commas have to separate thousands, so that 1,5 isn't taken for 15.
fn parse_people(text: Str) -> Integer {
  digits = text.replace(",", "")
  if big.Nat.parse_decimal(digits, system.no_limit) is some(people) {
    if text == digits or text == people.decimal().with_commas() { return people.to_integer() }
  }

  fail Mistake {
    message: "expected a whole number of people, such as 1200 or 1,200, and not \"{text}\"",
  }
}
