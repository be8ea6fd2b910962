// reach [FILE] [--ask QUESTION]... [--next] [--brief] [--percent]
import cli
import io
import system
import ./advice { advise }
import ./analysis
import ./answers { Answer }
import ./campaign { Campaign }
import ./facts { Facts }
import ./markets { Market }
import ./phrases { Mistake }
import ./report { Report }

// Finds the fewest and the most people that a campaign could have reached.
//
// FILE, or standard input, has lines such as these:
//
//   channels: email, webinar
//   email = 1,200
//   webinar = 300
//   email and webinar <= 120
//   ? webinar and no email
//   study crm: email and webinar
//
// With "everyone = 2,000" as well, --percent prints "reached: at least 69.0%, at most 75.0%".
data Options {
  file: cli.FileOrDash?,
  questions: List<Text>,  // ask about another group of people
  next: Bool,             // say which studies are sure to narrow each range
  brief: Bool,            // leave out the evidence
  percent: Bool,          // give the summary in percent of a count of `everyone`
}

Options is cli.Cli { file as "FILE", questions as "-a --ask QUESTION" }

table Exit      | code: u8 {
  answered      | 0
  contradictory | 1
  bad_input     | 2
  lost_output   | 3
}

fn read_campaign(options: Options) -> Campaign {
  bytes = io.reader_or_stdin(options.file?.path()).read_all() catch e {
    fail Mistake { message: "{e}" }
  }

  text = bytes.utf8() else fail Mistake { message: "the input isn't UTF-8 text" }
  var read = campaign.parse(text)
  for question in options.questions {
    read.ask(question) catch e { fail Mistake { message: "--ask: {e.message}" } }
  }

  read
}

fn required_market(facts: Facts) -> Market {
  markets.find(facts) else fail Mistake {
    message: "--percent needs a count of `everyone` above 0, as in \"everyone = 50,000\"",
  }
}

fn report_on(
  read: Campaign,
  take answers: List<Answer>,
  has_audience: Bool,
  options: Options,
) -> Text {
  // The market comes first, so that nobody waits for advice only to be refused.
  market: Market? = if options.percent { required_market(read.facts) } else { none }
  advice = if options.next {
    some(advise(read.facts, answers, read.possible_studies()))
  } else {
    none
  }

  shown = Report { channels: read.channels, answers, has_audience, advice, market }
  if options.brief { shown.brief() } else { shown.full() }
}

// Returns what to print, and how to exit.
fn respond(options: Options) -> (Text, Exit) {
  read = read_campaign(options)
  match analysis.analyze(read.facts, read.questions) {
    :answered(answers, has_audience) => (report_on(read, answers, has_audience, options), :answered)
    :contradictory(found) => (report.of_contradictions(found), :contradictory)
  }
}

fn main() -> u8 {
  options = cli.read<Options>("reach") catch e { return cli.report(e) }
  (text, exit) = respond(options) catch e {
    return io.report(Exit.bad_input.code, "reach: {system.unquoted_line(e.message)}")
  }

  io.write_stdout(text) catch e {
    return io.report(Exit.lost_output.code, "reach: output was lost: {e}")
  }

  exit.code
}
