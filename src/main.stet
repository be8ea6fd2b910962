// reach [FILE] [--ask QUESTION]... [--next] [--brief] [--percent]
import cli
import io
import system
import ./advice
import ./analysis
import ./campaign { Campaign }
import ./markets
import ./phrases { Mistake }
import ./report

// Finds the fewest and the most people that a campaign could have reached.
//
// FILE, or standard input, has lines such as these:
//
//   channels: email, webinar
//   email = 1,200
//   webinar = 300
//   email and webinar <= 120
//   ? webinar and no email
//   study crm: email and webinar
//
// With "everyone = 2,000" as well, --percent prints "reached: at least 69.0%, at most 75.0%".
data Options {
  file: cli.FileOrDash?,
  questions: List<Text>,  // ask about another group of people
  next: Bool,             // say which studies are sure to narrow each range
  brief: Bool,            // leave out the evidence
  percent: Bool,          // give the summary in percent of a count of `everyone`
}

Options is cli.Cli { file as "FILE", questions as "-a --ask QUESTION" }

table Exit      | code: u8 {
  answered      | 0
  contradictory | 1
  bad_input     | 2
  lost_output   | 3
}

fn read_campaign(options: Options) -> Campaign {
  bytes = io.reader_or_stdin(options.file?.path()).read_all() catch e {
    fail Mistake { message: "{e}" }
  }

  text = bytes.utf8() else fail Mistake { message: "the input isn't UTF-8 text" }
  var read = campaign.parse(text)
  for question in options.questions {
    read.ask(question) catch e { fail Mistake { message: "--ask: {e.message}" } }
  }

  read
}

fn main() -> u8 {
  options = cli.read<Options>("reach") catch e { return cli.report(e) }
  read = read_campaign(options) catch e {
    return io.report(Exit.bad_input.code, "reach: {system.unquoted_line(e.message)}")
  }

  (text, exit) = match analysis.analyze(read.facts, read.questions) {
    :answered(answers, has_audience) => {
      market = if options.percent { markets.find(read.facts) } else { none }
      if options.percent and market is none {
        return io.report(
          Exit.bad_input.code,
          "reach: --percent needs a count of `everyone` above 0, as in \"everyone = 50,000\"",
        )
      }

      next = if options.next {
        advice.advise(read.facts, answers, read.possible_studies())
      } else {
        []
      }

      shown = report.of_answers(read.channels, answers, next, market, has_audience, options.brief)
      (shown, Exit.answered)
    }
    :contradictory(found) => (report.of_contradictions(found), Exit.contradictory)
  }

  io.write_stdout(text) catch e {
    return io.report(Exit.lost_output.code, "reach: output was lost: {e}")
  }

  exit.code
}
