// Things that could be measured next.
import ./facts { Group }
import ./phrases { Channels, Mistake }

// Carrying it out gives the exact size of each of its groups.
pub data Study { name: Text, groups: List<Group> }

// Reads what follows the word `study`, such as `panel: search and social, email`.
pub fn Study.parse(text: Str, channels: Channels) -> Study {
  (name, some(listed)) = text.cut(':') else fail Mistake {
    message: "expected a study's name, a colon and its groups, as in \"study survey: reached\"",
  }

  phrases.check_name(name.trim(), "study")
  var groups = List<Group>()
  for phrase in listed.split(',') {
    if phrase.is_blank() { fail Mistake { message: "a study's group is missing" } }
    groups.push(channels.parse_group(phrase))
  }

  Study { name: name.trim(), groups }
}
