// Campaigns that tests of several topics give to the command.

pub const email_and_webinar = "channels: email, webinar\nemail = 1,200\nwebinar = 300\n"

// Each two of three separate groups have `people` between them.
pub fn triangle(relation: Str, people: Int) -> Text {
  """
    channels: a, b, c
    at least 2 channels = 0
    a or b {relation} {people}
    b or c {relation} {people}
    a or c {relation} {people}
    """
}

// These leave half a person among those who saw four of a to e. It takes a remainder by 4 to see
// that, and the search only tries primes.
pub const uneven_fours = """
  channels: a, b, c, d, e, f
  a and no f = 1,000,000
  b and no f = 1,000,000
  c and no f = 1,000,000
  d and no f = 1,000,000
  e and no f = 1,000,000
  exactly 1 channel and no f = 1,000,002
  at least 2 channels and not exactly 4 channels and no f <= 0

  """
