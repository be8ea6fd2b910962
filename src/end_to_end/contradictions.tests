// Counts that contradict each other, and counts that the search can't decide about.
import server/scenarios { CommandResult, run_command }
import ../main { with_tool }
import ./inputs { triangle, uneven_fours }

test "contradictions are named, and nothing is answered or advised" with scenarios {
  overlap_too_large = """
    channels: email, webinar
    {each("", "study crm: email and webinar")}
    email = 1,200
    webinar = 300
    email and webinar >= 301
    ? email
    """
  by_sum = """
    The counts contradict each other, so no question is answered.

    No audience fits:
      line 4: webinar = 300
      line 5: email and webinar >= 301
    For any audience, this sum would be 0 or more:
      +1 x  300  line 4: webinar = 300
      -1 x  301  line 5: email and webinar >= 301
      = -1

    """
  by_cases = """
    The counts contradict each other, so no question is answered.

    No audience fits:
      line 2: at least 2 channels = 0
      line 3: a or b = 7
      line 4: b or c = 7
      line 5: a or c = 7
    Fractions of people could, but whole people can't.

    """
  with_tool(() => {
    options = each("", "--brief", "--next", "--next --brief", "--percent")
    expect run_command(options, input: overlap_too_large)
      == CommandResult { exit_code: 1, stdout: by_sum }
    expect run_command(options, input: triangle("=", 7))
      == CommandResult { exit_code: 1, stdout: by_cases }
  })
}

test "separate contradictions are named in turn, each with its own argument" with scenarios {
  input = """
    channels: tv, radio, print, search
    search = 80
    at least 2 channels = 0
    tv or radio = 7
    radio or print = 7
    tv or print = 7
    only search >= 95
    ? tv
    """
  stdout = """
    The counts contradict each other, so no question is answered.

    No audience fits:
      line 2: search = 80
      line 7: only search >= 95
    For any audience, this sum would be 0 or more:
      +1 x  80  line 2: search = 80
      -1 x  95  line 7: only search >= 95
      = -15

    No audience fits:
      line 3: at least 2 channels = 0
      line 4: tv or radio = 7
      line 5: radio or print = 7
      line 6: tv or print = 7
    Fractions of people could, but whole people can't.

    """
  with_tool(() => {
    expect run_command("", input: input) == CommandResult { exit_code: 1, stdout }
  })
}

// These leave half a person among those who saw two of a, b and c, if nobody saw all three.
const odd_counts = """
  channels: a, b, c, d
  a and no d = 1,000,000
  b and no d = 1,000,000
  c and no d = 1,000,000
  exactly 1 channel and no d = 1,000,001

  """

test "an odd total that has to be even is a contradiction" with scenarios {
  stdout = """
    The counts contradict each other, so no question is answered.

    No audience fits:
      line 2: a and no d = 1,000,000
      line 3: b and no d = 1,000,000
      line 4: c and no d = 1,000,000
      line 5: exactly 1 channel and no d = 1,000,001
      line 6: only a and b and c = 0
    For whole people, this sum would be a multiple of 2:
      +1 x  1,000,000  line 2: a and no d = 1,000,000
      +1 x  1,000,000  line 3: b and no d = 1,000,000
      +1 x  1,000,000  line 4: c and no d = 1,000,000
      +1 x  1,000,001  line 5: exactly 1 channel and no d = 1,000,001
      +1 x          0  line 6: only a and b and c = 0
      = 4,000,001

    """
  with_tool(() => {
    expect run_command("", input: odd_counts + "only a and b and c = 0")
      == CommandResult { exit_code: 1, stdout }
  })
}

test "a group that has at most nobody is as empty as one that has nobody" with scenarios {
  with_tool(() => {
    result = run_command("", input: odd_counts + "only a and b and c <= 0")
    expect result.exit_code == 1
    expect result.stdout.ends_with(" <= 0\nFractions of people could, but whole people can't.\n")
  })
}

// Everyone else saw 2 or 4 channels, so what's left of the totals has to be even. It's 15,001.
test "an odd total is a contradiction when nobody is left who could make it up" with scenarios {
  input = """
    channels: email, webinar, search, social, video, radio
    email = 12,000
    webinar = 3,000
    search = 5,000
    social = 8,000
    video = 4,000
    radio = 6,001
    exactly 1 channel = 20,000
    exactly 3 channels = 1,000
    at least 5 channels = 0
    """
  with_tool(() => {
    result = run_command("", input: input)
    expect result.exit_code == 1
    expect result.stdout.count("\n  line ") == 9
  })
}

// The totals leave 31 for those who saw 3 or 8 channels, so 5 saw three and 2 saw all eight. Those
// two use up the overlap, and the other seven people are too few for the 8 left in c and d.
test "a contradiction among a few people is named, even with eight channels" with scenarios {
  set_time_limit(120s)
  input = """
    channels: a, b, c, d, e, f, g, h
    a = 5
    b = 4
    c = 7
    d = 5
    e = 8
    f = 5
    g = 4
    h = 5
    c and d = 2
    exactly 1 channel = 0
    exactly 2 channels = 0
    exactly 4 channels = 0
    exactly 5 channels = 0
    exactly 6 channels = 2
    exactly 7 channels = 0
    """
  with_tool(() => {
    result = run_command("", input: input)
    expect result.exit_code == 1
    expect result.stdout.count("\n  line ") == 15
  })
}

// The search alone gives up on each of these, so each needs its own kind of suspect.
test "half a person in a question, a number of channels or an overlap is a contradiction"
    with scenarios {
  in_question = uneven_fours + "? exactly 4 channels and no f"
  in_four_channels = uneven_fours + "f and at least 2 channels <= 0"
  in_channel_f = """
    channels: a, b, c, d, e, f
    a and not (only a and b and c and d and e) = 1,000,000
    b and not (only a and b and c and d and e) = 1,000,000
    c and not (only a and b and c and d and e) = 1,000,000
    d and not (only a and b and c and d and e) = 1,000,000
    e and not (only a and b and c and d and e) = 1,000,000
    exactly 1 channel = 1,000,002
    (at least 2 channels or f) and not exactly 5 channels <= 0
    """
  with_tool(() => {
    result = run_command("", input: each(in_question, in_four_channels, in_channel_f))
    expect result.exit_code == 1
    expect result.stdout.ends_with(" <= 0\nFractions of people could, but whole people can't.\n")
  })
}

// The group that's trapped between two numbers isn't a suspect.
test "a search that gives up says so, and calls nothing attainable" with scenarios {
  with_tool(() => {
    result = run_command("", input: uneven_fours)
    expect result.exit_code == 0 and result.stdout.starts_with("Fractions of people can fit")
    expect result.stdout.contains(
      "\nreached: at least 2,000,002 (unconfirmed), with no upper bound\n"
    )
    expect result.stdout.contains("Unconfirmed. No audience of whole people was found.\n")
    expect not result.stdout.contains("Attainable")
  })
}

const warning = """
  Fractions of people can fit these counts, but the search for whole people who do gave up.
  The counts may contradict each other. If they don't, these bounds hold.


  """

test "every option keeps the warning that the search gave up" with scenarios {
  stdout = warning + "reached: at least 2,000,002 (unconfirmed), with no upper bound\n"
  in_percent = warning + "reached: at least 20.0% (unconfirmed), at most 70.1% (unconfirmed)\n"
  with_market = uneven_fours + "f <= 5,000,000\neveryone = 10,000,000"
  with_tool(() => {
    expect run_command("--brief", input: uneven_fours) == CommandResult { stdout }
    expect run_command("--brief --next", input: uneven_fours + "study survey: reached")
      == CommandResult { stdout: stdout + "  now unlimited\n  after survey: at most 0 wide\n" }
    expect run_command("--percent --brief", input: with_market)
      == CommandResult { stdout: in_percent }
  })
}

// Everyone saw none, four or eight channels, so the totals have to add up to a multiple of 4.
test "counts that the search can't refute are answered after the warning" with scenarios {
  set_time_limit(120s)
  input = """
    channels: a, b, c, d, e, f, g, h
    a = 50,000
    b = 50,000
    c = 50,000
    d = 50,000
    e = 50,000
    f = 50,000
    g = 50,000
    h = 50,002
    at most 3 channels = 0
    at least 5 channels and at most 7 channels = 0
    """
  stdout = warning + "reached: at least 50,002 (unconfirmed), at most 100,000 (unconfirmed)\n"
  with_tool(() => {
    expect run_command("--brief", input: input) == CommandResult { stdout }
  })
}
