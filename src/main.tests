// These tests run the real main on a simulated machine.
import server/scenarios { CommandResult, run_command, start_command }

const email_and_webinar = "channels: email, webinar\nemail = 1,200\nwebinar = 300\n"

fn with_tool(scene: fn()) {
  scenarios.run(main, autostart: false, files: [("in", email_and_webinar)], scene)
}

// Each two of three separate groups have `people` between them.
fn triangle(relation: Str, people: Int) -> Text {
  """
    channels: a, b, c
    at least 2 channels = 0
    a or b {relation} {people}
    b or c {relation} {people}
    a or c {relation} {people}
    """
}

test "each bound has its sum and its example" with scenarios {
  stdout = """
    reached: at least 1,200, at most 1,500
    no email: at least 0, with no upper bound

    == reached ==
    At least 1,200, by this sum:
      +1 x  1,200  line 2: email = 1,200
      = 1,200
    Attainable, as in this audience:
      900  only email
      300  only email and webinar

    At most 1,500, by this sum:
      +1 x  1,200  line 2: email = 1,200
      +1 x    300  line 3: webinar = 300
      = 1,500
    Attainable, as in this audience:
      1,200  only email
        300  only webinar

    == no email ==
    At least 0, whatever the counts (the empty sum).
    Attainable, as in this audience:
      900  only email
      300  only email and webinar

    No upper bound, since no count limits "not reached".

    """
  with_tool(() => {
    expect run_command("in --ask 'no email'") == CommandResult { stdout }
    expect run_command(each("", "-"), input: email_and_webinar + "? no email")
      == CommandResult { stdout }
  })
}

test "a fractional bound is rounded inward" with scenarios {
  with_tool(() => {
    most = run_command("", input: triangle("<=", 3)).stdout
    expect most.starts_with("reached: at least 0, at most 4\n")
    expect most.contains("  +1/2 x  3  line 3: a or b <= 3\n")
    expect most.contains("  = 9/2, which rounds down to 4\nAttainable")
    expect most.contains("  nobody at all\n")

    fewest = run_command("", input: triangle(">=", 3)).stdout
    expect fewest.starts_with("reached: at least 5, with no upper bound\n")
    expect fewest.contains("  = 9/2, which rounds up to 5\nAttainable")
  })
}

test "a bound that takes half people isn't called attainable" with scenarios {
  input = "channels: a, b, c\nexactly 2 channels = 0\na or b = 1\nb or c = 1\na or c = 1"
  with_tool(() => {
    stdout = run_command("--ask 'a and b'", input: input).stdout
    expect stdout.contains("\na and b: at least 0 (unconfirmed), at most 1\n")
    expect stdout.contains(
      "Unconfirmed. The nearest audience that was found has 1:\n  1  only a and b and c\n"
    )
  })
}

const five_channels = """
  channels: email, webinar, search, social, video
  email = 12115
  webinar = 1026820
  search = 1284797
  social = 531216
  video = 372938
  everyone = 1731003
  exactly 1 channels = 536368
  exactly 3 channels = 431487
  email or search or social = 1410876

  """

test "a bound that another bound's audience meets is attainable, in either order" with scenarios {
  reached = "reached: at least 1,487,032, at most 1,666,383 (unconfirmed)\n"
  four = "exactly 4 channels: at least 0, at most 179,351 (unconfirmed)\n"
  pair = "email and social: at least 0 (unconfirmed), at most 12,115\n"
  in_percent = """
    reached: at least 85.9%, at most 96.3% (unconfirmed)
    exactly 4 channels: at least 0.0%, at most 10.4% (unconfirmed)
    email and social: at least 0.0% (unconfirmed), at most 0.7%

    """
  input = five_channels + "? exactly 4 channels\n? email and social\n"
  swapped = five_channels + "? email and social\n? exactly 4 channels\n"
  with_tool(() => {
    expect run_command("--brief", input: input) == CommandResult { stdout: reached + four + pair }
    expect run_command("--brief", input: swapped) == CommandResult { stdout: reached + pair + four }
    expect run_command("--percent --brief", input: input) == CommandResult { stdout: in_percent }
    expect run_command("", input: input).stdout.contains("that was found has 179,350:")
    expect run_command("", input: swapped).stdout.contains("that was found has 179,350:")
  })
}

// Whole people leave the group only every seventh size, from 85 up.
test "an unconfirmed bound has an audience near it, and not one at the far end" with scenarios {
  input = """
    channels: email, webinar, search, social, video
    email = 1605
    webinar = 1210
    search = 1796
    social = 1778
    video = 2445
    email and webinar = 528
    email and search = 554
    email and social = 485
    email and video = 640
    webinar and search = 320
    webinar and social = 413
    webinar and video = 476
    search and social = 457
    search and video = 672
    social and video = 763
    only email = 222
    only webinar = 206
    only search = 506
    only social = 432
    only video = 787
    exactly 3 channels = 917
    ? at least 4 channels
    """
  stdout = """
    reached: at least 4,887, at most 4,916 (unconfirmed)
    at least 4 channels: at least 79 (unconfirmed), at most 148

    """
  with_tool(() => {
    expect run_command("--brief", input: input) == CommandResult { stdout }
    full = run_command("", input: input).stdout
    expect [85, 92].any(size => full.contains("The nearest audience that was found has {size}:"))
  })
}

test "contradictions are named, and nothing is answered or advised" with scenarios {
  overlap_too_large = """
    channels: email, webinar
    {each("", "study crm: email and webinar")}
    email = 1,200
    webinar = 300
    email and webinar >= 301
    ? email
    """
  by_sum = """
    The counts contradict each other, so no question is answered.

    No audience fits:
      line 4: webinar = 300
      line 5: email and webinar >= 301
    For any audience, this sum would be 0 or more:
      +1 x  300  line 4: webinar = 300
      -1 x  301  line 5: email and webinar >= 301
      = -1

    """
  by_cases = """
    The counts contradict each other, so no question is answered.

    No audience fits:
      line 2: at least 2 channels = 0
      line 3: a or b = 7
      line 4: b or c = 7
      line 5: a or c = 7
    Fractions of people could, but whole people can't.

    """
  with_tool(() => {
    options = each("", "--brief", "--next", "--next --brief", "--percent")
    expect run_command(options, input: overlap_too_large)
      == CommandResult { exit_code: 1, stdout: by_sum }
    expect run_command(options, input: triangle("=", 7))
      == CommandResult { exit_code: 1, stdout: by_cases }
  })
}

// These leave half a person among those who saw two of a, b and c, if nobody saw all three.
const odd_counts = """
  channels: a, b, c, d
  a and no d = 1,000,000
  b and no d = 1,000,000
  c and no d = 1,000,000
  exactly 1 channel and no d = 1,000,001

  """

test "an odd total that has to be even is a contradiction" with scenarios {
  with_tool(() => {
    result = run_command("", input: odd_counts + "only a and b and c = 0")
    expect result.exit_code == 1
    expect result.stdout.contains("For whole people, this sum would be a multiple of 2:\n")
    expect result.stdout.ends_with("line 6: only a and b and c = 0\n  = 4,000,001\n")
  })
}

// Everyone else saw 2 or 4 channels, so what's left of the totals has to be even. It's 15,001.
test "an odd total is a contradiction when nobody is left who could make it up" with scenarios {
  input = """
    channels: email, webinar, search, social, video, radio
    email = 12,000
    webinar = 3,000
    search = 5,000
    social = 8,000
    video = 4,000
    radio = 6,001
    exactly 1 channel = 20,000
    exactly 3 channels = 1,000
    at least 5 channels = 0
    """
  with_tool(() => {
    result = run_command("", input: input)
    expect result.exit_code == 1
    expect result.stdout.count("\n  line ") == 9
  })
}

test "a group that has at most nobody is as empty as one that has nobody" with scenarios {
  with_tool(() => {
    result = run_command("", input: odd_counts + "only a and b and c <= 0")
    expect result.exit_code == 1
    expect result.stdout.ends_with(" <= 0\nFractions of people could, but whole people can't.\n")
  })
}

// The totals leave 31 for those who saw 3 or 8 channels, so 5 saw three and 2 saw all eight. Those
// two use up the overlap, and the other seven people are too few for the 8 left in c and d.
test "a contradiction among a few people is named, even with eight channels" with scenarios {
  set_time_limit(120s)
  input = """
    channels: a, b, c, d, e, f, g, h
    a = 5
    b = 4
    c = 7
    d = 5
    e = 8
    f = 5
    g = 4
    h = 5
    c and d = 2
    exactly 1 channel = 0
    exactly 2 channels = 0
    exactly 4 channels = 0
    exactly 5 channels = 0
    exactly 6 channels = 2
    exactly 7 channels = 0
    """
  with_tool(() => {
    result = run_command("", input: input)
    expect result.exit_code == 1
    expect result.stdout.count("\n  line ") == 15
  })
}

// These leave half a person among those who saw four of a to e. It takes a remainder by 4 to see
// that, and the search only tries primes.
const uneven_fours = """
  channels: a, b, c, d, e, f
  a and no f = 1,000,000
  b and no f = 1,000,000
  c and no f = 1,000,000
  d and no f = 1,000,000
  e and no f = 1,000,000
  exactly 1 channel and no f = 1,000,002
  at least 2 channels and not exactly 4 channels and no f <= 0

  """

// The group that's trapped between two numbers isn't a suspect.
test "a search that gives up says so, and calls nothing attainable" with scenarios {
  with_tool(() => {
    result = run_command("", input: uneven_fours)
    expect result.exit_code == 0 and result.stdout.starts_with("Fractions of people can fit")
    expect result.stdout.contains(
      "\nreached: at least 2,000,002 (unconfirmed), with no upper bound\n"
    )
    expect result.stdout.contains("Unconfirmed. No audience of whole people was found.\n")
    expect not result.stdout.contains("Attainable")
  })
}

// The search alone gives up on each of these, so each needs its own kind of suspect.
test "half a person in a question, a number of channels or an overlap is a contradiction"
    with scenarios {
  in_question = uneven_fours + "? exactly 4 channels and no f"
  in_four_channels = uneven_fours + "f and at least 2 channels <= 0"
  in_channel_f = """
    channels: a, b, c, d, e, f
    a and not (only a and b and c and d and e) = 1,000,000
    b and not (only a and b and c and d and e) = 1,000,000
    c and not (only a and b and c and d and e) = 1,000,000
    d and not (only a and b and c and d and e) = 1,000,000
    e and not (only a and b and c and d and e) = 1,000,000
    exactly 1 channel = 1,000,002
    (at least 2 channels or f) and not exactly 5 channels <= 0
    """
  with_tool(() => {
    result = run_command("", input: each(in_question, in_four_channels, in_channel_f))
    expect result.exit_code == 1
    expect result.stdout.ends_with(" <= 0\nFractions of people could, but whole people can't.\n")
  })
}

test "each --ask is answered once, after the file's questions" with scenarios {
  summary = """
    reached: at least 1,200, at most 1,500
    webinar: at least 300, at most 300
    only email: at least 900, at most 1,200
    email: at least 1,200, at most 1,200

    == reached ==
    """
  with_tool(() => {
    result =
      run_command("--ask 'only email' -a webinar -a email", input: email_and_webinar + "? webinar")
    expect result.stdout.starts_with(summary)
  })
}

test "--brief stops before the evidence" with scenarios {
  stdout = "reached: at least 1,200, at most 1,500\nno email: at least 0, with no upper bound\n"
  with_tool(() => {
    expect run_command("in --brief --ask 'no email'") == CommandResult { stdout }
  })
}

const warning = """
  Fractions of people can fit these counts, but the search for whole people who do gave up.
  The counts may contradict each other. If they don't, these bounds hold.


  """

test "every option keeps the warning that the search gave up" with scenarios {
  stdout = warning + "reached: at least 2,000,002 (unconfirmed), with no upper bound\n"
  in_percent = warning + "reached: at least 20.0% (unconfirmed), at most 70.1% (unconfirmed)\n"
  with_market = uneven_fours + "f <= 5,000,000\neveryone = 10,000,000"
  with_tool(() => {
    expect run_command("--brief", input: uneven_fours) == CommandResult { stdout }
    expect run_command("--brief --next", input: uneven_fours + "study survey: reached")
      == CommandResult { stdout: stdout + "  now unlimited\n  after survey: at most 0 wide\n" }
    expect run_command("--percent --brief", input: with_market)
      == CommandResult { stdout: in_percent }
  })
}

test "a study changes no report, even beside a channel named study" with scenarios {
  counts = "channels: study, email\nstudy = 40\nemail = 1,200\nstudy and email <= 10\n"
  input = counts + "study both: study and email\n? study and no email\n"
  stdout = "reached: at least 1,230, at most 1,240\nstudy and no email: at least 30, at most 40\n"
  with_tool(() => {
    expect run_command("--brief", input: input) == CommandResult { stdout }
    expect run_command("", input: input) == run_command("", input: counts + "? study and no email")
  })
}

test "--next tries each channel and each pair, if there are no studies" with scenarios {
  input = """
    channels: email, webinar, search
    email = 12,000
    webinar = 3,000
    search = 5,000
    email and search = 1,500
    ? webinar and no email
    ? email
    ? only search
    """
  stdout = """
    reached: at least 15,500, at most 18,500
      now 3,000 wide
      no study is sure to narrow it
    webinar and no email: at least 0, at most 3,000
      now 3,000 wide
      after email and webinar: at most 0 wide
    email: at least 12,000, at most 12,000
      now 0 wide
    only search: at least 500, at most 3,500
      now 3,000 wide
      after webinar and search: at most 1,500 wide

    """
  with_tool(() => {
    expect run_command("--next --brief", input: input) == CommandResult { stdout }
  })
}

test "--next tries just the studies that are given" with scenarios {
  input = """
    channels: email, webinar, search, social
    email = 12,000
    webinar = 3,000
    search = 5,000
    social = 8,000
    email and search = 1,500
    study survey: reached
    study crm: email and webinar
    study panel: search and social, email and social  # one study, two results
    study recount: email
    study bought-list: webinar and no email
    """
  stdout = """
    reached: at least 15,500, at most 26,500
      now 11,000 wide
      after survey: at most 0 wide
      after panel: at most 4,500 wide
    only webinar: at least 0, at most 3,000
      now 3,000 wide
      no study is sure to narrow it

    """
  with_tool(() => {
    scenarios.write_file("plan.txt", input)
    expect run_command("plan.txt --brief --next --ask 'only webinar'") == CommandResult { stdout }
  })
}

test "with no upper bound, any promise is an improvement" with scenarios {
  input = """
    channels: email, webinar, radio
    email = 1,200
    webinar = 300
    email and webinar = 100
    ? no email
    ? radio and no email
    """
  stdout = """
    reached: at least 1,400, with no upper bound
      now unlimited
      after radio: at most 1,400 wide
    no email: at least 200, with no upper bound
      now unlimited
      no study is sure to narrow it
    radio and no email: at least 0, with no upper bound
      now unlimited
      after radio: at most 1,200 wide

    """
  with_tool(() => {
    expect run_command("--next --brief", input: input) == CommandResult { stdout }
  })
}

test "five studies are listed at most, smallest promise first, and ties keep their order"
    with scenarios {
  input = """
    channels: email, search, social
    email = 900
    search = 701
    social = 800
    study once: exactly 1 channel
    study again: at least 2 channels
    study pair: email and search
    study survey: reached
    study all-three: exactly 3 channels
    study any: email or search or social
    study two: exactly 2 channels
    """
  stdout = """
    reached: at least 900, at most 2,401
      now 1,501 wide
      after survey: at most 0 wide
      after any: at most 0 wide
      after once: at most 350 wide
      after again: at most 701 wide
      after pair: at most 800 wide

    """
  with_tool(() => {
    expect run_command("--next --brief", input: input) == CommandResult { stdout }
  })
}

test "just one pair is sure to narrow the reach of eight channels" with scenarios {
  input = """
    channels: email, webinar, search, social, video, display, podcast, events
    everyone = 2,000,000
    email = 184,300
    webinar = 6,420
    search = 311,900
    social = 742,000
    video = 528,500
    display = 960,400
    podcast = 88,000
    events = 3,150
    email and webinar = 4,980
    email and events = 2,240
    webinar and events = 610
    search and video = 121,700
    search and display = 187,300
    video and display = 301,800
    ? at least 3 channels
    """
  stdout = """
    reached: at least 1,190,000, at most 2,000,000
      now 810,000 wide
      after social and display: at most 625,950 wide
    at least 3 channels: at least 0, at most 817,335
      now 817,335 wide
      after social and video: at most 688,650 wide
      after search and social: at most 698,190 wide
      after social and display: at most 796,785 wide

    """
  with_tool(() => {
    expect run_command("--next --brief", input: input) == CommandResult { stdout }
  })
}

test "a question's evidence ends with the proof of each promise" with scenarios {
  proof_text = """

    After email and webinar, at most 0 wide, by these sums:
      Upper:
        +1 x  1,200  line 2: email = 1,200
        +1 x    300  line 3: webinar = 300
        -1 x      ?  unknown: email and webinar
        = 1,500 and the unknowns
      Lower:
        +1 x  1,200  line 2: email = 1,200
        +1 x    300  line 3: webinar = 300
        -1 x      ?  unknown: email and webinar
        = 1,500 and the unknowns
      Upper less lower = 0

    """
  advice = "  now 300 wide\n  after email and webinar: at most 0 wide\n"
  with_tool(() => {
    plain = run_command("in").stdout
    expect run_command("in --next")
      == CommandResult { stdout: plain.replace("\n\n== ", "\n{advice}\n== ") + proof_text }
  })
}

// Before rounding, the range runs to 9/2, and so does the promise of a study that tells nothing.
test "a promise has to beat the width as it's printed" with scenarios {
  stdout = "reached: at least 0, at most 4\n  now 4 wide\n  no study is sure to narrow it\n"
  with_tool(() => {
    expect run_command("--next --brief", input: triangle("<=", 3) + "\nstudy x: a and b")
      == CommandResult { stdout }
  })
}

test "--percent gives each bound as a share of the market" with scenarios {
  input = """
    channels: email, webinar, search
    everyone = 50,000
    email = 12,000
    webinar = 3,000
    search = 5,000
    email and search = 1,500
    webinar and search = 2,200
    ? webinar and no email
    """
  stdout = """
    reached: at least 31.0%, at most 32.6%
    webinar and no email: at least 1.4%, at most 6.0%
    everyone: at least 100.0%, at most 100.0%
    only webinar: at least 0.0%, at most 1.6%

    """
  with_tool(() => {
    expect run_command("--percent --brief --ask everyone --ask 'only webinar'", input: input)
      == CommandResult { stdout }
  })
}

test "--percent gives widths and promises in points" with scenarios {
  input = """
    channels: email, webinar, search
    everyone = 1,000
    email = 240
    webinar = 30
    search = 115
    email and search = 15
    ? only search
    ? email
    """
  stdout = """
    reached: at least 34.0%, at most 37.0%
      now 3.0 points wide
      no study is sure to narrow it
    only search: at least 7.0%, at most 10.0%
      now 3.0 points wide
      after webinar and search: at most 1.5 points wide
    email: at least 24.0%, at most 24.0%
      now 0.0 points wide

    """
  with_tool(() => {
    expect run_command("--percent --next --brief", input: input) == CommandResult { stdout }
  })
}

test "--percent leaves the evidence in people" with scenarios {
  input = """
    channels: tv, radio
    tv = 1,400,000
    radio = 900,000
    tv or (not tv) = 2,000,000
    """
  stdout = """
    reached: at least 70.0%, at most 100.0%

    == reached ==
    At least 1,400,000, by this sum:
      +1 x  1,400,000  line 2: tv = 1,400,000
      = 1,400,000
    Attainable, as in this audience:
      600,000  not reached
      500,000  only tv
      900,000  only tv and radio

    At most 2,000,000, by this sum:
      +1 x  2,000,000  line 4: tv or (not tv) = 2,000,000
      = 2,000,000
    Attainable, as in this audience:
      1,100,000  only tv
        600,000  only radio
        300,000  only tv and radio

    """
  with_tool(() => {
    expect run_command("--percent", input: input) == CommandResult { stdout }
  })
}

test "an unconfirmed percentage says so" with scenarios {
  input = """
    channels: a, b, c
    everyone = 8
    exactly 2 channels = 0
    a or b = 1
    b or c = 1
    a or c = 1
    ? a and b
    """
  stdout = """
    reached: at least 12.5%, at most 12.5%
    a and b: at least 0.0% (unconfirmed), at most 12.5%

    """
  with_tool(() => {
    expect run_command("--percent --brief", input: input) == CommandResult { stdout }
  })
}

// To the nearest tenth, `only search` would be just 5.0%, and no range would have any width.
test "--percent rounds bounds outward, and widths and promises up" with scenarios {
  input = """
    channels: email, webinar, search
    everyone = 100,000
    email = 12,000
    webinar = 30
    search = 5,020
    email and search = 15
    ? only search
    """
  stdout = """
    reached: at least 17.0%, at most 17.1%
      now 0.1 points wide
      no study is sure to narrow it
    only search: at least 4.9%, at most 5.1%
      now 0.1 points wide
      after webinar and search: at most 0.1 points wide

    """
  with_tool(() => {
    expect run_command("--percent --next --brief", input: input) == CommandResult { stdout }
  })
}

test "one person in three is rounded outward on both sides, and yet has no width" with scenarios {
  third = "at least 33.3%, at most 33.4%"
  in_channel = "channels: tv\neveryone = 3\ntv = 1"
  in_overlap = "channels: a, b\neveryone = 3\na = 1\na and b = 1\n? a and b\n"
  with_tool(() => {
    expect run_command("--percent --next --brief", input: in_channel)
      == CommandResult { stdout: "reached: {third}\n  now 0.0 points wide\n" }
    expect run_command("--percent --brief", input: in_overlap)
      == CommandResult { stdout: "reached: at least 33.3%, at most 100.0%\na and b: {third}\n" }
  })
}

test "--percent is refused without a market" with scenarios {
  capped = "channels: tv, radio\neveryone <= 2,000,000\ntv = 1,400,000\nradio = 900,000\n"
  stderr = "reach: --percent needs a count of `everyone` above 0, as in \"everyone = 50,000\"\n"
  with_tool(() => {
    input = each(capped, "channels: tv\neveryone = 0\n", email_and_webinar, uneven_fours)
    expect run_command(each("--percent", "--percent --brief"), input: input)
      == CommandResult { exit_code: 2, stderr }
  })
}

test "--percent changes no contradiction, whether the market is missing or is part of it"
    with scenarios {
  with_tool(() => {
    input = each(
      "channels: tv, radio\ntv = 100\ntv and radio = 101",
      email_and_webinar + "everyone = 0",
      email_and_webinar + "everyone = 2,000\nemail or no email = 3,000",
      email_and_webinar + "everyone = 2,000\nemail and webinar = 301",
    )
    plain = run_command("", input: input)
    expect plain.exit_code == 1 and run_command("--percent", input: input) == plain
  })
}

test "the help's example of --percent is what it prints" with scenarios {
  line = "reached: at least 69.0%, at most 75.0%"
  input = email_and_webinar + "email and webinar <= 120\neveryone = 2,000"
  with_tool(() => {
    expect run_command("--help").stdout.contains("--percent prints \"{line}\"")
    expect run_command("--percent --brief", input: input).stdout == "{line}\n"
  })
}

test "input that can't be read is refused" with scenarios {
  refusal = """
    reach: line 4: "radio" isn't one of the channels: email, webinar

    """
  with_tool(() => {
    expect run_command("", input: email_and_webinar + "radio = 5")
      == CommandResult { exit_code: 2, stderr: refusal }
    bad_study = "study panel: email and webinar, email and radio"
    expect run_command(each("", "--next"), input: email_and_webinar + bad_study)
      == CommandResult { exit_code: 2, stderr: refusal }
    expect run_command("in --ask not")
      == CommandResult { exit_code: 2, stderr: "reach: --ask: expected a channel at the end\n" }
    expect run_command("x")
      == CommandResult { exit_code: 2, stderr: "reach: \"x\": no such file or folder\n" }

    scenarios.write_file("latin", [u8(0xe9)])
    expect run_command("latin")
      == CommandResult { exit_code: 2, stderr: "reach: the input isn't UTF-8 text\n" }
  })
}

test "lost output has its own exit code" with scenarios {
  with_tool(() => {
    process = start_command("in")
    process.close_output()
    expect process.wait_for_exit(1m) == 3
  })
}
