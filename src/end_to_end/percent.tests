// What --percent changes, and what it leaves alone.
import server/scenarios { CommandResult, run_command }
import ../main { with_tool }
import ./inputs { email_and_webinar, uneven_fours }

test "--percent gives each bound as a share of the market" with scenarios {
  input = """
    channels: email, webinar, search
    everyone = 50,000
    email = 12,000
    webinar = 3,000
    search = 5,000
    email and search = 1,500
    webinar and search = 2,200
    ? webinar and no email
    """
  stdout = """
    reached: at least 31.0%, at most 32.6%
    webinar and no email: at least 1.4%, at most 6.0%
    everyone: at least 100.0%, at most 100.0%
    only webinar: at least 0.0%, at most 1.6%

    """
  with_tool(() => {
    expect run_command("--percent --brief --ask everyone --ask 'only webinar'", input: input)
      == CommandResult { stdout }
  })
}

test "--percent gives widths and promises in points" with scenarios {
  input = """
    channels: email, webinar, search
    everyone = 1,000
    email = 240
    webinar = 30
    search = 115
    email and search = 15
    ? only search
    ? email
    """
  stdout = """
    reached: at least 34.0%, at most 37.0%
      now 3.0 points wide
      no study is sure to narrow it
    only search: at least 7.0%, at most 10.0%
      now 3.0 points wide
      after webinar and search: at most 1.5 points wide
    email: at least 24.0%, at most 24.0%
      now 0.0 points wide

    """
  with_tool(() => {
    expect run_command("--percent --next --brief", input: input) == CommandResult { stdout }
  })
}

// To the nearest tenth, `only search` would be just 5.0%, and no range would have any width.
test "--percent rounds bounds outward, and widths and promises up" with scenarios {
  input = """
    channels: email, webinar, search
    everyone = 100,000
    email = 12,000
    webinar = 30
    search = 5,020
    email and search = 15
    ? only search
    """
  stdout = """
    reached: at least 17.0%, at most 17.1%
      now 0.1 points wide
      no study is sure to narrow it
    only search: at least 4.9%, at most 5.1%
      now 0.1 points wide
      after webinar and search: at most 0.1 points wide

    """
  with_tool(() => {
    expect run_command("--percent --next --brief", input: input) == CommandResult { stdout }
  })
}

test "one person in three is rounded outward on both sides, and yet has no width" with scenarios {
  third = "at least 33.3%, at most 33.4%"
  in_channel = "channels: tv\neveryone = 3\ntv = 1"
  in_overlap = "channels: a, b\neveryone = 3\na = 1\na and b = 1\n? a and b\n"
  with_tool(() => {
    expect run_command("--percent --next --brief", input: in_channel)
      == CommandResult { stdout: "reached: {third}\n  now 0.0 points wide\n" }
    expect run_command("--percent --brief", input: in_overlap)
      == CommandResult { stdout: "reached: at least 33.3%, at most 100.0%\na and b: {third}\n" }
  })
}

test "an unconfirmed percentage says so" with scenarios {
  input = """
    channels: a, b, c
    everyone = 8
    exactly 2 channels = 0
    a or b = 1
    b or c = 1
    a or c = 1
    ? a and b
    """
  stdout = """
    reached: at least 12.5%, at most 12.5%
    a and b: at least 0.0% (unconfirmed), at most 12.5%

    """
  with_tool(() => {
    expect run_command("--percent --brief", input: input) == CommandResult { stdout }
  })
}

test "--percent leaves the evidence in people" with scenarios {
  input = """
    channels: tv, radio
    tv = 1,400,000
    radio = 900,000
    tv or (not tv) = 2,000,000
    """
  stdout = """
    reached: at least 70.0%, at most 100.0%

    == reached ==
    At least 1,400,000, by this sum:
      +1 x  1,400,000  line 2: tv = 1,400,000
      = 1,400,000
    Attainable, as in this audience:
      600,000  not reached
      500,000  only tv
      900,000  only tv and radio

    At most 2,000,000, by this sum:
      +1 x  2,000,000  line 4: tv or (not tv) = 2,000,000
      = 2,000,000
    Attainable, as in this audience:
      1,100,000  only tv
        600,000  only radio
        300,000  only tv and radio

    """
  with_tool(() => {
    expect run_command("--percent", input: input) == CommandResult { stdout }
  })
}

test "--percent is refused without a market" with scenarios {
  capped = "channels: tv, radio\neveryone <= 2,000,000\ntv = 1,400,000\nradio = 900,000\n"
  stderr = "reach: --percent needs a count of `everyone` above 0, as in \"everyone = 50,000\"\n"
  with_tool(() => {
    input = each(capped, "channels: tv\neveryone = 0\n", email_and_webinar, uneven_fours)
    expect run_command(each("--percent", "--percent --brief"), input: input)
      == CommandResult { exit_code: 2, stderr }
  })
}

test "--percent changes no contradiction, whether the market is missing or is part of it"
    with scenarios {
  with_tool(() => {
    input = each(
      "channels: tv, radio\ntv = 100\ntv and radio = 101",
      email_and_webinar + "everyone = 0",
      email_and_webinar + "everyone = 2,000\nemail or no email = 3,000",
      email_and_webinar + "everyone = 2,000\nemail and webinar = 301",
    )
    plain = run_command("", input: input)
    expect plain.exit_code == 1 and run_command("--percent", input: input) == plain
  })
}

test "the help's example of --percent is what it prints" with scenarios {
  line = "reached: at least 69.0%, at most 75.0%"
  input = email_and_webinar + "email and webinar <= 120\neveryone = 2,000"
  with_tool(() => {
    expect run_command("--help").stdout.contains("--percent prints \"{line}\"")
    expect run_command("--percent --brief", input: input).stdout == "{line}\n"
  })
}
