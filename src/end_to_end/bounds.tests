// Bounds, their sums, and the audiences under them.
import server/scenarios { CommandResult, run_command }
import ../main { with_tool }
import ./inputs { email_and_webinar, triangle }

test "each bound has its sum and its example" with scenarios {
  stdout = """
    reached: at least 1,200, at most 1,500
    no email: at least 0, with no upper bound

    == reached ==
    At least 1,200, by this sum:
      +1 x  1,200  line 2: email = 1,200
      = 1,200
    Attainable, as in this audience:
      900  only email
      300  only email and webinar

    At most 1,500, by this sum:
      +1 x  1,200  line 2: email = 1,200
      +1 x    300  line 3: webinar = 300
      = 1,500
    Attainable, as in this audience:
      1,200  only email
        300  only webinar

    == no email ==
    At least 0, whatever the counts (the empty sum).
    Attainable, as in this audience:
      900  only email
      300  only email and webinar

    No upper bound, since no count limits "not reached".

    """
  with_tool(() => {
    expect run_command("in --ask 'no email'") == CommandResult { stdout }
    expect run_command(each("", "-"), input: email_and_webinar + "? no email")
      == CommandResult { stdout }
  })
}

test "a fractional bound is rounded inward" with scenarios {
  with_tool(() => {
    most = run_command("", input: triangle("<=", 3)).stdout
    expect most.starts_with("reached: at least 0, at most 4\n")
    expect most.contains("  +1/2 x  3  line 3: a or b <= 3\n")
    expect most.contains("  = 9/2, which rounds down to 4\nAttainable")
    expect most.contains("  nobody at all\n")

    fewest = run_command("", input: triangle(">=", 3)).stdout
    expect fewest.starts_with("reached: at least 5, with no upper bound\n")
    expect fewest.contains("  = 9/2, which rounds up to 5\nAttainable")
  })
}

test "a rounded bound is attainable if whole people meet it" with scenarios {
  input = """
    channels: tv, radio, print
    at least 2 channels = 0
    tv or radio <= 301
    radio or print <= 301
    tv or print <= 301
    """
  stdout = """
    reached: at least 0, at most 451

    == reached ==
    At least 0, whatever the counts (the empty sum).
    Attainable, as in this audience:
      nobody at all

    At most 451, by this sum:
      +1/2 x  301  line 3: tv or radio <= 301
      +1/2 x  301  line 4: radio or print <= 301
      +1/2 x  301  line 5: tv or print <= 301
      = 903/2, which rounds down to 451
    Attainable, as in this audience:
      151  only tv
      150  only radio
      150  only print

    """
  with_tool(() => {
    expect run_command("", input: input) == CommandResult { stdout }
  })
}

test "a bound that takes half people isn't called attainable" with scenarios {
  input = "channels: a, b, c\nexactly 2 channels = 0\na or b = 1\nb or c = 1\na or c = 1"
  with_tool(() => {
    stdout = run_command("--ask 'a and b'", input: input).stdout
    expect stdout.contains("\na and b: at least 0 (unconfirmed), at most 1\n")
    expect stdout.contains(
      "Unconfirmed. The nearest audience that was found has 1:\n  1  only a and b and c\n"
    )
  })
}

test "one report can have rounded, unconfirmed and missing bounds" with scenarios {
  input = """
    channels: a, b, c
    exactly 2 channels = 0
    a or b = 1
    b or c = 1
    a or c = 1
    ? a and b and c
    ? not reached
    """
  stdout = """
    reached: at least 1, at most 1
    a and b and c: at least 0 (unconfirmed), at most 1
    not reached: at least 0, with no upper bound

    == reached ==
    At least 1, by this sum:
      +1 x  1  line 3: a or b = 1
      = 1
    Attainable, as in this audience:
      1  only a and b and c

    At most 1, by this sum:
      -1/2 x  0  line 2: exactly 2 channels = 0
      +1/2 x  1  line 3: a or b = 1
      +1/2 x  1  line 4: b or c = 1
      +1/2 x  1  line 5: a or c = 1
      = 3/2, which rounds down to 1
    Attainable, as in this audience:
      1  only a and b and c

    == a and b and c ==
    At least 0, whatever the counts (the empty sum).
    Unconfirmed. The nearest audience that was found has 1:
      1  only a and b and c

    At most 1, by this sum:
      -1 x  0  line 2: exactly 2 channels = 0
      +1 x  1  line 3: a or b = 1
      = 1
    Attainable, as in this audience:
      1  only a and b and c

    == not reached ==
    At least 0, whatever the counts (the empty sum).
    Attainable, as in this audience:
      1  only a and b and c

    No upper bound, since no count limits "not reached".

    """
  with_tool(() => {
    expect run_command("", input: input) == CommandResult { stdout }
  })
}

const five_channels = """
  channels: email, webinar, search, social, video
  email = 12115
  webinar = 1026820
  search = 1284797
  social = 531216
  video = 372938
  everyone = 1731003
  exactly 1 channels = 536368
  exactly 3 channels = 431487
  email or search or social = 1410876

  """

test "a bound that another bound's audience meets is attainable, in either order" with scenarios {
  reached = "reached: at least 1,487,032, at most 1,666,383 (unconfirmed)\n"
  four = "exactly 4 channels: at least 0, at most 179,351 (unconfirmed)\n"
  pair = "email and social: at least 0 (unconfirmed), at most 12,115\n"
  in_percent = """
    reached: at least 85.9%, at most 96.3% (unconfirmed)
    exactly 4 channels: at least 0.0%, at most 10.4% (unconfirmed)
    email and social: at least 0.0% (unconfirmed), at most 0.7%

    """
  input = five_channels + "? exactly 4 channels\n? email and social\n"
  swapped = five_channels + "? email and social\n? exactly 4 channels\n"
  with_tool(() => {
    expect run_command("--brief", input: input) == CommandResult { stdout: reached + four + pair }
    expect run_command("--brief", input: swapped) == CommandResult { stdout: reached + pair + four }
    expect run_command("--percent --brief", input: input) == CommandResult { stdout: in_percent }
    expect run_command("", input: input).stdout.contains("that was found has 179,350:")
    expect run_command("", input: swapped).stdout.contains("that was found has 179,350:")
  })
}

// Whole people leave the group only every seventh size, from 85 up.
test "an unconfirmed bound has an audience near it, and not one at the far end" with scenarios {
  input = """
    channels: email, webinar, search, social, video
    email = 1605
    webinar = 1210
    search = 1796
    social = 1778
    video = 2445
    email and webinar = 528
    email and search = 554
    email and social = 485
    email and video = 640
    webinar and search = 320
    webinar and social = 413
    webinar and video = 476
    search and social = 457
    search and video = 672
    social and video = 763
    only email = 222
    only webinar = 206
    only search = 506
    only social = 432
    only video = 787
    exactly 3 channels = 917
    ? at least 4 channels
    """
  stdout = """
    reached: at least 4,887, at most 4,916 (unconfirmed)
    at least 4 channels: at least 79 (unconfirmed), at most 148

    """
  with_tool(() => {
    expect run_command("--brief", input: input) == CommandResult { stdout }
    full = run_command("", input: input).stdout
    expect [85, 92].any(size => full.contains("The nearest audience that was found has {size}:"))
  })
}
