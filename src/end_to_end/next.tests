// Studies, and what --next says about them.
import server/scenarios { CommandResult, run_command }
import ../main { with_tool }
import ./inputs { triangle }

test "a study changes no report, even beside a channel named study" with scenarios {
  counts = "channels: study, email\nstudy = 40\nemail = 1,200\nstudy and email <= 10\n"
  input = counts + "study both: study and email\n? study and no email\n"
  stdout = "reached: at least 1,230, at most 1,240\nstudy and no email: at least 30, at most 40\n"
  with_tool(() => {
    expect run_command("--brief", input: input) == CommandResult { stdout }
    expect run_command("", input: input) == run_command("", input: counts + "? study and no email")
  })
}

test "--next tries each channel and each pair, if there are no studies" with scenarios {
  input = """
    channels: email, webinar, search
    email = 12,000
    webinar = 3,000
    search = 5,000
    email and search = 1,500
    ? webinar and no email
    ? email
    ? only search
    """
  stdout = """
    reached: at least 15,500, at most 18,500
      now 3,000 wide
      no study is sure to narrow it
    webinar and no email: at least 0, at most 3,000
      now 3,000 wide
      after email and webinar: at most 0 wide
    email: at least 12,000, at most 12,000
      now 0 wide
    only search: at least 500, at most 3,500
      now 3,000 wide
      after webinar and search: at most 1,500 wide

    """
  with_tool(() => {
    expect run_command("--next --brief", input: input) == CommandResult { stdout }
  })
}

test "--next tries just the studies that are given" with scenarios {
  input = """
    channels: email, webinar, search, social
    email = 12,000
    webinar = 3,000
    search = 5,000
    social = 8,000
    email and search = 1,500
    study survey: reached
    study crm: email and webinar
    study panel: search and social, email and social  # one study, two results
    study recount: email
    study bought-list: webinar and no email
    """
  stdout = """
    reached: at least 15,500, at most 26,500
      now 11,000 wide
      after survey: at most 0 wide
      after panel: at most 4,500 wide
    only webinar: at least 0, at most 3,000
      now 3,000 wide
      no study is sure to narrow it

    """
  with_tool(() => {
    scenarios.write_file("plan.txt", input)
    expect run_command("plan.txt --brief --next --ask 'only webinar'") == CommandResult { stdout }
  })
}

test "with no upper bound, any promise is an improvement" with scenarios {
  input = """
    channels: email, webinar, radio
    email = 1,200
    webinar = 300
    email and webinar = 100
    ? no email
    ? radio and no email
    """
  stdout = """
    reached: at least 1,400, with no upper bound
      now unlimited
      after radio: at most 1,400 wide
    no email: at least 200, with no upper bound
      now unlimited
      no study is sure to narrow it
    radio and no email: at least 0, with no upper bound
      now unlimited
      after radio: at most 1,200 wide

    """
  with_tool(() => {
    expect run_command("--next --brief", input: input) == CommandResult { stdout }
  })
}

test "five studies are listed at most, smallest promise first, and ties keep their order"
    with scenarios {
  input = """
    channels: email, search, social
    email = 900
    search = 701
    social = 800
    study once: exactly 1 channel
    study again: at least 2 channels
    study pair: email and search
    study survey: reached
    study all-three: exactly 3 channels
    study any: email or search or social
    study two: exactly 2 channels
    """
  stdout = """
    reached: at least 900, at most 2,401
      now 1,501 wide
      after survey: at most 0 wide
      after any: at most 0 wide
      after once: at most 350 wide
      after again: at most 701 wide
      after pair: at most 800 wide

    """
  with_tool(() => {
    expect run_command("--next --brief", input: input) == CommandResult { stdout }
  })
}

test "just one pair is sure to narrow the reach of eight channels" with scenarios {
  input = """
    channels: email, webinar, search, social, video, display, podcast, events
    everyone = 2,000,000
    email = 184,300
    webinar = 6,420
    search = 311,900
    social = 742,000
    video = 528,500
    display = 960,400
    podcast = 88,000
    events = 3,150
    email and webinar = 4,980
    email and events = 2,240
    webinar and events = 610
    search and video = 121,700
    search and display = 187,300
    video and display = 301,800
    ? at least 3 channels
    """
  stdout = """
    reached: at least 1,190,000, at most 2,000,000
      now 810,000 wide
      after social and display: at most 625,950 wide
    at least 3 channels: at least 0, at most 817,335
      now 817,335 wide
      after social and video: at most 688,650 wide
      after search and social: at most 698,190 wide
      after social and display: at most 796,785 wide

    """
  with_tool(() => {
    expect run_command("--next --brief", input: input) == CommandResult { stdout }
  })
}

// Before rounding, the range runs to 9/2, and so does the promise of a study that tells nothing.
test "a promise has to beat the width as it's printed" with scenarios {
  stdout = "reached: at least 0, at most 4\n  now 4 wide\n  no study is sure to narrow it\n"
  with_tool(() => {
    expect run_command("--next --brief", input: triangle("<=", 3) + "\nstudy x: a and b")
      == CommandResult { stdout }
  })
}

test "a question's evidence ends with the proof of each promise" with scenarios {
  proof_text = """

    After email and webinar, at most 0 wide, by these sums:
      Upper:
        +1 x  1,200  line 2: email = 1,200
        +1 x    300  line 3: webinar = 300
        -1 x      ?  unknown: email and webinar
        = 1,500 and the unknowns
      Lower:
        +1 x  1,200  line 2: email = 1,200
        +1 x    300  line 3: webinar = 300
        -1 x      ?  unknown: email and webinar
        = 1,500 and the unknowns
      Upper less lower = 0

    """
  advice = "  now 300 wide\n  after email and webinar: at most 0 wide\n"
  with_tool(() => {
    plain = run_command("in").stdout
    expect run_command("in --next")
      == CommandResult { stdout: plain.replace("\n\n== ", "\n{advice}\n== ") + proof_text }
  })
}

test "a limit that proves a bound is left out of a promise that doesn't need it" with scenarios {
  input = """
    channels: email, webinar
    email = 900
    webinar = 250
    email and webinar <= 100
    study crm: email and webinar
    """
  stdout = """
    reached: at least 1,050, at most 1,150
      now 100 wide
      after crm: at most 0 wide

    == reached ==
    At least 1,050, by this sum:
      +1 x  900  line 2: email = 900
      +1 x  250  line 3: webinar = 250
      -1 x  100  line 4: email and webinar <= 100
      = 1,050
    Attainable, as in this audience:
      800  only email
      150  only webinar
      100  only email and webinar

    At most 1,150, by this sum:
      +1 x  900  line 2: email = 900
      +1 x  250  line 3: webinar = 250
      = 1,150
    Attainable, as in this audience:
      900  only email
      250  only webinar

    After crm, at most 0 wide, by these sums:
      Upper:
        +1 x  900  line 2: email = 900
        +1 x  250  line 3: webinar = 250
        -1 x    ?  unknown: email and webinar
        = 1,150 and the unknowns
      Lower:
        +1 x  900  line 2: email = 900
        +1 x  250  line 3: webinar = 250
        -1 x    ?  unknown: email and webinar
        = 1,150 and the unknowns
      Upper less lower = 0

    """
  with_tool(() => {
    expect run_command("--next", input: input) == CommandResult { stdout }
  })
}
