// These tests run the real main on a simulated machine. They cover its arguments, its input and its
// exit codes. Those of what a report says are in end_to_end/, which has a file for each topic.
import server/scenarios { CommandResult, run_command, start_command }
import ./end_to_end/inputs { email_and_webinar }

// The machine has one file, named `in`.
pub fn with_tool(scene: fn()) {
  scenarios.run(main, autostart: false, files: [("in", email_and_webinar)], scene)
}

test "each --ask is answered once, after the file's questions" with scenarios {
  summary = """
    reached: at least 1,200, at most 1,500
    webinar: at least 300, at most 300
    only email: at least 900, at most 1,200
    email: at least 1,200, at most 1,200

    == reached ==
    """
  with_tool(() => {
    result =
      run_command("--ask 'only email' -a webinar -a email", input: email_and_webinar + "? webinar")
    expect result.stdout.starts_with(summary)
  })
}

test "--brief stops before the evidence" with scenarios {
  stdout = "reached: at least 1,200, at most 1,500\nno email: at least 0, with no upper bound\n"
  with_tool(() => {
    expect run_command("in --brief --ask 'no email'") == CommandResult { stdout }
  })
}

test "a byte-order mark, CR LF, a long count and names that differ by case are all read"
    with scenarios {
  lines = [
    "\u{feff}# Spring",
    "channels: tv, TV",
    "",
    "tv = 100,000,000,000,000,000,000,001 # a long count",
    "TV>=5",
    "TV <= 7",
    "? only tv",
    "? reached",
  ]
  stdout = """
    reached: at least 100,000,000,000,000,000,000,001, at most 100,000,000,000,000,000,000,008
    only tv: at least 99,999,999,999,999,999,999,994, at most 100,000,000,000,000,000,000,001
    TV: at least 5, at most 7

    """
  with_tool(() => {
    expect run_command("- --brief -a 'only  tv' --ask TV", input: lines.join("\r\n") + "\r\n")
      == CommandResult { stdout }
  })
}

test "input that can't be read is refused" with scenarios {
  refusal = """
    reach: line 4: "radio" isn't one of the channels: email, webinar

    """
  with_tool(() => {
    expect run_command("", input: email_and_webinar + "radio = 5")
      == CommandResult { exit_code: 2, stderr: refusal }
    bad_study = "study panel: email and webinar, email and radio"
    expect run_command(each("", "--next"), input: email_and_webinar + bad_study)
      == CommandResult { exit_code: 2, stderr: refusal }
    expect run_command("in --ask not")
      == CommandResult { exit_code: 2, stderr: "reach: --ask: expected a channel at the end\n" }
    expect run_command("x")
      == CommandResult { exit_code: 2, stderr: "reach: \"x\": no such file or folder\n" }

    scenarios.write_file("latin", [u8(0xe9)])
    expect run_command("latin")
      == CommandResult { exit_code: 2, stderr: "reach: the input isn't UTF-8 text\n" }
  })
}

test "only the first line that can't be read is reported" with scenarios {
  input = """
    channels: email, webinar, search
    email = 900
    ? email and webinar or search
    radio = 5
    """
  with_tool(() => {
    result = run_command("", input: input)
    expect result.exit_code == 2 and result.stdout == "" and result.stderr.lines().size == 1
    expect result.stderr.starts_with("reach: line 3: ") and result.stderr.contains("parentheses")
  })
}

test "lost output has its own exit code" with scenarios {
  with_tool(() => {
    process = start_command("in")
    process.close_output()
    expect process.wait_for_exit(1m) == 3
  })
}
