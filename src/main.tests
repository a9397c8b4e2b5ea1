// These tests run the real main on a simulated machine.
import extra/tui
import server/scenarios {
  CommandResult, HostProcess, becomes_true, check_all_or_nothing, check_concurrent, run_command,
  start_command,
}

const sample_profile = `
  {"picks": {
    "b": ["#0000ff", "#ffff00", null],
    "a": ["#ff0000", "#ff0000", "#f01010"],
    "c": ["#00ff00"],
    "0": [null, null, null]
  }}
  `

fn with_letters(scene: fn()) {
  scenarios.run(
    main,
    autostart: false,
    settings: ["HOME=/home/ann", "COLORTERM=truecolor"],
    files: [("ann.json", sample_profile), ("damaged.json", `{"picks": {"a": ["reddish"]}}`)],
    scene,
  )
}

test "show lists each letter's verdict" with scenarios {
  expected = """
    0  no color
    a  kept #ff0000
    b  inconsistent #0000ff #ffff00 none
    c  unfinished
    Kept 1 of 4.

    """
  with_letters(() => {
    expect run_command("--profile ann.json show") == CommandResult { stdout: expected }
    expect run_command("show") == CommandResult { stdout: "Kept 0 of 0.\n" }
  })
}

test "a damaged profile is reported" with scenarios {
  with_letters(() => {
    outcome = run_command("--profile damaged.json show")
    expect outcome.exit_code == 1 and outcome.stderr.starts_with("letters: the profile is damaged")
  })
}

fn screen_of(process: HostProcess) -> tui.Pane {
  var pane = tui.Pane.new(80, 24, 0)
  _ = pane.push(process.terminal_output().bytes)
  pane
}

fn press(process: HostProcess, keys: Str, expected: Str) {
  process.type_text(keys)
  expect becomes_true(5s, () => screen_of(process).frame(0).text().contains(expected))
}

test "a sitting can be stopped, corrected and carried on" with scenarios {
  with_letters(() => {
    first = start_command("pick --letters Xxy", has_terminal: true)
    press(first, "", "Round 1 of 3, letter 1 of 2")
    press(first, "nn\r", "Round 2 of 3, letter 2 of 2")
    press(first, "\u{7f}", "Round 2 of 3, letter 1 of 2")
    first.signal(:kill)

    second = start_command("pick --letters xy", has_terminal: true)
    press(second, "", "Round 2 of 3, letter 1 of 2")
    second.type_text("nnnn")
    expect second.wait_for_exit(5s) == 0
    expect run_command("show").stdout == "x  no color\ny  no color\nKept 0 of 2.\n"
  })
}

test "two sittings at once keep each other's picks" with scenarios {
  with_letters(() => {
    sittings =
      ["x", "y"].map(letter => start_command("pick --letters {letter}", has_terminal: true))
    for process in sittings { press(process, "", "Round 1") }
    for process in sittings { process.type_text("nnn") }
    for process in sittings { expect process.wait_for_exit(5s) == 0 }
    expect run_command("show").stdout == "x  no color\ny  no color\nKept 0 of 2.\n"
  })
}

test "forget discards only the letters that it's given" with scenarios {
  with_letters(() => {
    expect run_command("--profile ann.json forget B0") == CommandResult {}
    expect run_command("--profile ann.json show").stdout
      == "0  unfinished\na  kept #ff0000\nb  unfinished\nc  unfinished\nKept 1 of 4.\n"
    expect run_command("--profile damaged.json forget a").exit_code == 1
    expect run_command("forget a,b").exit_code == 2
    expect run_command("pick --rounds 2").exit_code == 2
  })
}

test "two changes at once act as if one came after the other" with scenarios {
  with_letters(() => check_concurrent("--profile ann.json forget a", "--profile ann.json forget b"))
}

test "whatever fails, the profile is the old one or the new one" with scenarios {
  with_letters(() => check_all_or_nothing("--profile ann.json forget b0", reads: [
    "--profile ann.json show",
  ]))
}
