// These tests run the real main on a simulated machine.
import server/scenarios { CommandResult, run_command }

const sample_profile = `
  {"picks": {
    "b": ["#0000ff", "#ffff00", null],
    "a": ["#ff0000", "#ff0000", "#f01010"],
    "c": ["#00ff00"],
    "0": [null, null, null]
  }}
  `

fn with_letters(scene: fn()) {
  scenarios.run(
    main,
    autostart: false,
    settings: ["HOME=/home/ann", "COLORTERM=truecolor"],
    files: [("ann.json", sample_profile), ("damaged.json", `{"picks": {"a": ["reddish"]}}`)],
    scene,
  )
}

test "show lists each letter's verdict" with scenarios {
  expected = """
    0  no color
    a  kept #ff0000
    b  inconsistent #0000ff #ffff00 none
    c  unfinished
    Kept 1 of 4.

    """
  with_letters(() => {
    expect run_command("--profile ann.json show") == CommandResult { stdout: expected }
    expect run_command("show") == CommandResult { stdout: "Kept 0 of 0.\n" }
  })
}

test "a damaged profile is reported" with scenarios {
  with_letters(() => {
    outcome = run_command("--profile damaged.json show")
    expect outcome.exit_code == 1 and outcome.stderr.starts_with("letters: the profile is damaged")
  })
}
