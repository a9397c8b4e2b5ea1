// These tests run the real main on a simulated machine.
import exec { Script }
import json
import tasks
import extra/tui
import server/scenarios {
  CommandResult, HostProcess, becomes_true, check_all_or_nothing, check_concurrent, read_file,
  run_command, start_command, write_file,
}

import ./profile { Profile }
import ./reference { ansi, meets_wcag }
import ./style { Style }
import ./tokens { Scanner }

const sample_profile = `
  {"picks": {
    "b": ["#0000ff", "#ffff00", null],
    "a": ["#ff0000", "#ff0000", "#f01010"],
    "c": ["#00ff00"],
    "0": [null, null, null]
  }}
  `

// The letters of this volunteer's white terminal. Their k isn't kept.
const bea_profile = `
  {"picks": {
    "y": ["#f0e040", "#f0e040", "#f0e040"],
    "a": ["#e02020", "#e02020", "#e02020"],
    "b": ["#2040d0", "#2040d0", "#2040d0"],
    "i": ["#ffffff", "#ffffff", "#ffffff"],
    "k": ["#ff0000", "#00ff00", "#0000ff"],
    "r": ["#c01818", "#c01818", "#c01818"],
    "x": ["#000000", "#000000", "#000000"]
  }}
  `

// This volunteer reads French and German, and has only picked one accented letter.
const cleo_profile = `
  {"picks": {
    "a": ["#e02020", "#e02020", "#e02020"],
    "c": ["#2040d0", "#2040d0", "#2040d0"],
    "e": ["#207030", "#207030", "#207030"],
    "i": ["#ffffff", "#ffffff", "#ffffff"],
    "o": ["#000000", "#000000", "#000000"],
    "ö": ["#703090", "#703090", "#703090"],
    "s": ["#8b5a2b", "#8b5a2b", "#8b5a2b"]
  }}
  `

// This volunteer has only kept the plain e, and hasn't finished picking ê.
const dan_profile = `
  {"picks": {
    "e": ["#207030", "#207030", "#207030"],
    "é": ["#ff0000", "#00ff00", "#0000ff"],
    "è": [null, null, null],
    "ê": ["#ff0000"]
  }}
  `

with scenarios

fn with_letters(scene: fn()) {
  scenarios.run(
    main,
    autostart: false,
    settings: ["HOME=/home/ann", "COLORTERM=truecolor"],
    files: [
      ("ann.json", sample_profile),
      ("bea.json", bea_profile),
      ("cleo.json", cleo_profile),
      ("dan.json", dan_profile),
      ("damaged.json", `{"picks": {"a": ["reddish"]}}`),
    ],
    scene,
  )
}

// A fake child can't start others, so it has to lead its own session. test/relay.py has real ones.
fn install_app(script: Script) {
  Exec.adopt_orphans.answer_next(:failed(:unsupported))
  Exec.register("app", script)
}

test "show lists each letter's verdict" with scenarios {
  expected = """
    0  no color
    a  kept #ff0000
    b  inconsistent #0000ff #ffff00 none
    c  unfinished
    Kept 1 of 4.

    """
  with_letters(() => {
    expect run_command("--profile ann.json show") == CommandResult { stdout: expected }
    expect run_command("show") == CommandResult { stdout: "Kept 0 of 0.\n" }
  })
}

test "a damaged profile is reported" with scenarios {
  with_letters(() => {
    outcome = run_command("--profile damaged.json show")
    expect outcome.exit_code == 1 and outcome.stderr.starts_with("letters: the profile is damaged")
  })
}

fn screen_of(process: HostProcess) -> tui.Pane {
  var pane = tui.Pane.new(80, 24, 0)
  _ = pane.push(process.terminal_output().bytes)
  pane
}

fn press(process: HostProcess, keys: Str, expected: Str) {
  process.type_text(keys)
  expect becomes_true(5s, () => screen_of(process).frame(0).text().contains(expected))
}

test "a sitting can be stopped, corrected and carried on" with scenarios {
  with_letters(() => {
    first = start_command("pick --letters Xxy", has_terminal: true)
    press(first, "", "Round 1 of 3, letter 1 of 2")
    press(first, "nn\r", "Round 2 of 3, letter 2 of 2")
    press(first, "\u{7f}", "Round 2 of 3, letter 1 of 2")
    first.signal(:kill)

    second = start_command("pick --letters xy", has_terminal: true)
    press(second, "", "Round 2 of 3, letter 1 of 2")
    second.type_text("nnnn")
    expect second.wait_for_exit(5s) == 0
    expect run_command("show").stdout == "x  no color\ny  no color\nKept 0 of 2.\n"
  })
}

test "nothing is picked while the window is too small to show the chart" with scenarios {
  with_letters(() => {
    process = start_command("pick", has_terminal: true)
    press(process, "", "Round 1")
    process.resize(60, 24)
    press(process, "", "Enlarge the window")
    process.type_text("\rq")
    expect process.wait_for_exit(5s) == 0 and run_command("show").stdout == "Kept 0 of 0.\n"
  })
}

test "two sittings at once keep each other's picks" with scenarios {
  with_letters(() => {
    sittings =
      ["x", "y"].map(letter => start_command("pick --letters {letter}", has_terminal: true))
    for process in sittings { press(process, "", "Round 1") }
    for process in sittings { process.type_text("nnn") }
    for process in sittings { expect process.wait_for_exit(5s) == 0 }
    expect run_command("show").stdout == "x  no color\ny  no color\nKept 0 of 2.\n"
  })
}

test "an undo doesn't take back a pick that another sitting has made since" with scenarios {
  with_letters(() => {
    first = start_command("--profile x.json pick --letters x", has_terminal: true)
    press(first, "", "Round 1")
    press(first, "\r", "Round 2")

    second = start_command("--profile x.json pick --letters x", has_terminal: true)
    press(second, "", "Round 2")
    press(second, "n", "Round 3")

    first.type_text("\u{7f}q")
    expect first.wait_for_exit(5s) == 0
    expect json.decode<Profile>(read_file("x.json") else "").picks_for("x") == [none]
  })
}

test "forget discards only the letters that it's given" with scenarios {
  with_letters(() => {
    expect run_command("--profile ann.json forget B0") == CommandResult {}
    expect run_command("--profile ann.json show").stdout
      == "a  kept #ff0000\nc  unfinished\nKept 1 of 2.\n"
    expect run_command("--profile damaged.json forget a").exit_code == 1
    expect run_command("forget a,b").exit_code == 2
    expect run_command("pick --rounds 2").exit_code == 2
  })
}

const kept_a = `"a": ["#e02020", "#e02020", "#e02020"]`
const kept_b = `"b": ["#2040d0", "#2040d0", "#2040d0"]`

fn profile_of(entries: [Text]) -> Text { `{"picks": {` + entries.join(", ") + "}}" }

test "forget leaves no letter behind" with scenarios {
  with_letters(() => {
    write_file("two.json", profile_of([kept_a, kept_b]))
    expect run_command("--profile two.json forget z") == CommandResult {}
    expect read_file("two.json") == profile_of([kept_a, kept_b])
    expect run_command("--profile two.json show").stdout.ends_with("\nKept 2 of 2.\n")
    expect run_command("--profile two.json forget b") == CommandResult {}
    expect run_command("--profile two.json show").stdout == "a  kept #e02020\nKept 1 of 1.\n"
  })
}

test "show leaves out the letters without picks that an earlier version saved" with scenarios {
  with_letters(() => {
    write_file("old.json", profile_of([kept_a, `"b": []`, `"z": []`]))
    expect run_command("--profile old.json show").stdout == "a  kept #e02020\nKept 1 of 1.\n"
  })
}

test "forget makes no profile" with scenarios {
  with_letters(() => {
    path = each("typo.json", "typo/profile.json")
    expect run_command("--profile {path} forget a") == CommandResult {} and read_file(path) is none
  })
}

type PickCount = Int where 0 <= it <= 4

test "show has just the letters with picks, and forget only saves if it has some to discard" (
  counts: [PickCount?; 3],
  is_named: [Bool; 3],
) with scenarios {
  // A letter with no count isn't in the file. One with 0 was forgotten, or had its pick undone.
  var entries = List<Text>(), named = "z", picked = List<Text>(), left = List<Text>()
  for at, letter in ["a", "b", "c"] {
    if is_named[at] { named.add(letter) }
    count = counts[at] else continue
    entries.push("\"{letter}\": [{List.filled(count, `"red"`).join(", ")}]")
    if count > 0 { picked.push(letter) }
    if count > 0 and not is_named[at] { left.push(letter) }
  }

  with_letters(() => {
    write_file("drawn.json", profile_of(entries))
    expect run_command("--profile drawn.json forget {named}") == CommandResult {}
    expect (read_file("drawn.json") == profile_of(entries)) == (left == picked)

    shown = run_command("--profile drawn.json show").stdout
    expect shown.lines().map(line => "{line.cut(' ').0}") == left + ["Kept"]
    expect shown.ends_with(" of {left.size}.\n")
  })
}

test "two changes at once act as if one came after the other" with scenarios {
  with_letters(() => check_concurrent("--profile ann.json forget a", "--profile ann.json forget b"))
}

test "whatever fails, the profile is the old one or the new one" with scenarios {
  with_letters(() => check_all_or_nothing("--profile ann.json forget b0", reads: [
    "--profile ann.json show",
  ]))
}

fn answer(process: HostProcess, replies: Str) {
  expect becomes_true(1s, () => process.terminal_output().ends_with(ansi("␛[6n")))
  process.type_text(ansi(replies))
}

// Answers the questions about the margins, as a terminal would with its cursor at the top left.
fn answer_margins(process: HostProcess, status: Str = "") {
  for (ending, row) in [("B␛[6n␛[?6l", 24), ("A␛[6n", 1)] {
    expect becomes_true(1s, () => process.terminal_output().ends_with(ansi("{ending}␛[1;1H")))
    process.type_text(ansi("{status}␛[{row};1R"))
  }
}

// Starts the overlay around "app", and answers its questions as a black terminal would.
fn start_relay(typed_ahead: Str = "") -> HostProcess {
  process = start_command("--profile ann.json run app --fast", has_terminal: true)
  answer(process, "{typed_ahead}␛]11;rgb:00/00/00␛\\␛[1;1R")
  answer_margins(process)
  process
}

fn first_color(process: HostProcess) -> tui.Color { screen_of(process).row(0)[0].style.color }

test "a program is painted, switched, typed to, and gives its exit code" with scenarios {
  with_letters(() => {
    install_app(Script { steps: [:stdout("abc"), :read_until("!")], code: 3 })
    process = start_relay("x")
    press(process, "", "abc")
    expect screen_of(process).row(0).map(run => run.style.color).first_items(2)
      == [:rgb(255, 0, 0), :usual]

    process.type_text("y\u{1d}")
    answer(process, "␛[1;4R")
    expect becomes_true(5s, () => first_color(process) is :usual)
    process.type_text("!")
    expect process.wait_for_exit(5s) == 3
    expect Exec.calls == [["app", "--fast"]] and Exec.stdin_of(0) == "xy!"
  })
}

test "a program looks the same, whatever style was left on before it" (left_on: Style)
    with scenarios {
  with_letters(() => {
    install_app(Script { steps: [:stdout(ansi("ab␛[31mab"))] })
    process = start_relay()
    expect process.wait_for_exit(5s) == 0

    var pane = tui.Pane.new(80, 24, 0)
    _ = pane.push(style.transition(Style {}, left_on) + process.terminal_output())
    expect pane.row(0) == screen_of(process).row(0)
  })
}

test "the program gets the reply to its own question, though ours is waiting too" with scenarios {
  with_letters(() => {
    install_app(Script { steps: [:stdout(ansi("a␛[6n")), :read_until("!")] })
    process = start_relay()
    press(process, "", "a")

    process.type_text("x\u{1d}")
    expect becomes_true(1s, () => process.terminal_output().ends_with(ansi("␛\\␛[5n␛[6n")))
    process.type_text(ansi("␛[9;9Ry␛[1;2Rz"))
    expect becomes_true(1s, () => first_color(process) is :usual)
    process.type_text("!")
    expect process.wait_for_exit(5s) == 0 and Exec.stdin_of(0) == ansi("x␛[9;9Ryz!")
  })
}

// Replies as a terminal would to a status or cursor question that the output ends with.
fn replies_to(output: Str, place: Str) -> Text {
  ansi("{if output.ends_with(ansi("␛[5n␛[6n")) { "␛[0n" } else { "" }}␛[{place}R")
}

// Presses the switch in a program that has printed "abc", and returns the terminal's replies.
fn switch_and_hold_replies(process: HostProcess) -> Text {
  expect becomes_true(1s, () => process.terminal_output().ends_with(ansi("␛[6n")))
  process.type_text(ansi("␛]11;rgb:00/00/00␛\\") + replies_to(process.terminal_output(), "1;1"))
  answer_margins(process, "␛[0n")
  press(process, "", "abc")
  process.type_text("\u{1d}")
  expect becomes_true(1s, () => process.terminal_output().ends_with(ansi("␛[6n")))
  replies_to(process.terminal_output(), "1;4")
}

test "Shift-F3 isn't taken for the cursor's report" with scenarios {
  with_letters(() => {
    install_app(Script { steps: [:stdout("abc"), :read_until("!")] })
    process = start_command("--profile ann.json run app", has_terminal: true)
    replies = switch_and_hold_replies(process)
    process.type_text(ansi("␛[1;2R{replies}!"))
    expect process.wait_for_exit(5s) == 0 and Exec.stdin_of(0) == ansi("␛[1;2R!")
    expect first_color(process) is :usual
  })
}

test "the program gets its keys and its own replies, however like ours and however late"
    with scenarios {
  keys = ansi(each("", "␛[1;2R", "␛[1;5R␛[1;5R", "␛[1;4R"))
  (question, reply) = each(("", ""), ("␛[6n", "␛[2;9R"), ("␛[5n␛[6n", "␛[0n␛[1;3R"))
  with_letters(() => {
    // The program asks after we do, so its reply comes second.
    steps: List<exec.ScriptStep> = [:stdout("abc"), :read_until("?"), :stdout(ansi(question))]
    install_app(Script { steps: steps + [exec.ScriptStep.read_until("!")] })
    process = start_command("--profile ann.json run app", has_terminal: true)
    replies = switch_and_hold_replies(process)
    process.type_text("?{keys}")
    _ = tasks.sleep(5s)
    process.type_text(ansi("{replies}{reply}{keys}!"))

    // The switch is still owed, so we ask again after the program's output.
    _ = tasks.sleep(100ms)
    if not question.is_empty() { answer(process, "␛[0n␛[1;4R") }
    expect process.wait_for_exit(5s) == 0 and Exec.stdin_of(0) == ansi("?{keys}{reply}{keys}!")
  })
}

test "a reply of ours that comes too late still isn't given to the program" with scenarios {
  with_letters(() => {
    install_app(Script { steps: [:stdout("abc"), :read_until("!")] })
    process = start_command("--profile ann.json run --background black app", has_terminal: true)
    press(process, "x", "abc")
    process.type_text(ansi("␛]11;rgb:00/00/00␛\\y␛[1;1R!"))
    expect process.wait_for_exit(5s) == 0 and Exec.stdin_of(0) == "xy!"
  })
}

// Answers every question until the process exits, but stops for a while after `prompt` replies.
// Returns the replies that would then reach the shell.
fn replies_left_by(process: HostProcess, prompt: Int, delay: Duration) -> Text {
  var pane = tui.Pane.new(80, 24, 0), seen = 0, replies = Scanner(), sent = 0
  loop {
    has_exited = process.exit_code() is not none
    output = process.terminal_output()
    replies.push(pane.push(output.bytes[seen..]))
    seen = output.size
    if has_exited { return replies.unread().utf8_lossy() }

    if replies.next() is not none {
      if sent == prompt and process.wait_for_exit(delay) is not none {
        return concat([replies.last_bytes(), replies.unread()]).utf8_lossy()
      }

      process.type_bytes(replies.last_bytes())
      sent += 1
    }

    if tasks.sleep(10ms) is not :woke { panic("nothing cancels a test") }
  }
}

test "a terminal that has answered once leaves no replies for the shell, wherever it stops"
    with scenarios {
  (prompt, delay) = (each(1..10), each(1s, 4s, 29s))
  (command, steps, code): (Str, List<exec.ScriptStep>, Int) = each(
    ("run --background black app", [], 3),
    ("run --background black app", [:stdout("a\tb\tc")], 3),
    ("run --background black app", [:stdout("a\t"), :sleep(3s), :stdout("🇫🇷b")], 3),
    ("run --background black missing", [], 127),
    ("run app", [], 1),
    ("preview --background black", [], 0),
  )

  with_letters(() => {
    Exec.only_scripts = true
    if code == 3 { install_app(Script { steps, code }) }
    process = start_command("--profile ann.json {command}", has_terminal: true)
    expect replies_left_by(process, prompt, delay) == ""
    expect process.exit_code() == code
  })
}

test "the wait for the last replies ends after 30 seconds, or at Ctrl-C or a stop" with scenarios {
  with_letters(() => {
    install_app(Script { steps: [:stdout("a\tb")], code: 3 })
    key = each("]", "c")
    process = start_command("--profile ann.json run --key {key} app", has_terminal: true)
    answer(process, "␛]11;rgb:00/00/00␛\\␛[1;1R")
    answer_margins(process)
    expect process.wait_for_exit(10s) is none

    match each("time", "key", "signal") {
      "time" => {
        process.type_text("x")
        expect process.wait_for_exit(21s) is none and process.wait_for_exit(2s) == 3
      }
      "key" => {
        process.type_text("\u{3}")
        expect process.wait_for_exit(100ms) == 3
      }
      else => {
        process.signal(:term)
        expect process.wait_for_exit(100ms) == 143
      }
    }
  })
}

test "Ctrl-C just after the program has ended needn't be pressed again" with scenarios {
  with_letters(() => {
    install_app(Script { steps: [:stdout("a\tb"), :sleep(100ms)], code: 3 })
    process = start_relay()
    _ = tasks.sleep(1s)
    process.type_text("\u{3}")
    expect process.wait_for_exit(2s) == 3
  })
}

test "a terminal that has never answered isn't waited for again at the end" with scenarios {
  with_letters(() => {
    install_app(Script { steps: [:stdout("a\tb")], code: 3 })
    process = start_command("--profile ann.json run --background black app", has_terminal: true)
    expect process.wait_for_exit(2100ms) == 3
  })
}

test "the chosen contrast, colors and key are the ones that are used" with scenarios {
  with_letters(() => {
    install_app(Script { steps: [:stdout(ansi("a␛[7ma")), :read_until("!")] })
    options = "--contrast 7 --background white --foreground black --key g"
    process = start_command("--profile ann.json run {options} app", has_terminal: true)
    answer(process, "␛[1;1R")
    answer_margins(process)
    press(process, "\u{1d}", "aa")

    [plain, reversed, ..] = screen_of(process).row(0) else panic("the two have different styles")
    expect plain.style.color is :rgb(red, 0, 0) and meets_wcag(Rgb(red, 0, 0), color.white, 7.00)
    expect reversed.style.background is :rgb(255, green, blue)
      and meets_wcag(Rgb(255, green, blue), color.black, 7.00)

    if each(true, false) { process.type_text("\u{7}") } else { process.signal(:usr1) }
    answer(process, "␛[1;3R")
    expect becomes_true(1s, () => first_color(process) is :usual)
    process.type_text("!")
    expect process.wait_for_exit(5s) == 0 and Exec.stdin_of(0) == "\u{1d}!"
  })
}

test "a lone Esc reaches the program" with scenarios {
  with_letters(() => {
    install_app(Script { steps: [:stdout("abc"), :read_until("\u{1b}")] })
    process = start_relay()
    press(process, "\u{1b}", "abc")
    expect process.wait_for_exit(1s) == 0
  })
}

test "a lone Esc reaches a program that never pauses" with scenarios {
  with_letters(() => {
    chatter =
      List.filled(400, [exec.ScriptStep.stdout("\rabc"), :sleep(5ms)]).flat_map(pair => pair)
    install_app(Script { steps: chatter })
    process = start_relay()
    process.type_text("\u{1b}")
    _ = tasks.sleep(100ms)
    expect Exec.stdin_of(0) == "\u{1b}" and process.exit_code() is none
  })
}

test "a paste reaches a busy program whole, wherever its markers are split" with scenarios {
  with_letters(() => {
    install_app(Script { steps: [:stdout("abc"), :sleep(2s), :read_until("!")] })
    process = start_relay()
    press(process, "", "abc")

    // Each part stops in the middle of a paste's marker, and each paste holds the switch key.
    parts = List.filled(40, ansi("00~\u{1d}{"x".repeat(8000)}␛[201~␛[2"))
    typed = [ansi("␛[2")] + parts + [ansi("00~␛[201~!")]
    for part in typed {
      process.type_text(part)
      _ = tasks.sleep(1ms)
    }

    expect process.wait_for_exit(10s) == 0
    expect Exec.stdin_of(0).count("\u{1d}") == 40 and Exec.stdin_of(0) == typed.join("")
  })
}

test "the switch key works after a paste, wherever that was held up" with scenarios {
  paste = ansi("␛[200~x␛[201~")
  split = each(0..=paste.size)
  with_letters(() => {
    install_app(Script { steps: [:stdout("abc"), :read_until("!")] })
    process = start_relay()
    press(process, paste[..split], "abc")
    _ = tasks.sleep(300ms)
    process.type_text("{paste[split..]}\u{1d}!")
    answer(process, "␛[1;4R")
    expect process.wait_for_exit(5s) == 0 and Exec.stdin_of(0) == "{paste}!"
  })
}

test "the background is never guessed" with scenarios {
  with_letters(() => {
    process = start_command("--profile ann.json run app", has_terminal: true)
    expect process.wait_for_exit(5s) == 1 and Exec.calls.is_empty()
  })
}

test "run refuses bad options, an empty profile and a pipe" with scenarios {
  with_letters(() => {
    for option in ["--contrast 0.5", "--contrast 22", "--key m", "--background dark"] {
      expect run_command("run {option} app").exit_code == 2
    }

    expect run_command("--palette 256 run app").stderr.contains("no letter has a color yet")
    expect run_command("--palette 256 --profile ann.json run app").stderr
      .contains("has to be a terminal")
  })
}

test "a white letter is only backed if that's asked for" with scenarios {
  (option, shown) = each(
    ("--backing", tui.Style { color: :rgb(255, 255, 255), background: :rgb(0x76, 0x76, 0x76) }),
    ("", tui.Style { color: :rgb(0x75, 0x75, 0x75) }),
  )

  with_letters(() => {
    install_app(Script { steps: [:stdout("I")] })
    process = start_command("--profile bea.json run {option} app", has_terminal: true)
    answer(process, "␛]11;rgb:ff/ff/ff␛\\␛[1;1R")
    answer_margins(process)
    expect process.wait_for_exit(5s) == 0 and screen_of(process).row(0)[0].style == shown
  })
}

test "with 16 colors, a backing is refused before anything starts" with scenarios {
  with_letters(() => {
    command = "--profile bea.json --palette 16 run --backing touch made"
    process = start_command(command, has_terminal: true)
    expect process.wait_for_exit(5s) == 1 and Exec.calls.is_empty()
    expect process.terminal_output().contains("--palette")
    expect not process.terminal_output().contains("\u{1b}")
  })
}

fn preview_of(options: Str, palette: Str = "truecolor") -> CommandResult {
  run_command("--profile bea.json --palette {palette} preview {options}")
}

test "preview goes by its options if its output isn't a terminal" with scenarios {
  unbacked = """
    a  #e02020 as #e02020
    b  #2040d0 as #2040d0
    i  #ffffff as #757575 off color
    r  #c01818 as #c01818
    x  #000000 as #000000
    y  #f0e040 as #7f7722 off color
    True to your picks: 4 of 6.

    """
  backed = unbacked
    .replace("#757575 off color", "#ffffff on #767676")
    .replace("#7f7722 off color", "#f0e040 on #616161")
    .replace("4 of 6", "6 of 6")
  with_letters(() => {
    expect preview_of("--background white") == CommandResult { stdout: unbacked }
    expect preview_of("--background white --backing") == CommandResult { stdout: backed }
    expect preview_of("--background white --backing", "256").stdout
      .contains("y  #f0e040 as #ffd700 on #5f5f5f\n")
    expect preview_of("--background black --backing --contrast 7").stdout
      .contains("r  #c01818 as #b11616 on #ffffff\n")
    expect read_file("bea.json") == bea_profile
  })
}

test "with 16 colors that aren't known, preview says that nothing is recolored" with scenarios {
  with_letters(() => {
    outcome = preview_of("--background white", "16")
    expect outcome.exit_code == 0 and outcome.stdout.count(" not recolored\n") == 6
    expect outcome.stdout.ends_with("y  #f0e040 not recolored\nTrue to your picks: 0 of 6.\n")
    expect preview_of("--background white --xterm-colors", "16").stdout
      .starts_with("a  #e02020 as #cd0000\n")
  })
}

test "preview says what it lacks, and writes nothing" with scenarios {
  (command, advice) = each(
    ("--profile bea.json --palette truecolor preview", "--background"),
    ("--profile bea.json preview", "--background"),
    ("--profile bea.json preview --background white", "--palette"),
    ("--profile bea.json --palette 16 preview --background white --backing", "--palette"),
    ("--palette truecolor preview --background white", "no letter has a color yet"),
  )

  with_letters(() => {
    outcome = run_command(command)
    expect outcome.exit_code == 1 and outcome.stdout == "" and outcome.stderr.contains(advice)
  })
}

test "preview has no switch key" with scenarios {
  with_letters(() => {
    expect preview_of("--background white --key g").exit_code == 2
  })
}

test "on a terminal, preview goes by its reports, and draws each line's first character"
    with scenarios {
  (option, line, count, shown) = each(
    ("", "as #ff4a4a off color", 3, tui.Style { color: :rgb(0xff, 0x4a, 0x4a) }),
    (
      "--backing",
      "as #c01818 on #dcdcdc",
      6,
      tui.Style { color: :rgb(0xc0, 0x18, 0x18), background: :rgb(0xdc, 0xdc, 0xdc) },
    ),
  )

  with_letters(() => {
    command = "--profile bea.json preview --background white {option}"
    process = start_command(command, has_terminal: true)
    answer(process, "␛]11;rgb:00/2b/36␛\\␛[0n␛[1;1R")
    expect process.wait_for_exit(1s) == 0

    // A style that was left on mustn't show.
    var pane = tui.Pane.new(80, 24, 0)
    _ = pane.push(ansi("␛[1;41m") + process.terminal_output().replace("\n", "\r\n"))
    expect pane.row(3)
      == [tui.Run { text: "r", style: shown }, tui.Run { text: "  #c01818 {line}\n" }]
    expect pane.frame(0).text().starts_with("a  #e02020 as #ff4949\n")
    expect pane.row(6) == [tui.Run { text: "True to your picks: {count} of 6.\n" }]
  })
}

test "preview doesn't begin in the last column, where a backing could wrap" with scenarios {
  (column, start) = each((1, "␛[6n␛[m"), (80, "␛[6n\r\n␛[m"))
  with_letters(() => {
    process = start_command("--profile bea.json preview --background white", has_terminal: true)
    answer(process, "␛[1;{column}R")
    expect process.wait_for_exit(1s) == 0 and process.terminal_output().contains(ansi(start))
  })
}

test "preview never guesses a terminal's background" with scenarios {
  with_letters(() => {
    process = start_command("--profile bea.json preview", has_terminal: true)
    if each(true, false) { answer(process, "␛[1;1R") }
    expect process.wait_for_exit(5s) == 1 and process.terminal_output().contains("--background")
    expect not process.terminal_output().contains("#")
  })
}

// Runs "app" on a white terminal, and returns each stretch of one color in its first line.
fn colors_in_run(profile_name: Str, option: Str) -> List<(Text, tui.Color)> {
  process = start_command("--profile {profile_name} run {option} app", has_terminal: true)
  answer(process, "␛]11;rgb:ff/ff/ff␛\\␛[1;1R")
  answer_margins(process)
  expect process.wait_for_exit(5s) == 0
  screen_of(process).row(0).map(run => (run.text, run.style.color))
}

const green_e = tui.Color.rgb(0x20, 0x70, 0x30)

test "an accented letter only takes its base's color if that's asked for" with scenarios {
  with_letters(() => {
    install_app(Script { steps: [:stdout("éet")] })
    if each(true, false) {
      expect colors_in_run("cleo.json", "--accents") == [("ée", green_e), ("t\n", :usual)]
    } else {
      expect colors_in_run("cleo.json", "") == [("é", :usual), ("e", green_e), ("t\n", :usual)]
    }

    expect read_file("cleo.json") == cleo_profile
  })
}

test "an inconsistent or colorless letter only counts as its base once it's forgotten"
    with scenarios {
  with_letters(() => {
    install_app(Script { steps: [:stdout("èÉéêe")] })
    if each(true, false) {
      expect colors_in_run("dan.json", "--accents")
        == [("èÉé", :usual), ("êe", green_e), ("\n", :usual)]
    } else {
      expect run_command("--profile dan.json forget é") == CommandResult {}
      expect colors_in_run("dan.json", "--accents")
        == [("è", :usual), ("Ééêe", green_e), ("\n", :usual)]
    }
  })
}

test "preview accepts --accents, and lists the same letters" with scenarios {
  with_letters(() => {
    command = "--profile cleo.json --palette truecolor preview --background white"
    outcome = run_command("{command} --accents")
    expect outcome == CommandResult { stdout: run_command(command).stdout }
    expect outcome.stdout.lines().size == 8
    expect outcome.stdout.ends_with("\nTrue to your picks: 6 of 7.\n")
    expect read_file("cleo.json") == cleo_profile
  })
}

test "the commands that don't paint have no --accents" with scenarios {
  with_letters(() => {
    expect run_command("{each("pick", "show", "forget e")} --accents").exit_code == 2
  })
}
