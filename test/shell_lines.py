#!/usr/bin/env python3
"""Runs whole command lines in tmux, where `letters` isn't alone in using the terminal."""
import itertools
import json
import os
import random
import re
import shutil
import signal
import string
import subprocess
import sys
import time

missing = [name for name in ("tmux", "less", "vim", "bash", "ssh-keygen") if not shutil.which(name)]
if missing:
    with open(os.environ["SKIP_FILE"], "w") as reason:
        reason.write(f"it needs {', '.join(missing)}")
    sys.exit(0)

RUN = ('"$PROGRAM" --profile profile.json --palette truecolor run'
       " --background black --foreground '#e5e5e5' --xterm-colors")
BEA = '"$PROGRAM" --profile bea.json --palette truecolor'
CLEO = '"$PROGRAM" --profile cleo.json --palette truecolor'
ON_WHITE = "--background white --foreground black --xterm-colors"
SHELL = "env PS1='$ ' HISTFILE= bash --norc"
window_numbers = itertools.count()


def tmux(*words):
    settings = {"PATH": f"{os.getcwd()}:{os.environ['PATH']}", "HOME": os.getcwd(),
                "LC_ALL": "C.UTF-8", "PROGRAM": os.environ["PROGRAM"]}
    command = ["tmux", "-S", "socket", "-f", "/dev/null", *words]
    return subprocess.run(command, env=settings, check=True, capture_output=True, text=True).stdout


class Window:
    """Runs a line in bash, in 60 columns and 10 rows. Each `pause` in it waits for a `resume`."""

    def __init__(self, line):
        self.name = f"window-{next(window_numbers)}"
        tmux("new-session", "-d", "-s", self.name, "-x", "60", "-y", "10", "-e", f"NAME={self.name}",
             "bash", "-c", f"{line.replace('letters run', RUN)}; sleep 300")

    def lines(self, *options):
        return tmux("capture-pane", "-p", "-t", self.name, *options).rstrip("\n").split("\n")

    def styled(self, text):
        """The line that reads `text`, with the sequences that give it its styles."""
        row = str(self.lines().index(text))
        return self.lines("-e", "-S", row, "-E", row)[0]

    def is_painted(self, text):
        return "38;2;" in self.styled(text)

    def is_plain(self):
        return self.lines("-e") == self.lines()

    def wait_until(self, is_done):
        deadline = time.monotonic() + 20
        while not is_done():
            assert time.monotonic() < deadline, self.lines()
            time.sleep(0.01)

    def expect(self, *last_lines):
        self.wait_until(lambda: tuple(self.lines()[-len(last_lines):]) == last_lines)

    def press(self, *keys):
        tmux("send-keys", "-t", self.name, *keys)

    def type(self, *keys):
        """Presses them as a person would."""
        for key in keys:
            time.sleep(0.15)
            self.press(key)

    def resize(self, columns, rows):
        tmux("resize-window", "-t", self.name, "-x", str(columns), "-y", str(rows))
        terminal = tmux("display", "-p", "-t", self.name, "#{pane_tty}").strip()
        size = f"{rows} {columns}\n".encode()
        self.wait_until(lambda: subprocess.check_output(["stty", "-F", terminal, "size"]) == size)

    def resume(self):
        open(f"{self.name}.go", "w").close()
        self.wait_until(lambda: not os.path.exists(f"{self.name}.go"))


def test_a_switch_leaves_a_pipelines_errors_alone():
    script = "echo alpha; pause; echo 'error: disk full' >&2; pause; echo beta; pause; echo gamma"
    for line in (f"({script}) | letters run cat", f'letters run sh -c "{script}" 2> >(tee log >&2)'):
        window = Window(f"seq 20; {line}")
        window.expect("alpha")
        window.resume()
        window.expect("error: disk full")
        window.resume()
        window.expect("beta")
        window.press("C-]")
        window.resume()
        window.expect("20", "alpha", "error: disk full", "beta", "gamma")
        assert window.is_painted("alpha") and window.is_painted("beta")
        assert all(window.styled(text) == text for text in ("error: disk full", "gamma"))


def test_a_pager_in_a_pipeline_switches():
    window = Window("seq -f 'line %g' 99 | letters run less")
    window.expect("line 9", ":")
    painted = window.lines("-e")
    assert window.is_painted("line 1")
    window.press("C-]")
    window.wait_until(window.is_plain)
    window.press("C-]")
    window.wait_until(lambda: window.lines("-e") == painted)


def test_a_password_prompt_earlier_in_a_pipeline_gets_its_keys():
    window = Window("bash -c 'read -s -p Password: x; echo ${#x}' | letters run cat; echo done")
    window.expect("Password:")
    window.type(*"hunter2", "Enter")
    window.expect("Password:7", "done")
    assert window.styled("Password:7") == "Password:" + in_color("7", "40b040")


def test_a_passphrase_never_reaches_the_pager():
    subprocess.run(["ssh-keygen", "-q", "-t", "ed25519", "-N", "hunter2", "-f", "key"], check=True)
    windows = [Window("(sleep 0.5; ssh-keygen -y -f key) | letters run less") for _ in range(10)]
    for window in windows:
        window.wait_until(lambda: window.lines()[0].startswith("Enter passphrase"))
    for key in (*"hunter2", "Enter"):
        time.sleep(0.15)
        for window in windows:
            window.press(key)
    for window in windows:
        window.expect("(END)")
        assert "".join(window.lines()) == open("key.pub").read().strip() + "(END)", window.lines()


def test_only_a_silent_pipe_holds_the_program_back():
    window = Window("pause | letters run echo hi")
    time.sleep(0.5)
    assert window.lines() == [""]
    window.resume()
    window.expect("hi")
    Window("true | letters run echo hi").expect("hi")
    Window("letters run echo hi < /dev/null").expect("hi")
    Window("letters run echo hi 2> >(cat)").expect("hi")
    Window("seq 30000 | letters run wc -l").expect("30000")
    Window(f"pause | {BEA} preview {ON_WHITE}").expect("True to your picks: 4 of 6.")


def test_ctrl_c_stops_a_pipeline_that_has_no_data_yet():
    window = Window(SHELL)
    window.expect("$")
    window.press("(sleep 3; touch stopped) | run cat", "Enter")
    time.sleep(1)
    window.press("C-c")
    window.expect("^C", "$")
    time.sleep(2.5)
    assert not os.path.exists("stopped")


def test_a_script_that_logs_through_tee_keeps_its_last_output():
    script = 'exec > >(tee short.log) 2>&1; echo "error: disk full"; exit 1'
    Window(f"letters run bash -c '{script}'; echo code $?").expect("error: disk full", "code 1")
    assert open("short.log").read() == "error: disk full\n"

    Window("letters run bash -c 'exec > >(tee long.log); seq 30000'; echo done").expect("30000", "done")
    assert len(open("long.log").readlines()) == 30000


def test_a_background_job_outlives_the_program():
    began = time.monotonic()
    window = Window("letters run sh -c '(sleep 3; echo ok > out) & exit 5'; echo code $?")
    window.expect("code 5")
    assert time.monotonic() - began >= 1 and not os.path.exists("out")
    window.wait_until(lambda: os.path.exists("out") and open("out").read() == "ok\n")


def test_a_slow_link_leaves_no_replies_for_the_shell():
    with open("notes.txt", "w") as file:
        file.writelines(f"line {n} of the notes, with some ordinary words in it\n" for n in range(1, 501))
        file.write("total:\t500\n")
    with open("rainbow.json", "w") as file:
        kept = enumerate(string.ascii_lowercase + string.digits)
        json.dump({"picks": {letter: [f"#e0{128 + at:x}c0"] * 3 for at, letter in kept}}, file)
    window = Window(f"python3 {os.path.dirname(os.path.abspath(__file__))}/slow_link.py {SHELL}")
    window.expect("$")
    window.press(RUN.replace("profile.json", "rainbow.json") + " cat notes.txt", "Enter")
    window.wait_until(lambda: "total:  500" in window.lines())
    time.sleep(0.5)
    window.expect("total:  500", "$")


def test_a_terminal_that_stops_for_a_while_leaves_no_replies_for_the_shell():
    server = tmux("display", "-p", "#{pid}").strip()
    window = Window(SHELL)
    window.expect("$")
    stop = f"kill -STOP {server}; (sleep 4; kill -CONT {server}) > /dev/null 2>&1 &"
    window.press(f"""run sh -c '{stop} printf "a\\tb\\n"'""", "Enter")
    window.wait_until(lambda: "a       b" in window.lines())
    time.sleep(0.5)
    window.expect("a       b", "$")


def test_a_programs_bare_line_feed_keeps_its_column():
    window = Window(r"""echo | letters run sh -c 'stty -onlcr </dev/tty; printf "ab\ncd"'""")
    window.expect("ab", "  cd")


def test_a_file_is_not_a_pipe():
    for redirection in ("< profile.json", "< /dev/null", "2> log", "2> /dev/null"):
        window = Window(f"letters run sh -c 'echo alpha; pause' {redirection}")
        window.expect("alpha")
        assert window.is_painted("alpha")
        window.press("C-]")
        window.wait_until(window.is_plain)


OUTPUT = ["alpha\r\n", "beta", "\n", "\r", "\x1b[31m" + "warning" * 7 + "\x1b[m", "e\u0301\t",
          "\x1b[?1049hpager\x1b[?1049l", "\x1b_picture\x1b\\", "\x1b]4;1;blue\a"]
ERRORS = ["error: disk full\n", "error: ", "one\ntwo\r\n"]


def compare_pipelines(modes, steps):
    """The program's own terminal adds no carriage returns, and the real one has these modes."""
    line = (f"stty {modes}; seq 20; mkfifo $NAME.out $NAME.err;"
            " (cat $NAME.err >&2 & cat $NAME.out) | ")
    program = "letters run sh -c 'echo $PPID > pid; stty -opost < /dev/tty; cat'"
    plain, painted = windows = Window(line + "cat"), Window(line + program)
    pipes = {}
    for window, stream in itertools.product(windows, ("out", "err")):
        window.wait_until(lambda: os.path.exists(f"{window.name}.{stream}"))
        pipes[window, stream] = open(f"{window.name}.{stream}", "wb", buffering=0)

    def send(stream, piece, title):
        # The title shows when a window has had all of its output. ESC D is a bare line feed's move.
        bare = piece.replace("\n", "\x1bD") if stream == "out" else piece
        for window, text in ((plain, bare), (painted, piece)):
            pipes[window, stream].write(f"{text}\x1b]2;{title}\a".encode())
            window.wait_until(lambda: tmux("display", "-p", "-t", window.name, "#T") == f"{title}\n")

    send("out", "", "started")
    rng = random.Random(1)
    for step in range(steps):
        stream, pieces = ("err", ERRORS) if rng.random() < 0.4 else ("out", OUTPUT)
        send(stream, rng.choice(pieces), step)
        if rng.random() < 0.3:
            painted.press("C-]")
        if step == steps // 2:
            # This makes `letters` set the terminal's modes again, as after `fg`.
            os.kill(int(open("pid").read()), signal.SIGCONT)
            send("out", "", "continued")
        painted.wait_until(lambda: painted.lines() == plain.lines())


def test_a_pipeline_reads_the_same_whatever_its_two_writers_send():
    compare_pipelines("onlcr", 200)
    compare_pipelines("-onlcr", 30)
    compare_pipelines("-opost", 30)


def test_errors_dont_land_inside_the_overlays_sequences():
    flood = "yes alphabeta | head -40000 & for n in {1..100}; do printf E >&2; sleep 0.001; done"
    window = Window(f"({flood}) | letters run cat; echo; echo done")
    window.expect("done")
    text = "".join(window.lines("-S", "-")).replace("E", "")
    assert text == "alphabeta" * 40000 + "done", text.replace("alphabeta", "")


def test_a_prompt_appears_after_all_the_streams_have_gone_elsewhere():
    script = ("exec </dev/null >log 2>&1; sleep 0.3; echo Name: >/dev/tty; read x </dev/tty;"
              " echo got $x >/dev/tty; exit 3")
    window = Window(f"letters run sh -c '{script}'; echo code $?")
    window.expect("Name:")
    assert window.is_painted("Name:")
    window.press("abc", "Enter")
    window.expect("Name:", "abc", "got abc", "code 3")


def test_a_scrolling_region_that_was_set_before():
    window = Window(r"""printf '\033[3;10r'; letters run sh -c 'seq -f "line %g" 14; pause'; echo after""")
    expected = [f"line {number}" for number in (1, 2, *range(8, 15))]
    window.expect(*expected)
    window.press("C-]")
    window.wait_until(lambda: window.lines() == expected and window.is_plain())
    window.press("C-]")
    window.wait_until(lambda: window.lines() == expected and all(map(window.is_painted, expected)))
    window.resume()
    window.expect(*expected[:2], *expected[3:], "after")


def test_origin_mode_that_was_left_on():
    for source in ("", "echo |"):
        window = Window(rf"""clear; printf '\033[3;10r\033[?6h';
            {source} letters run sh -c 'echo alpha; printf beta; pause; printf "\033[2b"; pause'""")
        window.expect("beta")
        assert window.lines() == ["", "", "alpha", "beta"] and window.is_painted("alpha")
        window.resume()
        expected = ["", "", "alpha", "betaaa"]
        window.wait_until(lambda: window.lines() == expected)
        if not source:
            window.press("C-]")
            window.wait_until(lambda: window.lines() == expected and window.is_plain())


def test_origin_mode_with_the_cursor_in_the_last_column():
    window = Window(r"printf '\033[3;8r\033[?6h%060d' 0;"
                    " letters run sh -c 'echo alpha; echo beta; pause'")
    expected = ["", "", "0" * 60, "alpha", "beta"]
    window.expect("beta")
    window.press("C-]")
    window.wait_until(lambda: window.lines() == expected and window.is_plain())


def test_a_scrolling_region_after_a_resize():
    # tmux only keeps its region if the height stays the same.
    for rows, numbers in (("10", (1, 2, *range(8, 15))), ("11", range(5, 15))):
        window = Window(r"""printf '\033[3;10r'; letters run sh -c 'echo line 1;
            while [ "$(stty size)" = "10 60" ]; do sleep 0.02; done; seq -f "line %g" 2 14; pause'""")
        window.expect("line 1")
        tmux("resize-window", "-t", window.name, "-x", "50", "-y", rows)
        expected = [f"line {number}" for number in numbers]
        window.expect(*expected)
        window.press("C-]")
        window.wait_until(lambda: window.lines() == expected and window.is_plain())


def test_a_switch_after_narrowing_writes_no_line_over_another():
    for arguments, top_rows in [
        (r'"Name: bob\nThis line of help is fifty characters long, or so.\033[1;10H"',
         ["This line of help is fifty characters lo", "ng, or so."]),
        (r'"one\ntwo\n%050d\n%050d\n%050d\033[2;4H" 1 2 3', ["0000000001", "0" * 40]),
    ]:
        window = Window(f"clear; letters run sh -c 'printf {arguments}; sleep 60'")
        window.wait_until(lambda: len(window.lines()) > 1)
        window.resize(40, 10)
        for _ in range(2):
            window.type("C-]")
            time.sleep(0.3)
            assert window.lines()[:2] == top_rows, window.lines()


def test_widening_a_pager_or_an_editor_adds_no_text_to_the_shells_screen():
    with open("wide.txt", "w") as file:
        line = "line %d of the notes, which is long enough to fill the width of any window here\n"
        file.writelines(line % number for number in range(100))
    for command, keys in (("less wide.txt", ["q"]), ("vim --clean -n wide.txt", [":q", "Enter"])):
        plain, painted = windows = Window(f"clear; {SHELL}"), Window(f"clear; letters run {SHELL}")
        for window in windows:
            window.expect("$")
            window.type("echo hello", "Enter", command, "Enter")
            window.wait_until(lambda: window.lines()[0].startswith("line 0"))
            window.resize(70, 10)
            window.wait_until(lambda: len(window.lines()[0]) > 60)
            window.type(*keys)
            window.expect(f"$ {command}", "$")
        assert painted.lines() == plain.lines(), painted.lines()


def test_a_style_that_was_left_on():
    window = Window(r"printf '\033[41m'; letters run sh -c 'echo alpha; pause'")
    window.expect("alpha")
    red, green = "\x1b[38;2;228;32;32m", "\x1b[38;2;64;176;64m"
    assert window.styled("alpha") == f"{red}a{green}lph{red}a", window.lines("-e")
    window.press("C-]")
    window.wait_until(window.is_plain)


def in_color(letter, ink, backing=None):
    """The sequences that tmux shows before a letter that has other colors than the one before it."""
    codes = [(38, ink)] + ([(48, backing)] if backing else [])
    sequences = ("\x1b[%d;2;%d;%d;%dm" % (code, *bytes.fromhex(shade)) for code, shade in codes)
    return "".join(sequences) + letter


def test_backings_switch_off_and_on():
    window = Window(f"""{BEA} run --backing {ON_WHITE} sh -c 'echo "Iy, axk"; pause'""")
    window.expect("Iy, axk")
    backed = (in_color("I", "ffffff", "767676") + in_color("y", "f0e040", "616161")
              + "\x1b[39m\x1b[49m, " + in_color("a", "e02020") + in_color("x", "000000") + "\x1b[39mk")
    assert window.styled("Iy, axk") == backed, window.lines("-e")
    window.press("C-]")
    window.wait_until(window.is_plain)
    window.press("C-]")
    window.wait_until(lambda: window.styled("Iy, axk") == backed)


def test_only_one_letter_of_a_styled_line_is_backed():
    text = r"\033[31maix\033[4mi\033[0;2mi\033[0;90mi\033[0;7mx\033[0;47mi\033[0;8mi\033[m"
    windows = [Window(f"{BEA} run {option} {ON_WHITE} printf '{text}'") for option in ("", "--backing")]
    for window in windows:
        window.expect("aixiiixii")
    unbacked, backed = (window.styled("aixiiixii") for window in windows)
    assert "\x1b[4m" + in_color("", "ffffff", "767676") + "\x1b[58;5;1mi" in backed, repr(backed)
    assert backed.split("a")[0] == unbacked.split("a")[0]
    assert backed.split("x", 1)[1] == unbacked.split("x", 1)[1]


def test_preview_leaves_the_terminal_as_it_was():
    for source in ("", "echo |"):
        window = Window(f"pause; modes=$(stty -g); {source} {BEA} preview --backing; echo code $?;"
                        ' [ $modes = $(stty -g) ] && stty -icanon min 0 time 3 && echo "left: $(wc -c)"')
        tmux("set", "-p", "-t", window.name, "window-style", "fg=#839496,bg=#002b36")
        window.resume()
        window.expect("True to your picks: 6 of 6.", "code 0", "left: 0")
        line = "r  #c01818 as #c01818 on #dcdcdc"
        assert window.styled(line) == in_color("r", "c01818", "dcdcdc") + "\x1b[39m\x1b[49m" + line[1:]
        assert window.styled("code 0") == "code 0"


def test_accented_letters_switch_off_and_on():
    window, without = (Window(f"""{CLEO} run {option} {ON_WHITE} sh -c 'echo "Ça a été"; pause'""")
                       for option in ("--accents", ""))
    window.expect("Ça a été")
    without.expect("Ça a été")
    a, acute_e = (in_color(*letter) + "\x1b[39m" for letter in (("a", "e02020"), ("é", "207030")))
    assert without.styled("Ça a été") == f"Ç{a} {a} été", without.lines("-e")
    painted = in_color("Ç", "2040d0") + f"{a} {a} {acute_e}t" + in_color("é", "207030")
    assert window.styled("Ça a été") == painted, window.lines("-e")
    window.press("C-]")
    window.wait_until(window.is_plain)
    window.press("C-]")
    window.wait_until(lambda: window.styled("Ça a été") == painted)


def test_a_separate_accent_leaves_its_letters_color():
    for option in ("--accents", ""):
        window = Window(f"{CLEO} run {option} {ON_WHITE} echo 'øßæño\u0308'")
        window.expect("øßæño\u0308")
        assert window.styled("øßæño\u0308") == "øßæñ" + in_color("o\u0308", "000000")


def test_a_styled_line_of_accented_letters_looks_like_their_bases():
    text = r"\033[31m%s\033[0;7m%s\033[0;8m%s\033[m%s"
    accented = Window(f"{CLEO} run --accents --backing {ON_WHITE} printf '{text}' àéñ é é ï")
    bare = Window(f"{CLEO} run --backing {ON_WHITE} printf '{text}' aen e e i")
    accented.expect("àéñééï")
    bare.expect("aeneei")
    assert accented.styled("àéñééï").startswith(in_color("à", "c31c1c", "f8d9d9"))
    assert accented.styled("àéñééï").translate(str.maketrans("àéñï", "aeni")) == bare.styled("aeneei")


picks = {letter: ["#e02020" if letter == "a" else "#40b040"] * 3
         for letter in string.ascii_lowercase + string.digits}
with open("profile.json", "w") as file:
    json.dump({"picks": picks}, file)
kept = {"a": "#e02020", "b": "#2040d0", "i": "white", "r": "#c01818", "x": "black", "y": "#f0e040"}
with open("bea.json", "w") as file:
    picks = {letter: [shade] * 3 for letter, shade in kept.items()}
    json.dump({"picks": {**picks, "k": ["red", "lime", "blue"]}}, file)
kept = {"a": "#e02020", "c": "#2040d0", "e": "#207030", "i": "white", "o": "black", "ö": "#703090",
        "s": "#8b5a2b"}
with open("cleo.json", "w") as file:
    json.dump({"picks": {letter: [shade] * 3 for letter, shade in kept.items()}}, file)
with open("pause", "w") as file:
    file.write('#!/bin/sh\nuntil [ -e "$NAME.go" ]; do sleep 0.02; done; rm "$NAME.go"\n')
os.chmod("pause", 0o700)
with open("run", "w") as file:
    file.write(f'#!/bin/sh\nexec {RUN} "$@"\n')
os.chmod("run", 0o700)

tmux("new-session", "-d", "-s", "keep-alive", "sleep 300")
try:
    tmux("set", "-g", "history-limit", "100000")
    for name, test in list(globals().items()):
        if name.startswith("test_") and re.search("|".join(sys.argv[1:]), name):
            test()
            tmux("kill-session", "-a", "-t", "keep-alive")
            print(f"{name}: passed", flush=True)
finally:
    tmux("kill-server")
