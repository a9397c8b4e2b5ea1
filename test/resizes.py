#!/usr/bin/env python3
"""Sends drawn output, resizes and switches to pairs of tmux windows, one of them under the overlay.
Their text has to match, in the scrollback too. To try other seeds, give the first and the last."""
import concurrent.futures
import json
import os
import random
import shlex
import shutil
import string
import subprocess
import sys
import time

if not shutil.which("tmux"):
    with open(os.environ["SKIP_FILE"], "w") as reason:
        reason.write("it needs tmux")
    sys.exit(0)

OVERLAY = [os.environ["PROGRAM"], "--profile", "profile.json", "--palette", "truecolor", "run",
           "--background", "black", "--foreground", "#e5e5e5", "--xterm-colors"]


def tmux(*words):
    settings = {"PATH": os.environ["PATH"], "HOME": os.getcwd(), "LC_ALL": "C.UTF-8"}
    command = ["tmux", "-S", "socket", "-f", "/dev/null", *words]
    return subprocess.run(command, env=settings, check=True, capture_output=True, text=True).stdout


def wait_until(is_done):
    deadline = time.monotonic() + 30
    while not is_done():
        assert time.monotonic() < deadline, "timed out"
        time.sleep(0.02)


class Window:
    """Shows `earlier`, and then runs a program that prints whatever it's sent."""

    def __init__(self, name, earlier, prefix):
        self.name, self.count = name, 0
        os.mkfifo(name)
        program = shlex.join([*prefix, "sh", "-c", f"stty raw -echo; exec cat {name}"])
        tmux("new-session", "-d", "-s", name, "-x", "30", "-y", "6",
             "sh", "-c", f'printf %s "$0"; exec {program}', earlier)
        self.pipe = open(name, "wb", buffering=0)

    def look_up(self, what):
        return tmux("display", "-p", "-t", self.name, what).strip()

    def write(self, text):
        # The title shows when the window has had all of its output.
        self.count += 1
        self.pipe.write(f"{text}\x1b]2;{self.count}\a".encode())
        wait_until(lambda: self.look_up("#T") == str(self.count))

    def resize(self, columns, rows):
        tmux("resize-window", "-t", self.name, "-x", str(columns), "-y", str(rows))
        command = ["stty", "-F", self.look_up("#{pane_tty}"), "size"]
        wait_until(lambda: subprocess.check_output(command, text=True) == f"{rows} {columns}\n")

    def text(self):
        lines = tmux("capture-pane", "-p", "-S", "-", "-t", self.name)
        return lines + self.look_up("#{cursor_x},#{cursor_y}")


def draw_line(rng):
    return "".join(rng.choices(string.ascii_lowercase, k=rng.choice([0, 2, 5, 7, 18, 27, 30, 44])))


def draw_lines(rng):
    return "\r\n".join(draw_line(rng) for _ in range(rng.randint(1, 6)))


def draw_output(rng):
    line, lines = draw_line(rng), draw_lines(rng)
    move = f"\x1b[{rng.choice([1, 1, 2, 3, 6])};{rng.choice([1, 1, 3, 5, 25])}H"
    heading = f"\x1b[H\x1b[Jname\r\n{lines}{move}"
    return rng.choice([lines + "\r\n", lines, lines + move, move + "ab\n\n\r", move + line,
                       "\r\x1b[K" + line, heading, heading])


def draw_page(rng):
    return "\x1b[H" + rng.choice([draw_lines(rng), "pager" * 80, "pager" * 80])


def draw_steps(rng):
    has_saved_cursor = False
    for _ in range(3):
        has_pager = rng.random() < 0.4
        if has_pager:
            shell = f"\x1b[H\x1b[J{rng.choice(['', 'top'])}\r\n$ less\r\n{rng.choice(['', 'ab'])}"
            yield "write", rng.choice([draw_output(rng), shell, shell])

            # After ?47h, tmux goes back to an earlier pager's cursor, and not the same way each time.
            cover = rng.choice(["", "", "", "" if has_saved_cursor else "\x1b[?47h"])
            has_saved_cursor = True
            yield "write", cover + "\x1b[?1049h" + draw_page(rng)
        else:
            yield "write", draw_output(rng)
        for _ in range(rng.choice([1, 1, 2])):
            yield "resize", (rng.choice([8, 8, 20, 30, 40, 50]), rng.choice([6, 6, 4, 9]))
            if has_pager and rng.random() < 0.8:
                yield "write", draw_page(rng)
        if has_pager:
            yield "write", "\x1b[?1049l"
        if rng.random() < 0.8:
            yield "switch", None


def play(seed):
    rng = random.Random(seed)

    # As after a shell's prompt, nothing is below the cursor. README.md gives that limit.
    earlier = rng.choice(["", draw_lines(rng), draw_lines(rng) + "\r\n"])
    plain, painted = windows = Window(f"a{seed}z", earlier, []), Window(f"b{seed}z", earlier, OVERLAY)
    history = [earlier]
    for action, value in draw_steps(rng):
        history.append((action, value))
        for window in windows:
            if action == "write":
                window.write(value)
            elif action == "resize":
                window.resize(*value)
        if action == "switch":
            tmux("send-keys", "-t", painted.name, "C-]")
            time.sleep(0.1)
        if plain.text() != painted.text():
            return f"seed {seed}: {history}\n{plain.text()!r}\n{painted.text()!r}"
    for window in windows:
        window.pipe.close()


with open("profile.json", "w") as file:
    json.dump({"picks": {letter: ["#40b040"] * 3 for letter in string.ascii_lowercase}}, file)

# In runs 254 and 1135, what's in the scrollback makes tmux move the cursor up a line.
seeds = range(int(sys.argv[1]), int(sys.argv[2]) + 1) if sys.argv[1:] else [*range(1, 151), 254, 1135]
tmux("new-session", "-d", "-s", "keep-alive", "sleep 600")
try:
    with concurrent.futures.ThreadPoolExecutor(8) as pool:
        failures = [failure for failure in pool.map(play, seeds) if failure]
    assert not failures, f"{len(failures)} runs differ\n" + "\n".join(failures)
finally:
    tmux("kill-server")
