#!/usr/bin/env python3
"""Runs real programs in two tmux windows, one under the overlay, and compares their screens."""
import colorsys
import ctypes
import json
import locale
import os
import random
import re
import shlex
import shutil
import string
import subprocess
import sys
import time
import unicodedata

missing = [name for name in ("tmux", "vim", "less", "bash") if not shutil.which(name)]
if missing:
    with open(os.environ["SKIP_FILE"], "w") as reason:
        reason.write(f"it needs {', '.join(missing)}")
    sys.exit(0)

OVERLAY = [os.environ["PROGRAM"], "--profile", "profile.json", "--palette", "truecolor", "run",
           "--background", "black", "--foreground", "#e5e5e5", "--xterm-colors"]
WINDOWS = ("plain", "painted")
SHELL = ["env", "PS1=ready> ", "HISTFILE=", "bash", "--norc"]


def tmux(*words):
    settings = {"PATH": os.environ["PATH"], "HOME": os.getcwd(), "LC_ALL": "C.UTF-8"}
    command = ["tmux", "-S", "socket", "-f", "/dev/null", *words]
    return subprocess.run(command, env=settings, check=True, capture_output=True, text=True).stdout


def capture(window, *options):
    cursor = tmux("display", "-p", "-t", window, "#{cursor_x},#{cursor_y}")
    return tmux("capture-pane", "-p", "-t", window, *options) + cursor


def wait_until(is_done):
    deadline = time.monotonic() + 30
    while not is_done():
        assert time.monotonic() < deadline, "\n".join(repr(capture(name, "-e")) for name in WINDOWS)
        time.sleep(0.01)


def is_painted():
    return re.search(r"[34]8;2;", capture("painted", "-e")) is not None


def check(keys, expected):
    """Types in both windows. The text has to match, and with the overlay off, so do the styles."""
    for window in WINDOWS:
        tmux("send-keys", "-t", window, *keys)
    wait_until(lambda: expected in capture("plain") == capture("painted") and is_painted())
    tmux("send-keys", "-t", "painted", "C-]")
    wait_until(lambda: capture("plain", "-e") == capture("painted", "-e"))
    tmux("send-keys", "-t", "painted", "C-]")
    wait_until(lambda: is_painted() and capture("plain") == capture("painted"))


def resize(columns, rows):
    for window in WINDOWS:
        tmux("resize-window", "-t", window, "-x", str(columns), "-y", str(rows))
        terminal = tmux("display", "-p", "-t", window, "#{pane_tty}").strip()
        size = f"{rows} {columns}\n".encode()
        wait_until(lambda: subprocess.check_output(["stty", "-F", terminal, "size"]) == size)


def compare(command, steps, rows=16):
    for window, prefix in zip(WINDOWS, ([], OVERLAY)):
        size = ["-x", "60", "-y", str(rows)]
        tmux("new-session", "-d", "-s", window, *size, shlex.join(prefix + command))
    steps()
    for window in WINDOWS:
        tmux("kill-session", "-t", window)


def use_shell():
    check([""], "ready>")
    check(["grep --color=always -m 6 count sample.c", "Enter"], "count_5 ")
    check(["echo wrold", "Left", "Left", "BSpace", "Left", "o", "Enter"], "\nworld")
    check(["clear; cat mixed.txt", "Enter"], "done")
    check([r"printf 'full%056d\e[K' 7; read -s; echo", "Enter"], "0007")
    check(["Enter"], "0007\nready>")
    check(["clear; echo cleared", "Enter"], "cleared\nready>")
    resize(50, 12)
    check(["less sample.c", "Enter"], "count_0 ")
    check(["/count_4", "Enter"], "count_8 ")
    check(["q"], "ready>")


def use_vim():
    check([""], "count_0 ")
    check(["3jVj"], "VISUAL LINE")
    check(["d", "C-e", "C-e", "Oint added", "Escape"], "int added")
    check([":vsplit", "Enter", "G"], "count_99 ")
    resize(70, 20)
    check(["gg"], "count_0 ")


def odd_characters():
    """Those whose width the C library, which tmux asks, and Unicode disagree on. Of those that the
    library doesn't know, this has every sixteenth, and each that follows one that it does."""
    locale.setlocale(locale.LC_CTYPE, "C.UTF-8")
    width_of = ctypes.CDLL(None).wcwidth
    for code in [*range(0xa0, 0xd800), *range(0xe000, 0x20000)]:
        is_wide = unicodedata.east_asian_width(chr(code)) in "WF"
        if width_of(code) < 0:
            if code % 16 == 0 or width_of(code - 1) >= 0:
                yield chr(code)
        elif width_of(code) not in (0, 2 if is_wide else 1):
            yield chr(code)


def show_odd_characters():
    odd = list(odd_characters())
    lines = ["a".join(odd[at:at + 12]) + "b\n" for at in range(0, len(odd), 12)]
    with open("odd.txt", "w", encoding="utf-8") as file:
        file.writelines(lines)

    # The pauses keep the overlay from giving up on its questions.
    script = 'while read -r line; do echo "$line"; sleep 0.005; done < odd.txt; echo done; cat'
    compare(["bash", "-c", script], lambda: check([""], "done"), rows=len(lines) + 2)


PIECES = """
  ab a7z é 日 b\u0301 ⚠\ufe0f a␛[3b ␛[59Gab\u0301 ␛[59Ga␛[3b ␛[57Gabcdef \r \r\n \t \b ␛M ␛7 ␛8
  ␛[H ␛[2;59H ␛[A ␛[3C ␛[Z ␛[K ␛[1J ␛[2X ␛[P ␛[L ␛[M ␛[S ␛[2;3r ␛[r ␛[4h ␛[4l ␛[?7l ␛[?7h
  ␛[?1049h ␛[?1049l ␛[m ␛[7m ␛[31m ␛[44m
""".replace("␛", "\x1b").replace("\n  ", " ").strip("\n ").split(" ")


def play_drawn_output():
    """Both windows get the same pieces, with a switch after each few. Their text has to match."""
    pipes = [open(window, "wb", buffering=0) for window in WINDOWS]
    rng = random.Random(1)
    for step in range(200):
        # The title shows when a window has had all of its output.
        text = "".join(rng.choices(PIECES, k=4)) + f"\x1b]2;{step}\a"
        for pipe in pipes:
            pipe.write(text.encode())
        wait_until(lambda: all(tmux("display", "-p", "-t", window, "#T") == f"{step}\n"
                               for window in WINDOWS))
        tmux("send-keys", "-t", "painted", "C-]")
        wait_until(lambda: capture("plain") == capture("painted"))


hues = [colorsys.hsv_to_rgb(at * 0.38 % 1, 0.9, 1) for at in range(26)]
picks = {letter: ["#%02x%02x%02x" % tuple(int(255 * part) for part in hue)] * 3
         for letter, hue in zip(string.ascii_lowercase, hues)}
files = {
    "profile.json": json.dumps({"picks": picks}),
    "sample.c": "".join(f'int count_{n} = {n}; /* TODO: {"a long note " * 4}*/\n' for n in range(100)),
    "mixed.txt": "\x1b[1;31merror:\x1b[m \x1b[4:3;58:5:3mcurly\x1b[0;5;53m blink\x1b[m\n"
                 "\u65e5\u672c cafe\u0301 \u26a0\ufe0f flag \U0001f1eb\U0001f1f7\ttab\n"
                 "\x1b(0lqqk\x1b(B \x1b[7mdone\x1b[m\n",
}
for name, text in files.items():
    with open(name, "w", encoding="utf-8") as file:
        file.write(text)

tmux("new-session", "-d", "-s", "keep-alive", "sleep 300")
try:
    compare(SHELL, use_shell)
    compare(["vim", "--clean", "-n", "sample.c"], use_vim)
    show_odd_characters()
    for window in WINDOWS:
        os.mkfifo(window)
    script = 'stty raw -echo; cat "$(tmux display -p -t "$TMUX_PANE" "#S")"; cat'
    compare(["sh", "-c", script], play_drawn_output, rows=4)
finally:
    tmux("kill-server")
