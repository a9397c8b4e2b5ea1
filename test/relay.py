#!/usr/bin/env python3
"""Runs the built program on a real pseudo-terminal, to check its dealings with the system."""
import fcntl
import hashlib
import itertools
import json
import os
import random
import re
import select
import signal
import socket
import struct
import subprocess
import sys
import termios
import time

PROGRAM = os.environ["PROGRAM"]
with open("profile.json", "w") as profile:
    json.dump({"picks": {"a": ["red"] * 3, "e": ["lime"] * 3}}, profile)


class Session:
    """Plays a black terminal, whose cursor is always said to be at the top left."""

    def __init__(self, *command, stdin=None, is_mute=False, **options):
        self.master, self.slave = os.openpty()
        os.set_blocking(self.master, False)
        self.resize(24, 80)
        self.modes = termios.tcgetattr(self.slave)
        self.output, self.to_send, self.is_mute = bytearray(), bytearray(), is_mute
        self.process = subprocess.Popen(
            [PROGRAM, "--profile", "profile.json", "--palette", "truecolor", "run", *command],
            stdin=stdin or self.slave, stdout=self.slave, stderr=self.slave, start_new_session=True,
            preexec_fn=lambda: fcntl.ioctl(1, termios.TIOCSCTTY, 0), **options)

    def resize(self, rows, columns):
        fcntl.ioctl(self.master, termios.TIOCSWINSZ, struct.pack("4H", rows, columns, 0, 0))

    def pump(self):
        """Moves bytes both ways, and returns whether there was any output."""
        writers = [self.master] if self.to_send else []
        can_read, can_write, _ = select.select([self.master], writers, [], 0.05)
        if can_write:
            del self.to_send[:os.write(self.master, self.to_send[:4096])]
        if can_read:
            start = max(len(self.output) - 3, 0)
            self.output += os.read(self.master, 1 << 16)
            if not self.is_mute and b"\x1b[6n" in self.output[start:]:
                if b"\x1b]11;?" in self.output[-20:]:
                    self.to_send += b"\x1b]11;rgb:00/00/00\x07"
                self.to_send += b"\x1b[1;1R"
        return bool(can_read)

    def wait_until(self, is_done):
        deadline = time.monotonic() + 60
        while not is_done():
            assert time.monotonic() < deadline, f"timed out after {bytes(self.output[-300:])}"
            self.pump()

    def text(self):
        margin_question = rb"(\x1b\[9999[AB]){2}\x1b\[6n(\x1b\[\?6l)?\x1b\[1;1H"
        return re.sub(margin_question + rb"|\x1b(\[[0-9;:]*[mn]|\\|\][^\x1b]*)", b"", self.output)

    def expect(self, text):
        self.wait_until(lambda: text in self.text())

    def finish(self):
        self.wait_until(lambda: self.process.poll() is not None)
        while self.pump():
            pass
        assert termios.tcgetattr(self.slave) == self.modes, "the terminal's modes weren't restored"
        return self.process.returncode


def test_exit_codes():
    assert Session("sh", "-c", "exit 7").finish() == 7
    assert Session("sh", "-c", "kill -9 $$").finish() == 137
    assert Session("no-such-program").finish() == 127
    assert Session("./profile.json").finish() == 126


def test_a_program_that_cant_start_says_why():
    for name, text in (("unmarked", "true\n"), ("orphaned", "#!/no/such/shell\n")):
        with open(name, "w") as file:
            file.write(text)
        os.chmod(name, 0o700)
    for name, code, why in [("missing", 127, "no such program"), ("./orphaned", 127, "no such program"),
                            ("./unmarked", 126, "it isn't a program")]:
        session = Session(name)
        assert session.finish() == code and session.text() == f"letters: {name}: {why}\r\n".encode()


def test_arguments_are_passed_exactly():
    session = Session("sh", "-c", 'printf "%s|" "$@" > arguments', "-", "--key", "", b"\xff b")
    assert session.finish() == 0
    assert open("arguments", "rb").read() == b"--key||\xff b|"


def test_resize_and_ctrl_c():
    session = Session("sh", "-c", "trap 'stty size' WINCH; stty size; while :; do sleep 0.1; done")
    session.expect(b"24 80\r\n")
    session.resize(30, 100)
    session.expect(b"30 100\r\n")
    session.to_send += b"\x03"
    assert session.finish() == 130


def test_the_program_is_hung_up_on():
    script = "trap 'sleep 0.2; touch $0; exit' HUP; echo up; while :; do sleep 0.1; done"
    session = Session("sh", "-c", script, "terminated")
    session.expect(b"up")
    session.process.terminate()
    assert session.finish() == -signal.SIGTERM and os.path.exists("terminated")

    session = Session("sh", "-c", script, "closed")
    session.expect(b"up")
    os.close(session.master)
    session.process.wait(30)
    assert os.path.exists("closed")


def test_a_program_that_stops_itself_carries_on():
    for name in ("STOP", "TSTP", "TTIN", "TTOU"):
        # 0 stands for all of the program's processes.
        for target in ("$$", "0"):
            stop = f"kill -{name} {target}"
            session = Session("sh", "-c", f"({stop}); {stop}; echo back")
            assert session.finish() == 0 and b"back" in session.text()


def test_piped_input_leaves_the_keyboard_free():
    script = "cat; read key < /dev/tty; echo got $key"
    session = Session("sh", "-c", script, stdin=subprocess.PIPE)
    session.process.stdin.write(b"piped\n")
    session.process.stdin.close()
    session.expect(b"piped")
    session.to_send += b"q\r"
    assert session.finish() == 0 and b"got q" in session.text()


def open_pipe(kind):
    """Returns the descriptors to read and to write."""
    if kind == "socket":
        return [end.detach() for end in socket.socketpair()]
    if kind == "pipe":
        return os.pipe()
    os.mkfifo("named")
    ends = os.open("named", os.O_RDONLY | os.O_NONBLOCK), os.open("named", os.O_WRONLY)
    os.set_blocking(ends[0], True)
    os.remove("named")
    return ends


PIPE_KINDS = ("pipe", "named pipe", "socket")


def test_the_terminal_belongs_to_the_rest_of_a_pipeline_until_that_sends_data_or_ends():
    """This plays a command that prompts, with any modes and keys, before it sends any data."""
    rng = random.Random(1)
    for kind, size in itertools.product(PIPE_KINDS, (0, 1, 300_000)):
        reader, writer = open_pipe(kind)
        session = Session("sh", "-c", "echo started; cat > data", stdin=reader)
        os.close(reader)
        time.sleep(rng.choice([0, 0.2]))
        assert termios.tcgetattr(session.slave) == session.modes

        prompting = termios.tcgetattr(session.slave)
        prompting[3] &= ~(termios.ECHO | rng.choice([0, termios.ICANON]))
        termios.tcsetattr(session.slave, termios.TCSANOW, prompting)
        prompting = termios.tcgetattr(session.slave)
        keys = bytes(rng.choices(b"hunter2 \x1b\x1d[", k=rng.randint(0, 20))) + b"\n"
        os.write(session.master, keys)
        time.sleep(0.2)
        assert not session.pump() and termios.tcgetattr(session.slave) == prompting
        assert select.select([session.slave], [], [], 1)[0] and os.read(session.slave, 99) == keys
        termios.tcsetattr(session.slave, termios.TCSANOW, session.modes)

        # One byte is enough to start the program.
        data = rng.randbytes(size)
        with open(writer, "wb") as pipe:
            if data:
                os.write(writer, data[:1])
                session.expect(b"started")
                pipe.write(data[1:])
        assert session.finish() == 0 and open("data", "rb").read() == data


def test_a_pipe_that_was_closed_before_the_start_holds_nothing_back():
    for kind, data in itertools.product(PIPE_KINDS, (b"", b"early")):
        reader, writer = open_pipe(kind)
        os.write(writer, data)
        os.close(writer)
        assert Session("sh", "-c", "cat > data", stdin=reader).finish() == 0
        assert open("data", "rb").read() == data


def test_a_switch_by_signal_is_kept_while_a_pipe_is_silent():
    session = Session("cat", stdin=subprocess.PIPE)
    time.sleep(0.5)
    session.process.send_signal(signal.SIGUSR1)
    session.process.stdin.write(b"a")
    session.process.stdin.close()
    assert session.finish() == 0 and session.text() == b"a" and b"38;2" not in session.output


def test_output_and_keys_arrive_however_often_the_program_closes_its_terminal():
    rng = random.Random(1)
    for _ in range(12):
        script, expected = "exec < /dev/null > log 2>&1", b""
        for _ in range(rng.randint(1, 4)):
            count = rng.choice([1, 3, 20000])
            script += f"; sleep {rng.choice([0, 0.01, 0.1])}; seq {count} > /dev/tty"
            expected += b"".join(b"%d\n" % number for number in range(1, count + 1))

        # In a pipeline, the real terminal adds a carriage return too.
        stdin, ending = rng.choice([(None, b"\r\n"), (subprocess.PIPE, b"\r\r\n")])
        session = Session("sh", "-c", f"{script}; exit 3", stdin=stdin)
        if stdin:
            session.process.stdin.close()
        assert session.finish() == 3 and session.text() == expected.replace(b"\n", ending), script

    # These keys are typed while the terminal is closed.
    session = Session("sh", "-c", "stty raw -echo; exec <&- >&- 2>&-; echo up > /dev/tty; sleep 0.5;"
                                  " head -c 200000 < /dev/tty > typed")
    session.expect(b"up")
    session.to_send += b"key " * 50000
    assert session.finish() == 0 and open("typed", "rb").read() == b"key " * 50000


def test_a_process_that_is_left_behind_isnt_waited_for():
    for work in ("cat <&2", "yes"):
        session = Session("sh", "-c", f"trap '' HUP; {work} & echo last")
        assert session.finish() == 0 and b"last" in session.text()


def has_text(path, text):
    return os.path.exists(path) and open(path).read() == text


def test_helpers_outlive_the_program_however_they_start_and_however_it_ends():
    starts = ["helper &", "(helper &)", "set -m; helper &", "exec 3> >(helper)", "helper | cat &",
              "helper < /dev/null &> /dev/null &"]
    endings = [("exit 0", 0), ("exit 5", 5), ("kill $$", 143), ("kill -9 $$", 137), ("exec true", 0)]
    sessions = []
    for number, (start, (ending, code)) in enumerate(itertools.product(starts, endings)):
        # The helper only finishes once `letters` has gone, and says if any signal came first.
        script = f"""
            helper() {{
              for name in HUP INT QUIT TERM CONT; do trap "echo $name >> helped-{number}" $name; done
              while [ -e /proc/$$ ]; do sleep 0.02; done
              echo last words
              while [ -e /proc/$PPID ]; do sleep 0.02; done
              sleep 0.1
              echo alive >> helped-{number}
            }}
            echo up
            {start}
            {ending}"""
        session = Session("bash", "-c", script, stdin=subprocess.DEVNULL if number % 2 else None)
        session.expect(b"up")
        sessions.append((session, script, code))

    for number, (session, script, code) in enumerate(sessions):
        assert session.finish() == code, script
        last_words = b"" if "/dev/null &" in script else b"last words\r\n"
        assert session.text() == b"up\r\n" + last_words, script
        session.wait_until(lambda: has_text(f"helped-{number}", "alive\n"))


def test_only_helpers_that_have_the_terminal_are_waited_for():
    for script, waits in [("", False), ("sleep 3 <&- >&- 2>&- &", False), ("sleep 0.1 &", False),
                          ("sleep 3 &", True), ("(sleep 0.1; exec sleep 3 3> /dev/tty) &", True)]:
        session = Session("sh", "-c", f"{script} echo last")
        session.expect(b"last")
        began = time.monotonic()
        assert session.finish() == 0
        assert (0.8 < time.monotonic() - began < 2.5) == waits, script


def test_the_program_starts_as_it_would_from_a_shell():
    """It has our variables, descriptors, limits and signals, and leads the foreground group."""
    environment = {**os.environ, "app.mode": "test", "BASH_FUNC_f%%": "() { :; }", "_": "x"}
    environment = {name: value for name, value in environment.items() if not name.startswith("STET_")}
    with open("extra", "w") as extra:
        os.dup2(extra.fileno(), 9)
        options = {"env": environment, "pass_fds": [extra.fileno(), 9]}
        for command in (["printenv"], ["ls", "-1", "/proc/self/fd"], ["cat", "/proc/self/limits"],
                        ["grep", "-E", "^(Sig[BIP]|Shd|Umask|NoNew)", "/proc/self/status"]):
            session = Session(*command, **options)
            expected = subprocess.check_output(command, **options).decode().splitlines()
            assert session.finish() == 0
            assert sorted(session.text().decode().splitlines()) == sorted(expected), command

    session = Session("cat", "/proc/self/stat")
    assert session.finish() == 0
    pid, _, _, parent, group, _, _, foreground = session.text().split()[:8]
    assert pid == group == foreground and int(parent) == session.process.pid


def test_ctrl_z_stops_none_of_the_programs_processes():
    session = Session("sh", "-c", "trap : TSTP; sh -c 'echo up; read key'; echo back")
    session.expect(b"up")
    session.to_send += b"\x1a\r"
    assert session.finish() == 0 and b"back" in session.text()


def test_orphans_are_reaped_without_disturbing_the_program():
    script = """trap 'echo continued' CONT; (sleep 0.1 & echo $! > orphan)
                while [ -e /proc/$(cat orphan) ]; do sleep 0.02; done; sleep 0.1"""
    session = Session("sh", "-c", script)
    assert session.finish() == 0 and session.text() == b""


def test_a_stop_gives_the_programs_group_three_seconds():
    script = """trap 'seq 100000; echo done > saved' HUP
                (trap '' HUP; echo up; while :; do echo >> beats; sleep 0.05; done) &
                while :; do sleep 0.1; done"""
    session = Session("sh", "-c", script)
    session.expect(b"up")
    began = time.monotonic()
    session.process.terminate()
    assert session.finish() == -signal.SIGTERM and has_text("saved", "done\n")
    assert time.monotonic() - began >= 3
    beats = os.path.getsize("beats")
    time.sleep(0.3)
    assert os.path.getsize("beats") == beats


def test_a_stop_waits_for_a_helper_that_cleans_up():
    helper = "trap 'sleep 0.5; echo done > cleaned; exit' HUP; echo up; while :; do sleep 0.1; done"
    session = Session("sh", "-c", f"({helper}) & wait")
    session.expect(b"up")
    began = time.monotonic()
    session.process.terminate()
    assert session.finish() == -signal.SIGTERM and has_text("cleaned", "done\n")
    assert time.monotonic() - began < 2.5


def test_the_program_is_hung_up_on_if_letters_is_killed():
    # The job has the foreground, so the closing of the terminal wouldn't tell the shell.
    session = Session("bash", "-mc", "trap 'echo told > killed' HUP; sh -c 'echo up; sleep 1'; sleep 1")
    session.expect(b"up")
    session.process.kill()
    session.wait_until(lambda: has_text("killed", "told\n"))


def test_a_terminal_that_never_answers():
    session = Session("--background", "black", "printf", "a", is_mute=True)
    assert session.finish() == 0 and session.output.endswith(b"\x1b[38;2;255;0;0ma\x1b[39m")


def test_a_large_paste_into_a_slow_program():
    paste = b"a line of text\n" * 100_000
    session = Session("sh", "-c", f"stty raw -echo; echo up; sleep 1; head -c {len(paste)} | md5sum")
    session.expect(b"up")
    session.to_send += paste
    assert session.finish() == 0 and hashlib.md5(paste).hexdigest().encode() in session.text()


def test_large_output_arrives_whole():
    lines = b"a quick brown fox jumps over the lazy dog\n" * 200_000
    with open("lines", "wb") as file:
        file.write(lines)
    session = Session("cat", "lines")
    assert session.finish() == 0 and session.text() == lines.replace(b"\n", b"\r\n")


def test_a_slow_terminal_gets_the_last_output():
    session = Session("seq", "20000")
    while session.process.poll() is None:
        session.pump()
        time.sleep(0.3 if b"16000" in session.output else 0)
    assert session.finish() == 0
    assert session.text() == b"".join(b"%d\r\n" % number for number in range(1, 20001))


def test_binary_output():
    with open("noise", "wb") as file:
        file.write(random.Random(1).randbytes(1 << 20))
    assert Session("cat", "noise").finish() == 0


for name, test in list(globals().items()):
    if name.startswith("test_") and re.search("|".join(sys.argv[1:]), name):
        began = time.monotonic()
        test()
        print(f"{name}: {time.monotonic() - began:.1f} s", flush=True)
