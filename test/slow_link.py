"""Runs a command on a pseudo-terminal, and passes its output on at 1 Mbit/s, queueing the rest."""
import fcntl
import os
import pty
import select
import sys
import termios
import time
import tty

size = fcntl.ioctl(0, termios.TIOCGWINSZ, bytes(8))
pid, master = pty.fork()
if pid == 0:
    fcntl.ioctl(0, termios.TIOCSWINSZ, size)
    os.execvp(sys.argv[1], sys.argv[1:])

tty.setraw(0)
queue = bytearray()
while True:
    ready = select.select([0, master], [], [], 0 if queue else None)[0]
    if 0 in ready:
        os.write(master, os.read(0, 1 << 16))
    if master in ready:
        queue += os.read(master, 1 << 16)
    else:
        sent = os.write(1, queue[:1250])
        del queue[:sent]
        time.sleep(sent * 8 / 1_000_000)
