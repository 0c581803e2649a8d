"""Runs the built program, $PROGRAM, on a pseudo-terminal."""
import contextlib
import fcntl
import os
import pathlib
import pty
import select
import signal
import struct
import subprocess
import termios
import time

HEADER = "From: Tel Aviv\nTo: Denver\nDate: 2027-01-07\n\n"
LETTER = pathlib.Path("letter.txt")
REWRITE, WRITE_OUT, FIND, SAVE, QUIT = "\x12", "\x07", "\x14", "\x13", "\x11"


def read(keyboard):
    """Returns the program's next output, which is empty once it has closed the terminal."""
    assert select.select([keyboard], [], [], 60)[0], "the program stopped answering"
    try:
        return os.read(keyboard, 65536)
    except OSError:
        return b""


def type_until(keyboard, keys, expected):
    """Types the keys, and reads the program's output until it has the expected text."""
    os.write(keyboard, keys.encode())
    screen = b""
    while expected.encode() not in screen:
        output = read(keyboard)
        assert output, screen
        screen += output


def send(keyboard, keys, seconds=0):
    """Sends the keys as fast as they're taken, and then waits, reading the output all the while."""
    rest = keys.encode()
    while rest:
        readable, writable, _ = select.select([keyboard], [keyboard], [], 60)
        assert readable or writable, "the program stopped taking keys"
        if readable:
            assert read(keyboard)
        if writable:
            rest = rest[os.write(keyboard, rest[:2048]) :]
    end = time.monotonic() + seconds
    while (left := end - time.monotonic()) > 0:
        if select.select([keyboard], [], [], left)[0]:
            assert read(keyboard)


def heed_signals():
    """A script that's run in the background may ignore these, and the program would then too."""
    for each in [signal.SIGHUP, signal.SIGINT]:
        signal.signal(each, signal.SIG_DFL)


@contextlib.contextmanager
def editor():
    """Opens the letter on a terminal of its own, and gives the program and its keyboard."""
    keyboard, terminal = pty.openpty()
    fcntl.ioctl(terminal, termios.TIOCSWINSZ, struct.pack("4H", 24, 80, 0, 0))
    program = subprocess.Popen(
        [os.environ["PROGRAM"], LETTER], stdin=terminal, stdout=terminal, preexec_fn=heed_signals
    )
    os.close(terminal)
    with open(keyboard, "rb", buffering=0) as handle:
        try:
            type_until(keyboard, "", "Letter")
            yield program, handle
        finally:
            program.kill()
