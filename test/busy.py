#!/usr/bin/env python3
"""Sends the built program keys faster than it can read the letter, and checks that none is lost."""
import contextlib
import os
import signal
import time

from driver import HEADER, LETTER, QUIT, SAVE, WRITE_OUT, editor, read, send, type_until

PARAGRAPH = "Thanks for the notes on the renewal. Can we talk Tuesday at 5 pm about them?\n\n"
MINE = "MY OWN WORDS. "


def as_keys(text):
    return text.replace("\n", "\r")


def stop(program, keyboard, how):
    """Sends the signal, or closes the terminal if it's None, and returns the body that's saved."""
    if how is None:
        keyboard.close()
    else:
        program.send_signal(how)
        while read(keyboard.fileno()):
            pass
    program.wait(60)
    return LETTER.read_text().removeprefix(HEADER)


def stop_after(body, keys, seconds, how):
    """Types my own words and then the keys, and stops the program that many seconds later."""
    LETTER.write_text(HEADER + body)
    with editor() as (program, keyboard):
        type_until(keyboard.fileno(), MINE, "unsaved")
        send(keyboard.fileno(), keys, seconds)
        return stop(program, keyboard, how)


def paste(text):
    """Checks that an empty letter takes the text as plain keys, and saves it, within ten seconds."""
    LETTER.write_text(HEADER)
    with editor() as (program, keyboard):
        started = time.monotonic()
        send(keyboard.fileno(), as_keys(text) + SAVE + QUIT)
        while read(keyboard.fileno()):
            pass
        taken = time.monotonic() - started
        assert taken < 10, f"{taken:.1f} s for {text[:80]!r}"
        assert program.wait() == 0 and LETTER.read_text() == HEADER + text


for how in [None, signal.SIGTERM]:
    assert stop_after(PARAGRAPH * 250, as_keys(PARAGRAPH * 25), 2, how) == PARAGRAPH * 250 + MINE + PARAGRAPH * 25

for text in [PARAGRAPH * 250, PARAGRAPH.replace("\n", " ") * 250, "שלום Zoë, 日本 on Monday. " * 625]:
    paste(text)

# Whatever it's busy with, and however it's stopped, the keys before and behind that work are kept.
LONG = PARAGRAPH * 5000
for how in [None, signal.SIGTERM, signal.SIGHUP, signal.SIGINT]:
    for work, done in [("x", "x"), ("x" * 500 + "\x7f" * 500, ""), (WRITE_OUT, ""), ("\x1b[200~x\x1b[201~", "x")]:
        LETTER.write_text(HEADER + LONG)
        with editor() as (program, keyboard):
            send(keyboard.fileno(), MINE + work, 0.1)
            send(keyboard.fileno(), "ac\x1b[Db", 0.2)
            assert stop(program, keyboard, how).endswith(f"them?\n\n{MINE}{done}abc"), (how, work)

# A signal in the middle of a paste keeps the start of it, with no gap.
LETTER.write_text(HEADER)
with editor() as (program, keyboard):
    type_until(keyboard.fileno(), MINE, "unsaved")
    numbers = "".join(f"{n} " for n in range(4000))
    send(keyboard.fileno(), numbers[:-1000])
    program.terminate()
    with contextlib.suppress(OSError):  # It may have gone already.
        os.write(keyboard.fileno(), numbers[-1000:].encode())
    program.wait(60)
    saved = LETTER.read_text()
    assert saved.startswith(HEADER + MINE) and (HEADER + MINE + numbers).startswith(saved)

# A signal saves the letter even if the terminal has stopped taking output.
LETTER.write_text(HEADER + PARAGRAPH * 250)
with editor() as (program, keyboard):
    for _ in range(100):
        os.write(keyboard.fileno(), b"\x0c")  # Ctrl-L draws the whole screen again.
        time.sleep(0.01)
    os.write(keyboard.fileno(), MINE.encode())
    time.sleep(0.2)
    program.terminate()
    deadline = time.monotonic() + 20
    while not LETTER.read_text().endswith(MINE):
        assert time.monotonic() < deadline, "the letter wasn't saved"
        time.sleep(0.1)
