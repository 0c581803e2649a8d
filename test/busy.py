#!/usr/bin/env python3
"""Sends the built program keys faster than it can read the letter, and checks that none is lost."""
import os
import signal
import time

from driver import HEADER, LETTER, QUIT, SAVE, editor, read, send, type_until

PARAGRAPH = "Thanks for the notes on the renewal. Can we talk Tuesday at 5 pm about them?\n\n"
MINE = "MY OWN WORDS. "


def as_keys(text):
    return text.replace("\n", "\r")


def stop(program, keyboard, how):
    """Sends the signal, or closes the terminal if it's None, and returns the body that's saved."""
    if how is None:
        keyboard.close()
    else:
        program.send_signal(how)
        while read(keyboard.fileno()):
            pass
    program.wait(60)
    return LETTER.read_text().removeprefix(HEADER)


def stop_after(body, keys, seconds, how):
    """Types my own words and then the keys, and stops the program that many seconds later."""
    LETTER.write_text(HEADER + body)
    with editor() as (program, keyboard):
        type_until(keyboard.fileno(), MINE, "unsaved")
        send(keyboard.fileno(), keys, seconds)
        return stop(program, keyboard, how)


def paste(text):
    """Checks that an empty letter takes the text as plain keys, and saves it, within ten seconds."""
    LETTER.write_text(HEADER)
    with editor() as (program, keyboard):
        started = time.monotonic()
        send(keyboard.fileno(), as_keys(text) + SAVE + QUIT)
        while read(keyboard.fileno()):
            pass
        taken = time.monotonic() - started
        assert taken < 10, f"{taken:.1f} s for {text[:80]!r}"
        assert program.wait() == 0 and LETTER.read_text() == HEADER + text


for how in [None, signal.SIGTERM]:
    assert stop_after(PARAGRAPH * 250, as_keys(PARAGRAPH * 25), 2, how) == PARAGRAPH * 250 + MINE + PARAGRAPH * 25

paste(PARAGRAPH * 250)
