#!/usr/bin/env python3
"""Types into the built program, $PROGRAM, on a pseudo-terminal, and checks what it saves."""
import datetime
import os
import time

from driver import FIND, HEADER, LETTER, QUIT, REWRITE, SAVE, WRITE_OUT, editor, read, type_until


def edit(body, keys, header=HEADER):
    """Types the keys at the end of a letter, saves it, and returns its body."""
    LETTER.write_text(header + body)
    with editor() as (program, keyboard):
        os.write(keyboard.fileno(), (keys + SAVE + QUIT).encode())
        while read(keyboard.fileno()):
            pass
        assert program.wait() == 0
    return LETTER.read_text().removeprefix(header)


def write_out(paragraph, copies, seconds):
    """Presses Ctrl-G on copies of a paragraph, checks the time taken, and returns what each became."""
    started = time.monotonic()
    body = edit(paragraph * copies, WRITE_OUT)
    taken = time.monotonic() - started
    assert taken < seconds, f"{taken:.1f} s for {paragraph!r}"
    first = body[: len(body) // copies]
    assert body == first * copies
    return first


def close_both(body):
    """Adds an A in one editor and a B in another, closes both terminals, and checks the file."""
    LETTER.write_text(HEADER + body)
    with editor() as (first, first_keys), editor() as (second, second_keys):
        type_until(first_keys.fileno(), "A", "unsaved")
        type_until(second_keys.fileno(), "B", "unsaved")
        first_keys.close()
        second_keys.close()
        first.wait(60)
        second.wait(60)
    letters = LETTER.read_text().split("\n===== My unsaved version =====\n")
    assert sorted(letters) == [f"{HEADER}{body}A", f"{HEADER}{body}B"]


def close_over(contents):
    """Adds an A, puts these bytes in the file, closes the terminal, and checks the file."""
    LETTER.write_text(HEADER + "Hello.")
    with editor() as (program, keyboard):
        type_until(keyboard.fileno(), "A", "unsaved")
        LETTER.write_bytes(contents)
        keyboard.close()
        program.wait(60)
    assert LETTER.read_bytes() == contents + f"\n===== My unsaved version =====\n{HEADER}Hello.A".encode()


IN_FULL = (
    "Tuesday 12 January 2027 at 4:00 pm Tel Aviv time (Tuesday 12 January 2027 at 7:00 am Denver time)"
)

assert edit("Dear Dana,", "\rIs next Tuesday at 4 pm good?" + REWRITE) == f"Dear Dana,\nIs {IN_FULL} good?"

# A letter of a megabyte, far longer than anyone's, with 15,000 phrases.
LONG = ("Thank you for the notes. " * 7 + "Is 3/4 at 9 good, or Monday, or 2-4 pm?\n\n") * 5000
assert edit(LONG + "Or next Tuesday at 4 pm", REWRITE) == f"{LONG}Or {IN_FULL}"

for body in ["Hello."] * 10 + [LONG]:
    close_both(body)

for copies in [1, 1_000_000]:
    close_over(b"caf\xe9" * copies)

# Half a megabyte that is one list, whose time and stated clock reach its last day.
LIST = "All times are Mountain. Tuesday at 4 pm, " + "Monday, 12-14 January, " * 20000 + "or "
assert edit(LIST + "Wednesday", REWRITE + "3") == f"{LIST}Wednesday 13 January 2027 (any time)"

# A quarter of a megabyte that is one list of numbers, whose month reaches back to its first.
NUMBERS = "1, 2, 3, 4, " * 20000
assert edit(NUMBERS + "or 5 March", REWRITE) == f"{NUMBERS}or 5 March"

# One sentence of 8,000 days that share months and times, and a weekday in all their weeks.
DAYS = "Monday, or " + "March 1, 9 or 17 at 8 am, April 2 or " * 2000
assert edit(DAYS + "12", REWRITE + "2") == f"{DAYS}Monday 12 April 2027 (any time)"

# One sentence of 10,000 phrases with moves, lengths and words that lists carry, whose verb is its first.
MIXED = "Move " + "from 4 to 2 on 1 June, after 4 pm on 2 June or 3 June, for a week from 4 June, " * 2500
assert edit(MIXED + "for a week from 5 June", REWRITE + "2") == f"{MIXED}for a week starting Saturday 5 June 2027"

# One sentence of 10,000 stretches with parts of the day, and counts of months.
PARTS = (
    "from 11 to 3 on 1 June in the morning, from 9 on 2 June at night until 5, a month from 3 or 4 June, "
    "5 June from 9 in the morning to 5 in the afternoon, "
) * 2500
assert edit(PARTS + "and then 6 June", REWRITE) == f"{PARTS}and then Sunday 6 June 2027"

# Counts that each lead to the next, and one that's followed by a long list with no date.
COUNTS = "a month from " * 20000 + NUMBERS + "and so on. "
assert edit(COUNTS + "6 June", REWRITE) == f"{COUNTS}Sunday 6 June 2027"

# Ctrl-T in the letter of a megabyte.
AT_FIVE = IN_FULL.replace("4:00 pm", "5:00 pm").replace("7:00 am", "8:00 am")
assert edit(LONG + "Or Tuesday at 11 am", FIND + "3") == f"{LONG}Or {AT_FIVE}"

# The longest range, with hours that last all day and 10,000 days off each.
DAYS_OFF = ", ".join(str(datetime.date(2040, 1, 1) + datetime.timedelta(2 * n)) for n in range(10000))
ALWAYS = "".join(f"{whose} hours: 00:00-24:00\n{whose} days off: {DAYS_OFF}\n" for whose in ["My", "Your"])
assert edit("March 1-31", FIND + "1\r", ALWAYS + HEADER).startswith("Monday 1 March 2027 at 9:00 am Tel Aviv")
assert edit("March 1-31", FIND + "\x1b[F\r", ALWAYS + HEADER).startswith("Wednesday 31 March 2027 at 11:30 pm")

# Ctrl-G on 20 KB, with and without a refusal in each paragraph.
PLAIN = "Thanks for the notes on the renewal. Can we talk Tuesday at 5 pm about them?\n\n"
REFUSING = "Can we talk Tuesday at 5 pm? I'm away February 1-3. Call at 4 pm about the notes.\n\n"
for paragraph in [PLAIN, REFUSING]:
    assert write_out(paragraph, 250, seconds=2) == paragraph.replace("Tuesday at 5 pm", AT_FIVE)

# Ctrl-G on one sentence of 20 KB that uses up its trials, which would take minutes if they didn't
# stop. The times from here on allow for a build that isn't optimized.
LINE = "- away February 1-3 (4 pm), due 20 January\n"
assert write_out(LINE, 465, seconds=10) == LINE.replace("20 January", "Wednesday 20 January 2027")

# Ctrl-G on a megabyte.
assert write_out(REFUSING, 12000, seconds=60) == REFUSING.replace("Tuesday at 5 pm", AT_FIVE)

# A megabyte of times whose clocks look like file names, in many sentences and in one. None is written.
ZONED = "Can we talk Tuesday at 5 pm America/New_York? Or Monday 5-6pm-ET?\n\n"
for paragraph, copies in [(ZONED, 15000), ("Tuesday 5pm-ET.let me know, ", 35000)]:
    assert write_out(paragraph, copies, seconds=60) == paragraph
