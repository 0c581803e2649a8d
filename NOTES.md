# Notes

## Open questions about the spec
None.

## Rules that must always hold
1. The two times that I'm shown are the same minute, by the offsets in force on the day I mentioned.
   If the table doesn't reach that day, I'm told so, and get no guess.
2. If my words could mean two things, I see both, and only I choose between them.
3. I'm told when a clock change skips or repeats the time, on my clock or on my reader's.
4. I'm warned when my weekday contradicts my date.
5. I'm warned when a meeting is on my weekend or my reader's, on a day off or outside our hours, each by our own
   clock and calendar. It's never shown as clear.
6. A time that a day takes from its list gets the same warnings as one that I wrote beside it.
7. If the time beside a part of the day can be in that part, it's offered there.
8. A time that I've followed with another clock's name isn't shown as clear on my clock just because a mark
   touches that name.
9. A rewrite, by Ctrl-R, Ctrl-T or Ctrl-G, changes no text outside the phrases that it writes. It never changes a
   file name, a reference, an address or a link, and never leaves a piece of the old date behind.
10. What it writes means just the meaning or the slot that I chose, or for Ctrl-G, just what the phrase's card showed
    when I pressed the key.
11. Rewriting a phrase that has one meaning never takes a meaning away from another phrase, and a date isn't
    rewritten while another day is read only through it.
12. One Ctrl-Z after Ctrl-G brings back the whole letter as it was.
13. Ctrl-T offers only times at which we're both at work, by that day's offsets, and passes over none that
    its rules would list.
14. What I typed isn't lost unless I say to discard it, however busy the editor is.
15. A save never destroys anything in the file that this editor hasn't read or written, unless I press Ctrl-O.
    No ordinary typing does, and no paste of text.

## Other rules
These are the ones that neither SPEC.md nor README.md gives.

### The header
- A letter has a date but no time of day, and keeps that date when it's opened again later. So "tomorrow" counts
  from it even in "tomorrow at 9 am your time", and "in two hours" isn't read.
- Hours in the header have two digits each, so "9:00-17:00" is reported. So is a line with nothing after
  its colon. Days off may overlap, and be in any order.
- A line of hours or days off that isn't used is reported before any other fault of the header.
- If we're both in one place, each keeps their own hours and days off, and a warning that we'd both get is
  given once.

### Days
- "Next Tuesday" has one meaning only if a whole Saturday and Sunday come first. Otherwise it's also
  the Tuesday after. "Last Tuesday" is the mirror of that.
- On that weekday itself, a plain weekday is today or in a week. "This Tuesday"
  may also be one that has gone by this week.
- "Tuesday next week" is offered for weeks that start on Monday and on Sunday.
- A date with no year or month is the coming one, and also the one just gone if that's nearer. A
  weekday that fits the nearer one rules out the other.
- "3/4" is offered in both orders, wherever the parties are. A two-digit year is the one within 50 years.
  After a month's name it needs an apostrophe, so Ctrl-R refuses the date of "12 Jan 28".
- The 2000 of "12 January, 2000 units" is a count, but a number from 2001 to 2099 there is the year.
- A weekday is checked against the date beside it, even across a part of the day, "next week", "on" or
  a colon. With a dash between them, they're two days.
- A contradiction is offered by its date, with the warning, and as the nearest day with that weekday.
- A day that can't be worked out gives a plain weekday no week, but one whose time is flagged does.
- If any meaning of a phrase can't be worked out, none is shown. Phrases such as "every Tuesday" and "the
  following day" are flagged, and not guessed. So are "a few days from now", "a week tomorrow", "Tuesday
  next month" and "Good Friday", in which a part would pass for the whole, and a day that's counted
  from "Tuesday week", "tonight", "the day after tomorrow" or "11 or 12 January".
- Other phrases that go by "for two weeks from Monday" get both its days, and not its count. Its Monday
  isn't a plain weekday.
- A day with no time and no clock is shown as the hours that the writer's day spans for the reader, and is
  rewritten as one date. It begins and ends as a day on a named clock does.
- Both ends of a range are in one year, and it's offered for each year that either end would be. A
  weekday at either end is checked, and a clock after it belongs to both.

### Lists
- A listed number may have its own weekday, which is checked, or its own year or "of next month", which
  stands. It takes a month from a range or from "1/12" as from any date.
- A number is taken for an hour after "at", unless that's "look at", and in "or after 5" or "and 3 or
  4 pm". The 6 of "January 5 or 6 in the evening" is a day.
- A time that a day takes from its list brings its "before" or "after", its part of the day unless the
  day has its own, and any time in brackets that has no date. It's also offered on the day's own clock,
  as is the time in brackets. The day's own part is beside a stretch's start if the day is listed before
  the stretch, and beside its end otherwise.
- In "after 4 pm on Monday or Tuesday", the "after" isn't part of Monday's phrase, so Ctrl-R leaves it
  before Monday's date. Tuesday is then offered both with the word and without. "How about" and "what
  about" bring no word.
- Two dates that are written in full with "to" between them take no time from a list.

### Times
- A time with no am or pm is offered in both halves of the day, unless it has a leading zero or a
  part of the day such as "morning". Midnight and 12 am are offered at both ends of the day.
- A single time before noon that's given with an evening or a night is offered on the next day too, even
  in "tonight at 2 in the morning".
- "20 to 4" and "ten to four" are offered as a stretch and as minutes to the hour, but "at ten to four"
  is only minutes. "Ten after four" is a time only after "at".
- A time with no day takes the day that it's listed with, or is flagged and offered on both ends if that's a range.
  If it's listed with none, it's flagged, and offered on the last day mentioned, the next one in its sentence and
  the letter's date. A range gives its two ends there too.
- A time that has a clock and no day is also offered a day earlier or later, if it's then the time just
  before or after it in its sentence, or that of the nearest phrase on either side that has a day. Either
  time of a move counts. One in brackets that differs is also offered on the day that's nearest.
- A time in brackets with its own clock, right after a phrase, is checked against it, and is replaced
  with it by a rewrite. Where they agree, the phrase has the warnings of both.

### Stretches and moves
- A stretch that leaves out an am or pm lasts at most 12 hours, unless it has a 24-hour time and stays
  in one day.
- The minute at which a stretch ends isn't part of it.
- "Tuesday in the morning" is a named morning, and "3 in the morning on Tuesday" isn't. A stretch that ends
  at midnight on a named morning ends as that day begins. One whose start is in a named morning that
  comes before it, as in "Tuesday morning from 9 to 2 am", starts on that day.
- After "from" or "between", a stretch's day may stand between its times if a part of the day does too, as
  in "from 9 tomorrow morning until 5". An end that has a day of its own is another phrase.
- A part that doesn't fit its own time doesn't go to one that's in a part already, and so narrows nothing.
- For an end at 12 in the morning, a start is a pm if it's written as one, is a 24-hour time or has a part of
  the day that offers it as one. So "from 9 to 12 in the morning" is only 9 am to noon.
- An evening after a stretch adds no next day if the start has another part, as in "from 5 in the morning
  to 9 in the evening".
- If parts of the day make both ends the same time, as in "from 9 am to 9 tomorrow morning", the stretch
  lasts 24 hours.
- A move's times may be more than 12 hours apart if each has its am or pm or a part of the day, even one that
  narrows nothing, or can only be a 24-hour time. A part narrows only the time that it's beside, so "from 2
  to 11 tomorrow morning" may be from 2 pm to 11 am. Two times in brackets after a move are checked against
  it as a move. The old time may begin with its day, as in "from Tuesday at 4 pm to 2 pm".

### Clocks
- Words after a time that may begin a clause, as in "at 4 pm Denver will call" and "at 4 pm, your time
  is valuable", offer both that clock and the writer's. A rewrite keeps them unless the chosen time
  depends on them.
- An abbreviation is offered for every place that uses it.
- An offset runs from UTC-12 to UTC+14. One that can't be read, as in "UTC+5.5" or "EST+1", is flagged.
- The dash in "16:00:00-07:00" is an offset's sign, and the 16:00 of "14:00 UTC-16:00 UTC" isn't read.
- "All times are local" and "all times are yours" offer the reader's clock.

### Sentences
- A sentence with a common past-tense word, such as "was", "spoke", "missed", "received", "emailed" or
  "began", also offers the day just gone. So does "last Friday the 8th".
- A week, month, year or place that's named elsewhere in the sentence is also offered for a phrase
  that leaves its own out. If that's a clock that the table lacks, such as "Lisbon time", the time is
  warned of. A bare "Lisbon" or "HKT" counts only just after the time.
- A title's full stop ends no sentence whatever its capitals, but that of "200 ms." does.

### Cards and Ctrl-R
- A card that doesn't fit is cut short. If it has one meaning, its warnings then go above its times.
- In the dialog, a number chooses its meaning at once, unless it begins a longer one. So among 12
  meanings, 1 waits for another digit or for Enter.
- A rewrite gives the writer's time and then the reader's, even if the phrase named a third clock. It
  writes "noon" and "00:30" in place of 12:00 pm and 12:30 am, and adds the offset to a repeated time.
- A day on an abbreviation is rewritten with the name of a place that uses it, ours if one does, or
  with an offset if it's out of season.

### Ctrl-G
- Ctrl-G writes its phrases all at once, so a date goes together with the days that are read through it.
- A phrase is already written out if Ctrl-R would give it the same words for one of its meanings, however
  they're spaced. So a red one never is, nor a listed day that still needs its "(any time)".
- If two green phrases can each be written but not both, as in "Monday or at 5 pm", Ctrl-G writes one of them.
- A phrase that Ctrl-G leaves may gain a meaning, as after Ctrl-R, and is only counted. If there are then more
  phrases to write out than it left, as the 12 of "Monday or 12" becomes a day, the notice adds that it changed
  how another phrase is read.
- After Ctrl-G with nothing left, a cursor at the very start of a phrase stays there, as does one inside a
  phrase that didn't change.

### Ctrl-T
- Ctrl-T's 14 days are 14 times 24 hours, and a slot that starts just that far away counts. The nearest slots
  needn't be in a day's part. A night's slots are those of its own date, before 6 am or from 4 pm on.
- Ctrl-T takes "before 4 pm" or "after 4 pm" as the single time 4 pm. It keeps words that may not be a clock,
  as in "at 4 pm Denver will call", just if Ctrl-R would for the meaning that I chose.
- If Ctrl-T has at most five slots and would refuse each, it says why at once, and lists none. Otherwise a
  slot is refused when it's chosen.
- For a day that's beyond the table, Ctrl-T lists any slots in the table that are near enough. If there are
  none, it also says that the table doesn't cover that day.

### Saving
- K and Ctrl-O go by what the file holds when they're pressed. K leaves the cursor at its place in my letter,
  and Esc goes back to typing even if I was quitting.
