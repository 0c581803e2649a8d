# Notes

## Open questions about the spec
- The spec speaks of a supplied table, and none came with it. So the program has one built in, and
  takes another in the same format.
- The spec doesn't say whose clock a plain "4 pm" is on. It's taken as the writer's.
- A message has a date but no time of day. So "tomorrow" counts from that date even in "tomorrow at
  9 am your time", and "in two hours" isn't read.

## Rules that must always hold
1. The two times that I'm shown are the same minute, by the offsets in force on the day I mentioned.
   If the table doesn't reach that day, I'm told so, and get no guess.
2. If my words could mean two things, I see both, and only I choose between them.
3. I'm told when a clock change skips or repeats the time, on my clock or on my reader's.
4. I'm warned when my weekday contradicts my date.
5. I'm warned when a meeting is on my weekend or my reader's, each by our own calendar.
6. A rewrite changes only that phrase, and what it writes has just the meaning that I chose.
7. What I typed isn't lost unless I say to discard it.
