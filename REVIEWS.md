# Reviews

## 7 January 2027, at 222bf7e
I tried about 350 everyday sentences, text that only looks like a date, quoted and merged letters, odd headers,
undo around Ctrl-G, keys in dialogs, tiny windows, 20 KB schedules, and saves through a link, into a missing
folder and over a changed file. Nothing panicked on 870,000 generated letters or in 150 sessions of random keys.
I saw no wrong conversion or failed undo, and no save lost text except as in question 1.

### Bugs, worst first
Each was seen in the built program. The letter is from Tel Aviv to Denver and dated 2027-01-07, and ⏎ is a line
break. In each, the phrase is green, and Ctrl-G writes it with no notice but its counts.

**1. "Mr.", "e.g." or a list's "1." hides the rest of the sentence.** A clock that's named in the sentence must
also be offered, as must the day just gone after "spoke" (NOTES.md). Without the "Mr.", or with "-" for "1.",
both clocks are offered.

| Input | Right answer | What it wrote |
|-|-|-|
| In Denver time, can you meet Mr. Cohen on Tuesday at 5 pm? | Offer 5 pm in Denver too | 5:00 pm Tel Aviv time, which is 8:00 am in Denver |
| Pick a slot in your time, e.g. Tuesday at 5 pm. | The same | The same |
| Options (Mountain time):⏎1. Tuesday at 5 pm | The same | The same |
| We spoke to Dr. Levi on Monday. | Offer 4 January too | Monday 11 January 2027 |

**2. Addresses, links, file names and reference numbers are rewritten.** They aren't dates, and should stay as
they are. One Ctrl-G breaks them wherever they are in the letter, even out of sight.

| Input | What it wrote |
|-|-|
| Invoice INV-2027-01-12 is in report-2027-01-12.pdf. | Invoice INV-Tuesday 12 January 2027 is in report-Tuesday 12 January 2027.pdf. |
| Write to monday@example.com. | Write to Monday 11 January 2027@example.com. |
| See https://example.com/tuesday | See https://example.com/Tuesday 12 January 2027 |
| We use Monday.com. | We use Monday 11 January 2027.com. |

**3. Everyday past-tense sentences get a future date.** A common past-tense word must also offer the day just gone
(NOTES.md), as "I called on Monday" does.

| Input | Right answer | What it wrote |
|-|-|-|
| We received your payment on Monday. | Offer 4 January too | Monday 11 January 2027 |
| I emailed you on Tuesday. | Offer 5 January too | Tuesday 12 January 2027 |
| Your contract began on 1 March. | Offer 1 March 2026 too | Monday 1 March 2027 |

**4. A length of time is replaced with one day.** The length and its start are lost. SPEC.md never lets a second
meaning be silently settled, and "for two weeks from 11 January" is rightly left for the writer.

| Input | What it wrote |
|-|-|
| I'm away for the two weeks from 11 January. | I'm away for the Monday 25 January 2027. |
| I'm away for about two weeks from 11 January. | I'm away for about Monday 25 January 2027. |
| Payment is due within 30 days after 12 January. | Payment is due within Thursday 11 February 2027. |
| We had 3 outages in 4 days. | We had 3 outages on Monday 11 January 2027. |

**5. Part of a day passes for the whole.** The wrong date is written, and the rest is left beside it. Each
should be read whole or flagged, by rule 6 and by NOTES.md's rules on a week or month that's named elsewhere and
on "every Tuesday".

| Input | Right answer | What it wrote |
|-|-|-|
| Can we talk Tuesday at 5 pm the week after next? | 19 January, or a flag | Tuesday 12 January 2027 at 5:00 pm … the week after next? |
| Tuesday 19 works for me. | 19 January | Tuesday 12 January 2027 19 works for me. |
| In February, can we talk Tuesday? | Offer February, or a flag | In February, can we talk Tuesday 12 January 2027? |
| We signed a week ago today. | 31 December | We signed Thursday 31 December 2026 Thursday 7 January 2027. |
| It ships in a week and a half. | A flag | It ships on Thursday 14 January 2027 and a half. |
| We meet on the 2nd Tuesday of each month. | A flag, as with "second" | … the 2nd Tuesday 12 January 2027 of each month. |
| We meet every Monday and Wednesday at 5 pm. | Flag both days | … every Monday and Wednesday 13 January 2027 at 5:00 pm … |

**6. A phrase takes words from another sentence, line or number.** It makes a date that the writer never gave,
and the rewrite deletes the full stop or the line break.

| Input | Right answer | What it wrote |
|-|-|-|
| The call is at 5 p.m. On Tuesday I'm away. | A time with no day, and a day | The call is on Tuesday 12 January 2027 at 5:00 pm … I'm away. |
| We meet on 12 Jan. At 5 pm on Wednesday we eat. | 5 pm is Wednesday's | We meet on Tuesday 12 January 2027 at 5:00 pm … on Wednesday 13 January 2027 we eat. |
| Kickoff in March⏎2. Review | No date | Kickoff in Tuesday 2 March 2027. Review |
| Meet in room 4⏎March 10 works. | 10 March | Meet in room Thursday 4 March 2027 10 works. |
| Come on January 12, 1600 Broadway, Denver. | Tuesday 12 January 2027 | Come on Wednesday 12 January 1600 Broadway, Denver. |

**7. A clock that's named right after the time is ignored.** Each is written as "5:00 pm Tel Aviv time", with
the clock's words left after it.

| Input | Right answer |
|-|-|
| Tuesday at 5 pm Lisbon works for me. | A warning, as for "Tuesday at 5 pm Lisbon." NOTES.md says that a bare "Lisbon" counts just after the time |
| Can we talk Tuesday at 5 pm east coast time? | A warning or a flag, as for "lisbon time" |
| Can we talk Tuesday at 5 pm on your clock? | Offer Denver's clock, as "on your side" does. So too for "where you are" |

**8. A slip in the header silently drops a day off.** After the Date: line, put `Your days off 2027-01-12`, with
no colon. README.md says that a malformed line is reported by name, and no phrase is shown. Nothing is reported:
"Can we talk Tuesday at 5 pm?" is green, and Ctrl-T offers that day (rules 13 and 14). Ctrl-G also turns the line's
date into "Tuesday 12 January 2027". The same happens to a correct line that comes after `Subject: Renewal`.

### For the owner to decide
These follow the documents, and could still hurt a user.
1. Ctrl-S asks if the file has changed, and a plain R answers. Someone who saves and types on, with " dear",
   destroys the other version for good. Should R need confirming? K, Ctrl-Z and Ctrl-S also drops it unasked.
2. Should Ctrl-G skip quoted text? Under "On Mon, 4 Jan 2027, Dana wrote:", it turns her "> Can we talk today at
   5 pm?" into 7 January, on the writer's clock.
3. Should Ctrl-G leave a phrase that an earlier sentence may bear on? "Everything is in Mountain time. Can we talk
   Tuesday at 5 pm?" gets Tel Aviv's clock, and "I land on 1 February. Can we meet on Tuesday?" gets 12 January.
4. From Denver to Tel Aviv, "Thursday 14 January in the evening" is green, though all of that evening is on Friday,
   the reader's weekend. Should a day's part count for that warning?
5. "Tuesday at 1700 UTC" is a green day whose time isn't read. Ctrl-G says "Left for you: 0", and converts nothing.
   Should an unread time beside a day be flagged?
6. Ctrl-T tells you to check only a kept "after" or "before". It says nothing of the "until" in "Not until 4 pm on
   Tuesday", or of the "or afternoon" that it leaves from "Tuesday morning or afternoon". Should it?
7. A rewrite may take a warning from another phrase, since only meanings are compared. In "Wednesday until at 5 pm
   or February 1-3", Ctrl-G removes the 5 pm's warning that it has no day, and doesn't say so. I found no
   everyday sentence that does this. Should warnings be compared too?
