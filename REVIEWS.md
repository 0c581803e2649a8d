# Reviews
Each review describes the commit that it names. "Known limits" in README.md has the kinds of fault that remain.

## 7 January 2027, at 222bf7e
I tried about 350 everyday sentences, text that only looks like a date, quoted and merged letters, odd headers,
undo around Ctrl-G, keys in dialogs, tiny windows, 20 KB schedules, and saves through a link, into a missing
folder and over a changed file. Nothing panicked on 870,000 generated letters or in 150 sessions of random keys.
I saw no wrong conversion or failed undo, and no save lost text except as in question 1.

### Bugs, worst first
Each was seen in the built program. The letter is from Tel Aviv to Denver and dated 2027-01-07, and ⏎ is a line
break. In each, the phrase is green, and Ctrl-G writes it with no notice but its counts.

**1. "Mr.", "e.g." or a list's "1." hides the rest of the sentence.** A clock that's named in the sentence must
also be offered, as must the day just gone after "spoke" (NOTES.md). Without the "Mr.", or with "-" for "1.",
both clocks are offered.

| Input | Right answer | What it wrote |
|-|-|-|
| In Denver time, can you meet Mr. Cohen on Tuesday at 5 pm? | Offer 5 pm in Denver too | 5:00 pm Tel Aviv time, which is 8:00 am in Denver |
| Pick a slot in your time, e.g. Tuesday at 5 pm. | The same | The same |
| Options (Mountain time):⏎1. Tuesday at 5 pm | The same | The same |
| We spoke to Dr. Levi on Monday. | Offer 4 January too | Monday 11 January 2027 |

**2. Addresses, links, file names and reference numbers are rewritten.** They aren't dates, and should stay as
they are. One Ctrl-G breaks them wherever they are in the letter, even out of sight.

| Input | What it wrote |
|-|-|
| Invoice INV-2027-01-12 is in report-2027-01-12.pdf. | Invoice INV-Tuesday 12 January 2027 is in report-Tuesday 12 January 2027.pdf. |
| Write to monday@example.com. | Write to Monday 11 January 2027@example.com. |
| See https://example.com/tuesday | See https://example.com/Tuesday 12 January 2027 |
| We use Monday.com. | We use Monday 11 January 2027.com. |

**3. Everyday past-tense sentences get a future date.** A common past-tense word must also offer the day just gone
(NOTES.md), as "I called on Monday" does.

| Input | Right answer | What it wrote |
|-|-|-|
| We received your payment on Monday. | Offer 4 January too | Monday 11 January 2027 |
| I emailed you on Tuesday. | Offer 5 January too | Tuesday 12 January 2027 |
| Your contract began on 1 March. | Offer 1 March 2026 too | Monday 1 March 2027 |

**4. A length of time is replaced with one day.** The length and its start are lost. SPEC.md never lets a second
meaning be silently settled, and "for two weeks from 11 January" is rightly left for the writer.

| Input | What it wrote |
|-|-|
| I'm away for the two weeks from 11 January. | I'm away for the Monday 25 January 2027. |
| I'm away for about two weeks from 11 January. | I'm away for about Monday 25 January 2027. |
| Payment is due within 30 days after 12 January. | Payment is due within Thursday 11 February 2027. |
| We had 3 outages in 4 days. | We had 3 outages on Monday 11 January 2027. |

**5. Part of a day passes for the whole.** The wrong date is written, and the rest is left beside it. Each
should be read whole or flagged, by rule 6 and by NOTES.md's rules on a week or month that's named elsewhere and
on "every Tuesday".

| Input | Right answer | What it wrote |
|-|-|-|
| Can we talk Tuesday at 5 pm the week after next? | 19 January, or a flag | Tuesday 12 January 2027 at 5:00 pm … the week after next? |
| Tuesday 19 works for me. | 19 January | Tuesday 12 January 2027 19 works for me. |
| In February, can we talk Tuesday? | Offer February, or a flag | In February, can we talk Tuesday 12 January 2027? |
| We signed a week ago today. | 31 December | We signed Thursday 31 December 2026 Thursday 7 January 2027. |
| It ships in a week and a half. | A flag | It ships on Thursday 14 January 2027 and a half. |
| We meet on the 2nd Tuesday of each month. | A flag, as with "second" | … the 2nd Tuesday 12 January 2027 of each month. |
| We meet every Monday and Wednesday at 5 pm. | Flag both days | … every Monday and Wednesday 13 January 2027 at 5:00 pm … |

**6. A phrase takes words from another sentence, line or number.** It makes a date that the writer never gave,
and the rewrite deletes the full stop or the line break.

| Input | Right answer | What it wrote |
|-|-|-|
| The call is at 5 p.m. On Tuesday I'm away. | A time with no day, and a day | The call is on Tuesday 12 January 2027 at 5:00 pm … I'm away. |
| We meet on 12 Jan. At 5 pm on Wednesday we eat. | 5 pm is Wednesday's | We meet on Tuesday 12 January 2027 at 5:00 pm … on Wednesday 13 January 2027 we eat. |
| Kickoff in March⏎2. Review | No date | Kickoff in Tuesday 2 March 2027. Review |
| Meet in room 4⏎March 10 works. | 10 March | Meet in room Thursday 4 March 2027 10 works. |
| Come on January 12, 1600 Broadway, Denver. | Tuesday 12 January 2027 | Come on Wednesday 12 January 1600 Broadway, Denver. |

**7. A clock that's named right after the time is ignored.** Each is written as "5:00 pm Tel Aviv time", with
the clock's words left after it.

| Input | Right answer |
|-|-|
| Tuesday at 5 pm Lisbon works for me. | A warning, as for "Tuesday at 5 pm Lisbon." NOTES.md says that a bare "Lisbon" counts just after the time |
| Can we talk Tuesday at 5 pm east coast time? | A warning or a flag, as for "lisbon time" |
| Can we talk Tuesday at 5 pm on your clock? | Offer Denver's clock, as "on your side" does. So too for "where you are" |

**8. A slip in the header silently drops a day off.** After the Date: line, put `Your days off 2027-01-12`, with
no colon. README.md says that a malformed line is reported by name, and no phrase is shown. Nothing is reported:
"Can we talk Tuesday at 5 pm?" is green, and Ctrl-T offers that day (rules 13 and 14). Ctrl-G also turns the line's
date into "Tuesday 12 January 2027". The same happens to a correct line that comes after `Subject: Renewal`.

### For the owner to decide
These follow the documents, and could still hurt a user.
1. Ctrl-S asks if the file has changed, and a plain R answers. Someone who saves and types on, with " dear",
   destroys the other version for good. Should R need confirming? K, Ctrl-Z and Ctrl-S also drops it unasked.
2. Should Ctrl-G skip quoted text? Under "On Mon, 4 Jan 2027, Dana wrote:", it turns her "> Can we talk today at
   5 pm?" into 7 January, on the writer's clock.
3. Should Ctrl-G leave a phrase that an earlier sentence may bear on? "Everything is in Mountain time. Can we talk
   Tuesday at 5 pm?" gets Tel Aviv's clock, and "I land on 1 February. Can we meet on Tuesday?" gets 12 January.
4. From Denver to Tel Aviv, "Thursday 14 January in the evening" is green, though all of that evening is on Friday,
   the reader's weekend. Should a day's part count for that warning?
5. "Tuesday at 1700 UTC" is a green day whose time isn't read. Ctrl-G says "Left for you: 0", and converts nothing.
   Should an unread time beside a day be flagged?
6. Ctrl-T tells you to check only a kept "after" or "before". It says nothing of the "until" in "Not until 4 pm on
   Tuesday", or of the "or afternoon" that it leaves from "Tuesday morning or afternoon". Should it?
7. A rewrite may take a warning from another phrase, since only meanings are compared. In "Wednesday until at 5 pm
   or February 1-3", Ctrl-G removes the 5 pm's warning that it has no day, and doesn't say so. I found no
   everyday sentence that does this. Should warnings be compared too?

## 7 January 2027, second review, at db97be0
The code is the same as above, so those bugs stand, and the numbers here go on from theirs. I tried about 550 more
sentences (rates, spelled times, abbreviations, offsets, wrapped lines, pasted invitations), other pairs of places,
supplied tables, Ctrl-T, editing keys, CRLF and control characters, pastes, and signals while the editor is busy.
Ctrl-G agreed with a separate time zone library on 13,068 times, across every pair of the 33 places. I saw no
panic, no wrong slot and no failed undo.

### Bugs, worst first
Each was seen in the built program. Unless it says otherwise, the letter is from Tel Aviv to Denver and dated
2027-01-07, the phrase is green, and Ctrl-G writes it with "Wrote out 1. Left for you: 0." ⏎ is a line break.

**9. Closing the terminal while the editor is busy loses all unsaved work.** Open ticket case 5's letter of 20 KB,
type "MY OWN WORDS. ", and wait for "Letter (unsaved)". Paste 2 KB of its paragraphs so that they arrive as keys,
as with tmux's `paste-buffer` without `-p`, or any terminal that doesn't mark pastes. The screen freezes. Two seconds
later, close the terminal or send SIGTERM.
- Right answer: the letter is saved, or else printed (rule 7, and README.md on a signal or a closed terminal).
- What it did: it ended 5 seconds later with the file unchanged and no letter printed. The words typed before the
  paste were lost too. After SIGTERM it said only "stopped: the grace period after a signal ran out".
- A release build does the same. So does a paste of 1 KB, or of 2 KB into a letter of 5 KB. A marked paste was kept.
- The freeze is a bug too, and invites the closing. Pasted that way into an empty letter, 20 KB took 112 seconds
  (101 in a release build). As a marked paste it took 0.02.

**10. A rate, or "a day" that means any day, is counted as days.** The date is wrong and the words are deleted.
NOTES.md says that "twice a month from 12 January" is a rate and shows that date, and that "$500 a month from" is
flagged.

| Input | Right answer | What it wrote |
|-|-|-|
| We meet once a week on Tuesday. | A flag, as for "every Tuesday" | We meet once Tuesday 19 January 2027. |
| We'll meet twice a week from Monday. | 11 January | We'll meet twice Monday 18 January 2027. |
| The fee is $50 a day from Monday. | 11 January, or a flag | The fee is $50 Tuesday 12 January 2027. |
| Pick a day after Tuesday. | 12 January, keeping "a day after" | Pick Wednesday 13 January 2027. |

**11. A count from an event moves the event, or starts from today.** The letter then gives a date that the writer
never gave (rule 6).

| Input | Right answer | What it wrote |
|-|-|-|
| Send it two days before Wednesday's launch. | The launch stays on 13 January | Send it Monday 11 January 2027's launch. |
| We ship in 5 days after payment. | No date, or a flag | We ship on Tuesday 12 January 2027 after payment. |

**12. One time that's given on both clocks becomes two, a day apart.** From Los Angeles to Tokyo, write "Can we
talk 9 am your time / 4 pm my time on Tuesday?"
- Right answer: the 9 am is also offered on Wednesday in Tokyo, when it's the same minute as the 4 pm (rule 2). It
  is in "Tuesday at 4 pm my time / 9 am your time".
- What it did: both were green, and Ctrl-G wrote "Monday 11 January 2027 at 4:00 pm Los Angeles time (…) / Tuesday
  12 January 2027 at 4:00 pm Los Angeles time (…)", with "Wrote out 2. Left for you: 0."

**13. A time's minutes are dropped, or its digits are taken for a year.** SPEC.md asks for the exact minute.
"Five thirty", "half past five" and "12 January, 1130am" are read rightly.

| Input | Right answer | What it wrote |
|-|-|-|
| Can we talk Tuesday afternoon at five-thirty? | 5:30 pm | … at 5:00 pm Tel Aviv time (… 8:00 am Denver time)-thirty? |
| Can we talk at half-past 5 pm on Tuesday? | 5:30 pm | … at half-past Tuesday 12 January 2027 at 5:00 pm … |
| Can we talk 12 January 1730? | 5:30 pm in 2027, or a flag | Can we talk Thursday 12 January 1730? |
| Can we talk 12 January 1030 am? | 10:30 am in 2027 | Can we talk Tuesday 12 January 1030 am? |

**14. An ordinary abbreviation is taken for a clock, and deleted.** README.md gives a day a clock only if that
"can only be a clock", and NOTES.md offers the writer's too when the words may begin a clause.

| Input | Right answer | What it wrote |
|-|-|-|
| The invoice is due 12 January, GST included. | Keep "GST" | … due Tuesday 12 January 2027 Dubai time included. |
| Your Tuesday CT scan is confirmed. | Keep "CT" | Your Tuesday 12 January 2027 Chicago time scan is confirmed. |
| Your appointment is Tuesday at 9 am, CT scan first. | Offer 9 am in Tel Aviv too | … at 5:00 pm Tel Aviv time (…) scan first. |

**15. An offset is dropped, or the wrong one is used.** NOTES.md flags an offset that can't be read, and offers one
that's out of season both ways.

| Input | Right answer | What it did |
|-|-|-|
| Can we talk Tuesday at 3 pm GMT (+2)? | 3 pm in Tel Aviv, or a flag | Wrote 5:00 pm Tel Aviv time, and left "(+2)" |
| Can we talk Tuesday at 3 pm UTC‑7? (a non-breaking hyphen, U+2011) | 3 pm in Denver, or a flag | Wrote 8:00 am Denver time, and left "‑7" |
| Can we talk Tuesday at 4 pm Central European Standard Time? | Only 5 pm in Tel Aviv, as for "CET" | Yellow. Also offered summer time, as "Berlin isn't on UTC+2" |
| The same on 1 June | Both offsets and a flag, as for "CET" | Green, on summer time alone |

**16. An invisible mark or a wrapped line splits a date.** Each should be read as it is without that, or be left
(rule 6). On one line, the range is read whole, and "Tuesday next month" is flagged.

| Input | What it wrote |
|-|-|
| Tuesday, January 19, 2027, with a left-to-right mark (U+200E) before each word and number, as pasted dates may have | Tuesday 12 January 2027, January 19, 2027 |
| I'm away January 11⏎to 14. | I'm away Monday 11 January 2027⏎to 14. |
| Can we talk Tuesday⏎next month? | Can we talk Tuesday 12 January 2027⏎next month? |

**17. "January 12/13" is offered only as 13 December**, of 2026 or of 2027, though its month is January. It should
be 12 and 13 January, or be flagged. It's yellow only for a weekend, and Ctrl-R refuses it.

### For the owner to decide
8. In July, "10 am Mountain time" to a reader in Phoenix is green, on Denver's clock, and is written as 9:00 am
   Phoenix time. So is "Central time" to Mexico City. Should a reader in that zone have their own clock offered?
9. README.md says that a later time is only a stretch. So Ctrl-G turns "Can we move Tuesday at 5 pm to 5:30 pm?"
   into "Can we move Tuesday 12 January 2027 from 5:00 pm to 5:30 pm …". "Move it from 10 am to 3 pm" is shown
   and warned of as five hours. Should a later time be offered as a move too?
10. Ctrl-G deletes the London time from "Tuesday at 5 pm (3 pm London time) so that Sam can join", as NOTES.md
    allows. Should a third clock in brackets be kept?
11. "29 February" is green as 29 February 2028, nearly 14 months off, though it's more likely a slip. Should a
    date with no year that's over a year away be warned of?
12. After K, the file's header governs both versions. If it now says London to Paris on 4 February, my "Tuesday at
    5 pm" becomes 9 February on London's clock, with no notice. Ctrl-G also rewrites my own Date: line into a form
    that a header can't have. Should K say when the headers differ?
