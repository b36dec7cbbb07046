# Reviews
The owner has answered all 18 questions below. 1 and 11 to 14 were fixed, as README.md describes. For
the other thirteen, the program stays as it was.

## 2027-01-07, at dcf5aff
**No bug was found.**

### What was tried
All of it was on the built program, in a terminal. Long waits were made by editing clock.json's time.
- 160 random rounds, with 6,808 skips, suspensions, marks, judges' lines and restarts, and with and
  without changeovers and rests. After each step, the calls, refusals, places, totals, ranges and next
  turns matched a separate model written from README.md and NOTES.md.
- Names with line breaks, escape codes and wide characters, a day-long turn, pasted text, function
  keys, the mouse, and the list timing out twice.
- A clock.json that's empty, cut short, removed or a link. A folder that's moved or replaced in use,
  and a second display through a link. Judges' lines that are repeated, in capitals or end in CR LF.
- A stopped process, a stuck terminal and a closed one.
- 1,000 entrants on 9 climbs. A restart took 1 s after 1,000 rotations with one climb suspended, and
  3.6 s after 340 with all nine.

### For the owner to decide
Each was seen, and could hurt someone, but may be what's wanted. The worst come first. Turns are 60
seconds, changeovers 10 and rests 60, unless it says otherwise. README.md or NOTES.md names 1, 2, 3
and 6.

1. **A judge's slip can overturn a secure place, with no warning.** Ana and Bo have one climb, and
   Bo's first turn is cut short. The file has `11 1 attempt zone done`, and `12 1 attempt done` twice
   by mistake. When his new turn ends, Ana is `1 secure`. Its late write-up, `12 1 attempt top`, puts
   her second. More marks on any closed card can do the same. Should an early or extra `done` be flagged?
2. **A forgotten `attempt` can change the winner, with no warning.** Ana has T2. Bo's turn is cut short
   after `12 1 attempt done`, and his new one gets just `12 1 top`. He shows T1 and `1 secure`, though
   it was at least his second attempt. Should a hold straight after a `done` be flagged?
3. **`s` often refuses an empty rotation.** With Ana alone on two climbs, rotation 2 is empty from 70
   to 140. `s` is refused for her rest at 70 and at 119, and works at 120. The ticket has it skip any
   empty rotation. This is the first open question in NOTES.md.
4. **A hold that comes loose at the bell costs that turn.** Ana's turn ends at 70, and `1` is pressed
   at 70.5. Slab is suspended, but her turn counts as whole, and no key gives her another.
5. **Turns pass unseen while the terminal is stuck,** as on a bad remote link. With its output held
   for 20 seconds, the clock ran for all 20, through three 6-second rotations. When the program itself
   freezes, only two seconds count. Should this count as a freeze too?
6. **Nobody can be added once anything is saved,** even before the clock starts. After marking Ana
   away, adding an entrant to round.json stops the display from starting until clock.json is removed,
   which forgets who is away or withdrawn.
7. **A shared last place can be called secure while it can still improve.** Of three entrants, Ana has
   a top and Bo is withdrawn with no marks. Cy hasn't climbed, shares last place with Bo, and shows
   `1-2 secure`. It's true that Cy can't fall to third, but NOTES.md says that last place isn't called
   secure while it can improve. Does that mean only someone who's last alone?
8. **A skip can come straight after a loose hold.** `1` and then `s` during Ana's turn starts the next
   rotation, and takes "come down" off the screen, though she may still be on the wall.
9. **A comment can swallow marks, with no warning.** A line that's appended after a last comment with
   no line end is lost, as in `11 1 attempt # fell12 1 attempt top`. So is everything after the first
   `#` in a file whose lines end in CR alone.
10. **judges.txt can't be a link to a file outside the folder,** such as one on a shared drive. The
    screen says only "access is denied", and README.md doesn't mention it.

## 2027-01-07, at ad34bd6
**No bug was found.** This review looked where the one above didn't, and its ten questions still stand.

### What was tried
All of it was on the built program, in a terminal. Some rounds began from a clock.json written by hand.
- The example round from start to end in real time. Its 420 seconds took 420.04, and memory didn't grow.
  With 60 entrants, the pages of the standings turned every 8 seconds and showed everyone.
- 180 screen sizes, from 0 by 0 to 1,000 by 300, with the clock running. Names with emoji, accents and
  right-to-left text. Ctrl-Z, Ctrl-C, piped input and output, and odd folder names.
- 35 kinds of key code and terminal reply, and floods of Page Down and the mouse wheel, also with a
  slow disk. None suspended a climb by mistake while it arrived whole.
- 40 rounds saved by the programs at 5dc86c4 and 2eb2fb1, from before marks and before skips. Each
  opened with the same calls and standings. 150 kills amid keys always left a clock.json that opened.
  A save that failed was reported, and was made once it could be.
- 17 odd or broken round.json files, such as one with a field twice. A judges.txt in UTF-16, with
  no-break spaces or NUL bytes, and one of 81 MB. What couldn't be read was refused or reported.
- 10,000 entrants on 9 climbs, and 1,000 with a day's rest. No key or restart took over half a second.

### For the owner to decide
Each was seen, and could hurt someone, but may be what's wanted. The worst come first. Turns are 60
seconds, changeovers 10 and rests 60. README.md or NOTES.md gives the rule behind 12, 13, 14, 15 and 16.

11. **Marks count for a turn that hasn't begun, with no warning.** While Ana is on the only climb, a
    judge mistypes her bib, as `12 1 attempt top`. Bo shows `1 secure` beside `Slab in 0:50`. Likewise,
    removing clock.json "to start afresh" keeps the last round's judges.txt, so its winner is
    `1 secure` before the start. Should such marks be flagged, and README.md say to empty that file too?
12. **A bib written as `#11` makes its line a comment.** The file has `#11 1 attempt top`, `11 1 done`
    and `12 1 attempt zone done`. Ana's top is dropped with no warning, and Bo ends `1 secure`.
13. **Reordering the climbs in round.json opens a suspended one.** Ana tops Slab, and it's suspended.
    After a restart with `["Roof", "Slab"]`, Roof is suspended and has her top, and she's next on Slab,
    which is open. It's taken for two changes of name, though reordering entrants is refused.
14. **The question about reopening never times out, so a `y` meant for a withdrawal can answer it.**
    Press `1` twice, then `c` and Down, and wait 30 seconds for the list to close. `x` and `y` then reopen
    Slab, and withdraw nobody. The bottom line does ask "Is it safe?" all the while.
15. **A disk that stays slow makes the clock run slow, with no warning.** With 3 seconds for each save,
    28 real seconds counted as 18, so turns would be about half as long again. `1` took 8 seconds to
    show SUSPENDED. With 1.2 seconds for each save, the clock was right, and `1` took 3 seconds.
16. **Lines that vanish from judges.txt aren't reported.** If an editor saves an older copy over it,
    that's taken for a correction. Ana lost her top and her secure first place. The only sign was that
    her card went back on the waiting list.
17. **A key code that arrives in pieces can suspend climbs,** as it might on a bad remote link. With
    0.1 seconds after its first byte, Page Down suspended climb 6, and one mouse click suspended 1, 2
    and 3. A gap of 0.03 seconds did no harm. If the end of a paste is lost, every key is ignored, even
    Ctrl-C, until another paste, and the clock runs on. These were only seen by sending such bytes on purpose.
18. **If judges.txt is a named pipe with no writer, the display doesn't start,** and says nothing.
