# Reviews

## 2027-01-07, at dcf5aff
**No bug was found.**

### What was tried
All of it was on the built program, in a terminal. Long waits were made by editing clock.json's time.
- 160 random rounds, with 6,808 skips, suspensions, marks, judges' lines and restarts, and with and
  without changeovers and rests. After each step, the calls, refusals, places, totals, ranges and next
  turns matched a separate model written from README.md and NOTES.md.
- Names with line breaks, escape codes and wide characters, a day-long turn, pasted text, function
  keys, the mouse, and the list timing out twice.
- A clock.json that's empty, cut short, removed or a link. A folder that's moved or replaced in use,
  and a second display through a link. Judges' lines that are repeated, in capitals or end in CR LF.
- A stopped process, a stuck terminal and a closed one.
- 1,000 entrants on 9 climbs. A restart took 1 s after 1,000 rotations with one climb suspended, and
  3.6 s after 340 with all nine.

### For the owner to decide
Each was seen, and could hurt someone, but may be what's wanted. The worst come first. Turns are 60
seconds, changeovers 10 and rests 60, unless it says otherwise. README.md or NOTES.md names 1, 2, 3
and 6.

1. **A judge's slip can overturn a secure place, with no warning.** Ana and Bo have one climb, and
   Bo's first turn is cut short. The file has `11 1 attempt zone done`, and `12 1 attempt done` twice
   by mistake. When his new turn ends, Ana is `1 secure`. Its late write-up, `12 1 attempt top`, puts
   her second. More marks on any closed card can do the same. Should an early or extra `done` be flagged?
2. **A forgotten `attempt` can change the winner, with no warning.** Ana has T2. Bo's turn is cut short
   after `12 1 attempt done`, and his new one gets just `12 1 top`. He shows T1 and `1 secure`, though
   it was at least his second attempt. Should a hold straight after a `done` be flagged?
3. **`s` often refuses an empty rotation.** With Ana alone on two climbs, rotation 2 is empty from 70
   to 140. `s` is refused for her rest at 70 and at 119, and works at 120. The ticket has it skip any
   empty rotation. This is the first open question in NOTES.md.
4. **A hold that comes loose at the bell costs that turn.** Ana's turn ends at 70, and `1` is pressed
   at 70.5. Slab is suspended, but her turn counts as whole, and no key gives her another.
5. **Turns pass unseen while the terminal is stuck,** as on a bad remote link. With its output held
   for 20 seconds, the clock ran for all 20, through three 6-second rotations. When the program itself
   freezes, only two seconds count. Should this count as a freeze too?
6. **Nobody can be added once anything is saved,** even before the clock starts. After marking Ana
   away, adding an entrant to round.json stops the display from starting until clock.json is removed,
   which forgets who is away or withdrawn.
7. **A shared last place can be called secure while it can still improve.** Of three entrants, Ana has
   a top and Bo is withdrawn with no marks. Cy hasn't climbed, shares last place with Bo, and shows
   `1-2 secure`. It's true that Cy can't fall to third, but NOTES.md says that last place isn't called
   secure while it can improve. Does that mean only someone who's last alone?
8. **A skip can come straight after a loose hold.** `1` and then `s` during Ana's turn starts the next
   rotation, and takes "come down" off the screen, though she may still be on the wall.
9. **A comment can swallow marks, with no warning.** A line that's appended after a last comment with
   no line end is lost, as in `11 1 attempt # fell12 1 attempt top`. So is everything after the first
   `#` in a file whose lines end in CR alone.
10. **judges.txt can't be a link to a file outside the folder,** such as one on a shared drive. The
    screen says only "access is denied", and README.md doesn't mention it.
