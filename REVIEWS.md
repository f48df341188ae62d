# Reviews

## 2027-01-09, at 52c110d

**No bug found.**

### What was tried

All of it was on the built page, in Chromium.

- Some 4,900 random steps over 72 seasons: results, corrections, bad ice, moves by hand, Promote and
  protests. Standings, next fleets, the championship and the next in line all matched a model
  written for this review. On 22 of the seasons, so did what a protest would change, and whose fleet
  a correction would have changed. Corrections across bad ice were tried only by hand.
- A double click on Finish, Uphold and Promote, a double tap on Finish and Promote, and a held Enter
  on Uphold. Each acted once, though two taps nearly half a second apart count as two.
- Correcting a result after a promotion and taking that back, with and without bad ice. Taking four
  sailors out and putting them back in another order. Dragging around a retirement.
- Replacing the season and undoing that, 206 changes and then Undo, and two tabs. Files that were cut
  short, of a later version or against the rules were refused, and full storage gave a warning.
- Odd names and dates. A twelve-race sheet as a PDF, and ten weekends at 1360 with a scroll bar. With
  297 sailors over 12 weekends of 12 races, no step that was timed took much over 0.6 s.

### For the owner to decide

Each follows README.md as it's written, but could hurt someone. Gold is ABC, Silver DEFG and Bronze
HIJK, all full, with one up and one down. Weekend 1 finishes in that order, and weekend 2 opens with
ABD, CEFH and GIJK.

1. **If Silver races first, Gold offers its berth to whoever stayed home.** Move B to Not racing, and
   finish E, C and H in Silver. Gold's button changes from "Promote E" to "Promote F", and doesn't
   say why. Pressing it also turns F's championship score from MISS 12 into AVG 6, which stays if
   Gold never races. Should the button go once the fleet below has raced?
2. **Bad ice changes who is next in line after a move by hand.** Move F to Not racing and D down to
   Silver, and Gold offers E, as in the ticket's case 6. Open weekend 3 with no racing, and it offers
   D, who was just sent down. Or move E to Not racing, open weekend 3, put E back in Silver and take
   B out. Gold offers F, and E is seeded last, though E beat F and has missed no race. Should the
   line go by the draw from before the bad ice, as a correction does?
3. **Adding berths for next weekend rescores the one just sailed.** Sail weekend 2 in the order
   above, and then give Gold six berths. Everyone in Silver and Bronze gains 3 championship points
   for it, so C goes from level with D on 7 to 10. The page says only "The rules are saved."
   Should it warn, once the weekend has had racing?
4. **Two tabs that save at the same instant lose a result, with no warning.** Finishing A in one and
   C in the other kept just one of them, six times out of six. It took a script to press them that
   close together.

## 2027-01-09, again, at f964ebb

**Two bugs found.** The letters below are the club of the review above: Gold ABC, Silver DEFG and
Bronze HIJK, all full, with one up and one down and the other settings at their defaults.

### Bugs

1. **A correction across bad ice wipes out a missed weekend, and the wrong sailor goes down.**
   - *Input.* A stays home on weekend 1, which finishes BC, DEFG, HIJK, and on weekend 2, which
     finishes BD, CEFH, GIJK. Open weekend 3, which has A in Silver. Nobody races, so open weekend 4.
     Correct weekend 1 to put A on duty, and press "Move 2 sailors", which gives A back Gold. A stays
     home again on weekend 4, which finishes BC, DEFG, HIJK.
   - *Right answer.* A goes down and C stays. A has missed weekends 2 and 4, both in Gold, and Club
     rules says that two in a row send a sailor down "in place of someone who sailed", and that
     "weekends when their fleet doesn't race aren't counted". The page does answer that if the empty
     weekend is left out. README.md restarts the count after a change of fleet, but A's only change
     was the mistake that the correction took back, and nobody raced under it.
   - *What it did.* A "Missed the weekend" and keeps Gold. C, "2nd in Gold", is proposed for Silver.
     Nothing warns of it.
2. **After a click on a sailor's handle, another sailor's Finish arrow erases the first one's result.**
   - *Input.* In the example, click the six dots beside Elsa Lindqvist, who is first in Silver, and
     don't drag. Then click Mai Xiong's Finish arrow. It's the same half a minute later, and by touch.
   - *Right answer.* Mai finishes fifth, as README.md and the arrow's tip, "Next across the line",
     both say. At the least, Elsa keeps her win.
   - *What it did.* Elsa's result is erased, Mai isn't finished, and Greta Halvorsen is first. Only a
     shadow on Elsa's row showed that it had been picked up, and no message is shown, though Undo
     takes it back. Tapping a handle and then a new place is meant to move a row, but here the buttons
     still look live. In the same way a ⋯ button reorders the finish, and on Sailors a pencil moves
     the first sailor into that row's fleet, if it has room.

### For the owner to decide

1. **Not racing over bad ice also wipes out a missed weekend.** A misses weekend 1. Put A in Not racing
   on weekend 2, which has no ice, and back in Gold on weekend 3, which A misses. A keeps Gold, and
   the last who sailed goes down. Without the empty weekend, A goes down. Should that be a change of
   fleet?
2. **A new season fixes its fleets with no word of what's unsettled.** Weekend 1 finishes in order,
   and D has an open protest. New season, keeping the sailors, puts D in Gold and drops the protest,
   without the warning that opening a weekend gives. If weekend 2 is open and blank, and D has been
   disqualified on weekend 1, it still puts D in Gold, and drops the three moves that were on offer.
   Should it warn of both?

### What was tried

All of it was on the built page, in Chromium, where the review above hadn't looked. Apart from the
above, it all held.

- Absences across bad ice, against the same season without it.
- Undo, another tab's change or another race in the middle of a drag, and Ctrl+Z under a dialog.
  Double clicks on Dismiss, on Uphold with a second protest below it, and on each mark in the ⋯ menu.
- Seasons saved by real builds of 2e80dc6 and bc2107d, with the old tab left open. A crashed tab,
  Back after another tab's save, and blocked storage.
- The same file opened twice, and files with a byte order mark, in UTF-16, doubled or deeply nested.
  Odd berth counts, settings of "none" after a reload, and three far-apart time zones.
- Sorted tables, the chart with a correction across bad ice, and the browser's own Print in dark mode.
