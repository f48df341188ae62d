# Reviews

## 2027-01-09, at 52c110d

**No bug found.**

### What was tried

All of it was on the built page, in Chromium.

- Some 4,900 random steps over 72 seasons: results, corrections, bad ice, moves by hand, Promote and
  protests. Standings, next fleets, the championship and the next in line all matched a model
  written for this review. On 22 of the seasons, so did what a protest would change, and whose fleet
  a correction would have changed. Corrections across bad ice were tried only by hand.
- A double click on Finish, Uphold and Promote, a double tap on Finish and Promote, and a held Enter
  on Uphold. Each acted once, though two taps nearly half a second apart count as two.
- Correcting a result after a promotion and taking that back, with and without bad ice. Taking four
  sailors out and putting them back in another order. Dragging around a retirement.
- Replacing the season and undoing that, 206 changes and then Undo, and two tabs. Files that were cut
  short, of a later version or against the rules were refused, and full storage gave a warning.
- Odd names and dates. A twelve-race sheet as a PDF, and ten weekends at 1360 with a scroll bar. With
  297 sailors over 12 weekends of 12 races, no step that was timed took much over 0.6 s.

### For the owner to decide

Each follows README.md as it's written, but could hurt someone. Gold is ABC, Silver DEFG and Bronze
HIJK, all full, with one up and one down. Weekend 1 finishes in that order, and weekend 2 opens with
ABD, CEFH and GIJK.

1. **If Silver races first, Gold offers its berth to whoever stayed home.** Move B to Not racing, and
   finish E, C and H in Silver. Gold's button changes from "Promote E" to "Promote F", and doesn't
   say why. Pressing it also turns F's championship score from MISS 12 into AVG 6, which stays if
   Gold never races. Should the button go once the fleet below has raced?
2. **Bad ice changes who is next in line after a move by hand.** Move F to Not racing and D down to
   Silver, and Gold offers E, as in the ticket's case 6. Open weekend 3 with no racing, and it offers
   D, who was just sent down. Or move E to Not racing, open weekend 3, put E back in Silver and take
   B out. Gold offers F, and E is seeded last, though E beat F and has missed no race. Should the
   line go by the draw from before the bad ice, as a correction does?
3. **Adding berths for next weekend rescores the one just sailed.** Sail weekend 2 in the order
   above, and then give Gold six berths. Everyone in Silver and Bronze gains 3 championship points
   for it, so C goes from level with D on 7 to 10. The page says only "The rules are saved."
   Should it warn, once the weekend has had racing?
4. **Two tabs that save at the same instant lose a result, with no warning.** Finishing A in one and
   C in the other kept just one of them, six times out of six. It took a script to press them that
   close together.
