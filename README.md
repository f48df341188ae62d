# Iceboat Fleet Promotions

This page is a regatta board for an iceboat club that races in Gold, Silver and Bronze fleets. The
scorer drags sailors into finishing order, and the page scores the weekend, breaks the ties and
proposes who goes up and down for the next one. It also keeps a championship for the whole season.

The page has no server, and keeps the season in the browser. It's written in Stet, whose pages are
experimental, and it has been tried only in Chromium.

## Running it

You need Stet, and Node 22.15 or later. Run this in the project's folder, and then open
http://127.0.0.1:8080.

    stet run --watch

To put the page on a web host, run `stet release`, which writes the site to site/dist.

A first visit shows a made-up club in the middle of a race, which you can try things on.

## Scoring your first weekend

1. Press **Start your own**, type a club name, and press **Start the season**. The page turns to
   **Sailors**.
2. Add Ann and Ben to Gold, Cal and Dee to Silver, and Eli and Fay to Bronze. For each of them, type
   the name, choose the fleet and press **Add sailor**.
3. Go to **Race board**. Press the arrow beside Ann, Ben, Cal, Dee, Eli and Fay, in that order. Each
   takes the next place in their own fleet. You can also drag a sailor into place.
4. Press **Add a race**, and finish Ann, Ben, Dee, Cal and Eli in the same way. Fay's boat breaks,
   so open the ⋯ menu beside her and choose **Retired**.
5. Go to **Standings**. A finisher scores their place, and the lowest total wins. Fay's retirement
   scores 3, which is the two starters plus one. Cal and Dee are tied, and Dee wins because she did
   better in the last race.

   | Fleet  | First       | Second      |
   |--------|-------------|-------------|
   | Gold   | Ann, with 2 | Ben, with 4 |
   | Silver | Dee, with 3 | Cal, with 3 |
   | Bronze | Eli, with 2 | Fay, with 5 |

6. Go to **Next fleets**. Dee and Eli go up, and Ben and Cal go down.
7. Press **Open weekend 2**, and then **Draw the fleets**. The new board has Ann and Dee in Gold,
   Ben and Eli in Silver, and Cal and Fay in Bronze.

## The words that it uses

- A **berth** is room for one sailor in a fleet. The club sets how many each fleet has.
- The **pits** hold the sailors who haven't started the race that's on the board.
- **Duty** is work for the club, such as running the start, that keeps a sailor out of a race.
- A sailor has a **result** once they've finished, retired, been disqualified or had duty in a race.
  All but duty are **starts**, and a fleet has **raced** once anyone in it has a start.
- A sailor's **net** is their total without the worst scores, which are **dropped**.
- A sailor's **draw** is the fleet that they were given when a weekend was opened, or by a
  correction since. It's remembered even if the scorer moves them by hand.
- A sailor's **seed** is their position in the order of the weekend before. Those who came down are
  seeded first in their new fleet, and those who came up are seeded last.
- **Bad ice** is a weekend, or a run of them, on which no fleet raced.
- A **correction** is a change to the results of an earlier weekend.

## Using it

### The screens

- **Race board** is where results are entered. A row's ⋯ menu marks a retirement, a disqualification
  or duty, or lodges a protest. Pick an earlier weekend to correct it, and the board shows whose
  fleet would have changed.
- **Standings** has the scores and each tie break. Pick a name to see that score worked out. Both
  **Print the sheet** and the browser's Print give a sheet of the chosen weekend, to pin up.
- **Next fleets** has the proposal, with a reason for every sailor, and opens the next weekend.
- **Season** charts everyone's track through the fleets.
- **Championship** has the table for the season's trophy, with its ties and each sailor's working.
- **Sailors** adds people, moves them by hand, and promotes the next in line into a spare berth.
  Whoever is put in **Not racing** holds no berth.
- **Club rules** has the settings.

A window that's 1360 pixels wide fits twelve races or ten weekends, and more scroll sideways.

You can move a row without dragging it, by tapping its handle and then a name. If you tap an arrow,
⋯ or pencil instead, the row is put back. Pressing Enter on an arrow finishes that sailor, and moves
the focus to the next in the pits.

### Before anything is lost

Undo (Ctrl+Z) takes back the last 200 changes, until the page is reloaded or another tab saves. The
page also stops to say what would be lost in each of these cases:

- Erasing a result, or changing it to duty, would drop an open protest.
- Removing a blank weekend would drop changes to its rules or its roster. Those include a
  correction's moves, if they were made across bad ice.
- New berths would rescore the championship, because a fleet has raced on the latest weekend. Cancel
  then saves none of the form. Too few berths are refused without a question.
- A new season that keeps the sailors would leave protests open, or a correction's moves unmade. It
  says how many of each there are, and the scorer can still go ahead.

### Keeping the season

Download the season now and then, since clearing the browser's data erases it. If the saved season
can't be read, the page shows the made-up club and a warning. The warning has a button that
downloads the text as it was stored, and it stays until the scorer discards that text.

Tabs share the season. One that has missed a save refuses its next change and catches up, and a
dialog closes if another tab changes what it was editing. If two tabs save within a few milliseconds
of each other, one of the changes may be lost.

## The rules that must always hold

1. Each sailor belongs to one fleet on a weekend.
2. No promotion, correction or other move ever overfills a fleet.
3. Scores and tie breaks are exact and are shown step by step, both for a weekend and in the
   championship, however long the season is.
4. A correction never moves anyone out of a race that they have sailed.
5. Adding, moving or taking out a sailor who has no result changes nobody else's championship
   scores. Once a fleet has raced, it changes nobody else's points or place in that fleet either.
6. Nobody is promoted without a finish.
7. On any weekend, a ranked sailor scores better in the championship than everyone who is ranked
   below them, is in a lower fleet, or is scored as missing it.
8. One press of Promote moves just the sailor that it names, up one fleet. That button never offers
   a sailor whose fleet has raced on the latest weekend.
9. An arrow, ⋯ or pencil acts only on its own row's sailor.
10. A weekend with no racing and no duty never changes anyone's count of missed weekends.

## The other rules

SPEC.md leaves the rest open, and these rules settle it. They mostly follow Appendix A of the Racing
Rules of Sailing. The values in bold are the defaults of settings in Club rules.

A weekend has up to 12 races, and a fleet has up to 99 berths. Settings and fleets can be changed
only on the latest weekend.

### Scoring a weekend

- **Points.** A finisher scores their place. Retiring or being disqualified scores the number of
  starters plus one, and missing a race scores the fleet's size plus one. A race that a fleet didn't
  sail doesn't count for it. Whoever starts no race isn't ranked.
- **Duty** scores the average of the races that the sailor started, as a fraction. With no race to
  average, it's shown as just "AVG", with no figure or brackets.
- **A fleet's size** counts those who were in it at its first start that weekend, even if they've
  since left, and any later arrival who has a result in it. Erasing all of its starts leaves the
  size open again. Berths don't go by this size, but by who is in the fleet now.
- **Drops.** Each sailor's worst score is dropped for every **4** races, the earlier of equals
  first. A disqualification can't be dropped unless the club allows it.
- **Ties** go to the better kept scores, best first. If those are level, they go back from the last
  race, dropped scores included, and then to the higher seed.

### Going up and down

- **Promotion.** The top **2** go up and the bottom **2** go down, but only from the top and bottom
  halves of those who sailed. A promotion place that's lost for want of a finish doesn't pass to the
  next sailor.
- **Too few berths.** Sailors who can trade places always do, spare berths go to promotions first,
  and anyone who is left without a berth stays put. The better sailor goes up first and the worse
  goes down first, with absentees counted as last.
- **A thin turnout** is when fewer than half of a fleet's size started a race that weekend. Nobody
  who sailed in that fleet then goes down. The switch for this is **on**, except in a season that
  was saved before there was one.
- **Absence.** A sailor keeps their fleet for **1** missed weekend in a row, and then goes down in
  place of someone who sailed. A weekend on which their fleet didn't race isn't a missed one.
- **The count of missed weekends** starts again after a start, a turn of duty, or a weekend on which
  the sailor joined the fleet after its racing began. It also starts again after a weekend with any
  racing that they spent in another fleet or in Not racing.
- **Moves by hand** keep a sailor's seed and their draw, even by way of Not racing, so a correction
  still reaches them. A newcomer is seeded last.

### Corrections

- **Nobody moves until the scorer says so.** A move is offered on the latest weekend if the sailor
  has no result, and their new fleet has a berth and hasn't raced. Sailors who can trade places need
  no spare berth, and the last spare one goes to the higher seed.
- **The page doesn't guess** how anyone would have done in a fleet that they didn't sail in, and a
  weekend keeps the seeding that it was opened with.
- **A correction passes through bad ice,** and is listed once, on the next weekend that had racing
  or else on the latest. The empty weekends keep their fleets, and a move by hand on one of them
  counts like one on the weekend that's listed.
- **Moves that have been made** aren't listed again, and taking the correction back offers the
  reverse.
- **A weekend that an earlier version drew** by another count of missed weekends shows as a
  correction does.

### Spare berths

Gold or Silver has a Promote button for the next sailor in line while it has a spare berth, and
neither it nor the fleet just below has raced on the latest weekend.

- **The line** comes from the last earlier weekend on which any fleet raced, by its results as they
  stand now. It has those who were ranked in the fleet just below, best first, however far down.
  They must have been drawn in that fleet for the latest weekend, and be in it now. That goes by
  the latest weekend's own draw even after bad ice, so it includes any moves by hand on the empty
  weekends.
- **Two kinds of sailor are passed over,** and the next is offered. One finished no race on that
  earlier weekend. The other has had duty on the latest, since nobody is moved out of a fleet in
  which they have a result.
- **A press** promotes that sailor without asking, and is then kept as a move by hand is. Holding
  Enter down counts as one press, and so does a double click.

### The championship

The championship is one table for the whole club, on which the lowest net wins.

- **A weekend counts** once any fleet has raced, and goes by its own berths. Whoever has no ranked
  weekend isn't listed.
- **A ranked sailor** scores their place in the fleet that they really sailed in, plus the berths of
  all higher fleets.
- **An average** goes to an unranked sailor who had duty, or whose fleet didn't race. It's the
  average of all their ranked weekends, dropped ones included. They get at most as many as they have
  ranked weekends, earliest first. Duty counts even in a race that their fleet didn't sail. Their
  fleet is the one that they ended the weekend in, even if they were moved there by hand.
- **Any other weekend is missed,** and scores all three fleets' berths plus one. That includes
  weekends before joining, in Not racing, or as a late arrival with no result.
- **Drops and ties** work as they do on a weekend, with one weekend dropped for every **3** that
  count. That one setting covers the whole season, and carries into a new one that keeps its
  sailors. A season that was saved before there was such a setting gets 3.
- **There's no seeding,** so sailors who are level on every weekend share the place, and the
  following places are skipped. They're listed in the order that they joined the club.
- **Protests.** While any is open, the table is provisional. A protest says who would lead if it
  alone were upheld, just when that would change. Coming to share the lead, or ceasing to, is a
  change.

### The printed sheet

- The sheet has the chosen weekend's standings in rank order, its ties, the next fleets, and the
  championship as if the season had ended with that weekend. It's provisional if a protest of that
  weekend or an earlier one is open, and it lists those.
- On the latest weekend the next fleets are the proposal, with the reason for each move, and for any
  that found no berth. Otherwise they're those that the following weekend really has. Each is in
  order of name.
- Twelve races or weekends fit across Letter paper. A longer season goes on in another table, twelve
  weekends at a time. A number stays on one line with its fraction, and a table with long figures in
  most of its columns is set smaller.

## What's proved, and what's only tested

### Proved

Stet proves what follows for every input, whenever the code gives an answer. That it always gives
one, and doesn't panic, is only tested. Undo, Redo and replacing the season swap one whole season
for another, and aren't "changes" here.

- **Fleets.** No weekend has a sailor twice, a fleet with more sailors than berths, or a result in a
  fleet other than the sailor's own. A saved or opened season is checked for the same as it's read.
- **Results.** Anyone in a weekend's fleets gets the place, mark or protest that the scorer asked
  for. That changes no fleet, no other race, and nobody else's mark or order. No other change to a
  season alters or loses a result, and none alters an earlier weekend's fleets or settings.
- **Races sailed.** No change to a season takes a sailor who has a result out of that weekend's
  fleet. The scorer can still erase the result first.
- **Scores.** Each member of a fleet has one row in its standings, with a score from the sheet of
  each race that the fleet sailed. The points are as stated above, and an average loses nothing to
  rounding. Just as many are dropped as the settings allow, and they're the worst that may be, the
  earlier of equals first.
- **A fleet's size** is taken at its first start, and counted as stated above. Once the fleet has
  raced, no change to a season alters it except recording a result.
- **Order.** Just those who started a race are ranked, by net points and then by the tie breaks in
  order. Every two neighbors with the same net points are listed as a tie, and the step that's said
  to decide it is the first that differs.
- **Who is due to move** follows from each sailor's own row in those standings, or from the weekends
  in a row that they've missed, as stated above. First is never a relegation place, and no proposal
  skips a fleet or promotes anyone without a finish. With the switch on, a thin turnout sends down
  nobody who sailed.
- **Missed weekends.** A sailor's count is the same with every weekend struck out on which nobody
  raced and they had no duty.
- **Who does move.** Everyone who is due to does, unless that fleet ends up full, and none is
  overfilled. Trades always happen, and Silver's spare berths go to promotions first. Of two who are
  due the same move, the better goes up first and the worse down first. A new weekend has just the
  proposed fleets, and so does a new season that keeps its sailors.
- **Corrections.** A sailor is listed on a weekend, once, just when the last results before it now
  give them a fleet that they weren't drawn in and aren't in. After bad ice, they're listed on the
  next weekend with racing, or else the latest, allowing for any moves made or results erased since.
  Any reason given for staying is true, and just the moves that were offered are made.
- **Moves by hand.** Moving a sailor to another fleet, or taking them out and putting them straight
  back, moves nobody else and changes nobody's draw or seed.
- **Spare berths.** A promotion is offered just when the fleet has a spare berth and a line, and
  neither it nor the one below has raced. It goes to the best ranked in that line. Nobody is offered
  one without a finish, with a result on the latest weekend, or out of a fleet that has raced on it.
  Taking it always works, and moves just that sailor up one fleet. It overfills no fleet, and
  changes no setting, draw or seed. Asking to promote anyone else changes nothing.
- **Protests.** Every open one is listed. It names just the sailors whose proposed fleet would
  change if it were upheld, and the championship's leaders just when they would change. A change
  counts as dropping a protest just when it would lose it unheard.
- **Championship scores.** Just the weekends with racing count, and just those who were ranked on
  one are listed, once each. Their points, averages and drops are as stated above, with nothing
  rounded. On each weekend, a ranked sailor scores better than everyone ranked below them or in a
  lower fleet, and everyone scored as missing it. An average can still beat them. The setting for
  drops carries into a new season that keeps its sailors.
- **Championship order.** A place is one more than the number who are ahead, by net and then by the
  tie breaks, and nobody is listed below or level with someone that they're ahead of. Every two
  neighbors with the same net are listed as a tie.

### Only tested

- The proposal and the championship are worked out from the right weekends.
- The championship looks up each sailor's own result for a weekend. Their place that weekend is
  proved, and so is the scoring of whatever is looked up.
- "If it's upheld" changes nothing on a protest's weekend but that one disqualification.
- A weekend gets its seeding from the one before.
- A tie in every score is said to go by seeding in a fleet, and to be shared in the championship.
  Sailors who share a place are listed in the order that they joined.
- A move by hand goes through whenever it's allowed, and to the fleet that the scorer chose.
- A sailor gets their draw and seed back even if other changes were made while they were out.
- A change to the roster leaves everyone else's place, dropped scores and championship scores alone
  (rule 5). It's proved to leave their results and the fleet's size alone.
- The sheet's championship and protests stop at its weekend.
- A long season's sums fit in an Int. The longest that's tested has 163 weekends, and it would take
  some 300,000 to overflow, which would panic rather than round.
- After a correction, sailors can trade places, and the higher seed gets the last berth.
- The season remembers a correction's moves across bad ice, so as not to list them again.
- The page knows what removing a weekend would lose, when new berths need a question, and what a new
  season should warn of.
- A fraction is written in its lowest terms, and the total before drops is right.
- A season is read back as it was saved, or with the same scores if an earlier version saved it.
- Everything on the screen is only tested. That covers turning a drag by mouse, finger or keys into
  a change, the wording, the figures, the chart, the sheet, the focus, Undo, asking first, files, an
  unreadable season and two tabs at once. It includes Promote asking for the sailor that it names,
  and a row's buttons acting on its own sailor (rule 9). Touch and printing are tried as Chromium
  emulates them, and not on a phone or a printer.

The standings, proposals, corrections, protests, championship and next in line are also compared
with a slow model (model.tests), on made-up seasons with any settings, absences and too few berths
(chance.tests). Other tests check that those seasons do reach the hard cases.

## Working on it

`stet prove` proves the claims, and `stet test` runs the tests, some of them in Chromium. A change
has to pass `stet prove --thorough` and then `stet test --thorough --scripts`.

- site/src/rules has the rules and their claims, with no vars or views. A function whose name begins
  with `spec_` states a rule for the claims, and the function of the same name without it is the
  code. Never merge the two, or the slow model with the code, since one slip would then change both.
- site/src/store.stet holds the season, and every change goes through it. Beside it, rescue.stet
  keeps the seasons that couldn't be read, and words.stet turns the rules' answers into sentences.
- site/src/views has the screens.
- Tests are beside the file that they test. They build their seasons with rules/fixtures.tests, and
  drive the page with views/helpers.tests.

### Stet's parts

The page uses the look, extra/sortable, extra/data_table, extra/undo, uploads, icons, and the
dialog, menus, shortcuts, tabs, toasts and tooltips widgets. It leaves out the combobox, since a
plain select is enough to pick one of a club's sailors. The two rows of a tie break aren't a data
table, since sorting them would undo their meaning. Nor are the sheet's tables, since a data table
has buttons to sort by, and cuts off what's too wide for paper. Stet has no part for charts, so
that's plain SVG.
