// The chosen weekend's sheet, to print and pin up. It shows only on paper, in place of the page.
import locale
import ../rules/championship
import ../rules/club { Fleet }
import ../rules/points
import ../rules/promotion { Proposal }
import ../rules/race { SailorId }
import ../rules/standings { Card, Standings }
import ../store
import ../words
import ./parts { Figure, RaceCell, ScoreCell }
import ./tie_break { Tied }

const weekends_across = 12

// Widths in a figure's characters: of the page, of a place with its name and sail number, and of
// the narrowest column, which has to hold a heading or a code.
const page_width = 136
const entrant_width = 30
const least_figure_width = 5

// A big club's sheet is slow to draw, so it waits until it's first printed. It then stays, since
// some browsers lay out their pages only after `print` has returned.
var is_wanted = false

pub action print() {
  skip if running

  @is_wanted = true
  await next_draw()
  Window.print()
}

pub view Printout() {
  // The browser's own Print gives the sheet too.
  task await_printing {
    @is_wanted = false
    await Window.wait_for(["beforeprint"])
    @is_wanted = true
  }

  if @is_wanted { <Sheet/> }
}

view Sheet() {
  live protests = store.protests.filter(it => it.weekend <= store.weekend_at)

  <article class="printout light">
    <header>
      <h1>{store.saved.club}</h1>
      <p>
        "Weekend {store.weekend_at + 1} · {locale.date(store.shown.day, :long)}"
        if not store.shown.lake.is_empty() { " · {store.shown.lake}" }
      </p>
    </header>
    if not @protests.is_empty() {
      <section class="provisional">
        <h2>"Provisional"</h2>
        for protest in @protests key (protest.weekend, protest.race, protest.sailor) {
          <p>
            "Open protest against {store.saved.name_of(protest.sailor)}, weekend {protest.weekend + 1}, race {protest.race + 1}"
            if not protest.reason.is_empty() { ": {protest.reason}" }
          </p>
        }
      </section>
    }
    for table in store.tables key table.fleet { <FleetStandings fleet_table={table}/> }
    <p class="key">{words.race_codes}</p>
    <NextFleets/>
    <Overall/>
  </article>
}

view FleetStandings(fleet_table: Standings) {
  fleet = fleet_table.fleet

  <section class="standings {fleet.name}">
    <h2>{fleet.title}</h2>
    if fleet_table.races.is_empty() {
      <p>"{fleet.title} didn't race this weekend."</p>
    } else {
      <table style.zoom="{percent_to_fit(fleet_table.cards().map(race_figures))}%">
        <thead>
          <tr>
            <EntrantHeadings/>
            for race in fleet_table.races { <th>"R{race + 1}"</th> }
            <th>"Total"</th>
            <th>"Net"</th>
          </tr>
        </thead>
        <tbody>
          for at, card in fleet_table.cards() key card.sailor {
            <tr>
              <EntrantCells
                place={if card.has_sailed() { "{at + 1}" } else { "–" }}
                sailor={card.sailor}
              />
              for score in card.scores key score.event {
                <td><RaceCell card={card} score={score}/></td>
              }
              if card.has_sailed() {
                <td><Figure value={card.gross()}/></td>
                <td class="net"><Figure value={card.net()}/></td>
              } else {
                <td>"–"</td>
                <td>"–"</td>
              }
            </tr>
          }
        </tbody>
      </table>
      for at, tie in fleet_table.ties() key at { <TieLine tie={tie_break.in_fleet(tie)}/> }
    }
  </section>
}

view NextFleets() {
  <section class="next">
    <h2>
      "{if store.is_latest { "Proposed fleets" } else { "Fleets" }} for weekend {store.weekend_at + 2}"
    </h2>
    <div>
      for fleet in Fleet.all {
        members = next_members(fleet)
        <div class={fleet.name}>
          <h3>{fleet.title}</h3>
          if members.is_empty() { <p>"Nobody"</p> }
          for at, (name, reason) in members key at { <p>{name}<small>{reason}</small></p> }
        </div>
      }
    </div>
  </section>
}

// The names in a fleet on the next weekend, each with the reason for any move that's proposed.
fn next_members(fleet: Fleet) -> List<(Text, Text)> {
  var members: List<(Text, Text)> = if store.saved.weekends.get(store.weekend_at + 1)
      is some(next) {
    next.members(fleet).map(sailor => (Text(store.saved.name_of(sailor)), Text("")))
  } else {
    store.proposals
      .filter(it => it.to == fleet)
      .map(it => (Text(store.saved.name_of(it.sailor)), move_of(it)))
  }

  locale.sort_by(edit members, member => member.0)
  members
}

fn move_of(proposal: Proposal) -> Text {
  if proposal.aim() == proposal.from { return "" }
  way = if proposal.is_held() { "Stays" } else if proposal.is_promotion() { "Up" } else { "Down" }
  " ({way}: {words.grounds(proposal)})"
}

view Overall() {
  live counted = championship.up_to(store.rounds, store.weekend_at)
  live rows = championship.table(store.saved, @counted)

  <section class="overall">
    <h2>"Championship after weekend {store.weekend_at + 1}"</h2>
    if @rows.is_empty() {
      <p>"No weekend counts yet."</p>
    } else {
      for block in 0..@counted.size.ceil_div(weekends_across) {
        (from, to) = (block * weekends_across, min((block + 1) * weekends_across, @counted.size))
        if block > 0 { <h3>"Championship, continued"</h3> }
        <table style.zoom="{percent_to_fit(@rows.map(row => weekend_figures(row, from, to)))}%">
          <thead>
            <tr>
              <EntrantHeadings/>
              for round in @counted[from..to] key round.weekend { <th>"W{round.weekend + 1}"</th> }
              <th>"Net"</th>
            </tr>
          </thead>
          <tbody>
            for row in @rows key row.sailor() {
              campaign = row.contender.campaign
              <tr>
                <EntrantCells place="{row.place}" sailor={campaign.sailor}/>
                for score in campaign.scores[from..to] key score.event {
                  <td>
                    <ScoreCell
                      value={score.points}
                      parts={campaign.parts}
                      code={words.weekend_code(score)}
                      is_dropped={score.is_dropped}
                    />
                  </td>
                }
                <td class="net">
                  <Figure value={row.contender.merit.net} parts={campaign.parts}/>
                </td>
              </tr>
            }
          </tbody>
        </table>
      }
      for at, tie in championship.ties(@rows) key at {
        <TieLine tie={tie_break.in_championship(tie)}/>
      }
      <p class="key">{words.weekend_codes}</p>
    }
  </section>
}

// A figure can't wrap, so a table with long ones in most of its columns has to be set smaller. The
// sheet has no layout to measure until it's printed, so this counts characters.
fn percent_to_fit(rows: [List<Text>]) -> Int {
  var width = entrant_width
  for column in 0..(rows.first()?.size else 0) {
    longest = rows.map(figures => figures[column].size).max() else 0

    // The two are for a bracket and the padding.
    width += max(longest, least_figure_width) + 2
  }

  min(100, 100 * page_width / width)
}

fn race_figures(card: Card) -> List<Text> {
  (card.scores.map(it => it.points) + [card.gross(), card.net()]).map(it => points.show(it))
}

fn weekend_figures(row: championship.Row, from: Size, to: Size) -> List<Text> {
  campaign = row.contender.campaign
  (campaign.scores[from..to].map(it => it.points) + [row.contender.merit.net]).map(
    it => points.show(it, parts: campaign.parts)
  )
}

view EntrantHeadings() {
  <th>"#"</th>
  <th class="who">"Sailor"</th>
  <th class="sail">"Sail"</th>
}

view EntrantCells(place: Str, sailor: SailorId) {
  known = store.saved.sailors.get(sailor) else return

  <td>{place}</td>
  <td class="who">{known.name}</td>
  <td class="sail">{known.sail}</td>
}

view TieLine(tie: Tied) {
  <p class="tie-line">
    "{tie.ahead.name} {tie.verb()} {tie.behind.name}. Tied on "
    <Figure value={tie.ahead.merit.net} parts={tie.parts}/>
    ", {tie_break.verdict(tie)}."
  </p>
}
