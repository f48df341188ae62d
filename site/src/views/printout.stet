// The chosen weekend's sheet, to print and pin up. It shows only on paper, in place of the page.
import locale
import ../rules/race { SailorId }
import ../rules/standings { Standings }
import ../store
import ../words
import ./parts { Figure, ScoreCell }
import ./tie_break { Tied }

// A big club's sheet is slow to draw, so it waits until it's first printed. It then stays, since
// some browsers lay out their pages only after `print` has returned.
var is_wanted = false

pub action print() {
  skip if running

  @is_wanted = true
  await next_draw()
  Window.print()
}

pub view Printout() {
  // The browser's own Print gives the sheet too.
  task await_printing {
    @is_wanted = false
    await Window.wait_for(["beforeprint"])
    @is_wanted = true
  }

  if @is_wanted { <Sheet/> }
}

view Sheet() {
  live protests = store.protests.filter(it => it.weekend <= store.weekend_at)

  <article class="printout light">
    <header>
      <h1>{store.saved.club}</h1>
      <p>
        "Weekend {store.weekend_at + 1} · {locale.date(store.shown.day, :long)}"
        if not store.shown.lake.is_empty() { " · {store.shown.lake}" }
      </p>
    </header>
    if not @protests.is_empty() {
      <section class="provisional">
        <h2>"Provisional"</h2>
        for protest in @protests key (protest.weekend, protest.race, protest.sailor) {
          <p>
            "Open protest against {store.saved.name_of(protest.sailor)}, weekend {protest.weekend + 1}, race {protest.race + 1}"
            if not protest.reason.is_empty() { ": {protest.reason}" }
          </p>
        }
      </section>
    }
    for table in store.tables key table.fleet { <FleetStandings fleet_table={table}/> }
    <p class="key">{words.race_codes}</p>
  </article>
}

view FleetStandings(fleet_table: Standings) {
  fleet = fleet_table.fleet

  <section class="standings {fleet.name}">
    <h2>{fleet.title}</h2>
    if fleet_table.races.is_empty() {
      <p>"{fleet.title} didn't race this weekend."</p>
    } else {
      <table>
        <thead>
          <tr>
            <EntrantHeadings/>
            for race in fleet_table.races { <th>"R{race + 1}"</th> }
            <th>"Total"</th>
            <th>"Net"</th>
          </tr>
        </thead>
        <tbody>
          for at, card in fleet_table.cards() key card.sailor {
            <tr>
              <EntrantCells
                place={if card.has_sailed() { "{at + 1}" } else { "–" }}
                sailor={card.sailor}
              />
              for score in card.scores key score.race {
                <td>
                  <ScoreCell
                    value={score.points}
                    code={words.code(score.outcome)}
                    is_dropped={score.is_dropped}
                  />
                </td>
              }
              if card.has_sailed() {
                <td><Figure value={card.gross()}/></td>
                <td class="net"><Figure value={card.merit().net}/></td>
              } else {
                <td>"–"</td>
                <td>"–"</td>
              }
            </tr>
          }
        </tbody>
      </table>
      for at, tie in fleet_table.ties() key at { <TieLine tie={tie_break.in_fleet(tie)}/> }
    }
  </section>
}

view EntrantHeadings() {
  <th>"#"</th>
  <th class="who">"Sailor"</th>
  <th class="sail">"Sail"</th>
}

view EntrantCells(place: Str, sailor: SailorId) {
  known = store.saved.sailors.get(sailor) else return

  <td>{place}</td>
  <td class="who">{known.name}</td>
  <td class="sail">{known.sail}</td>
}

view TieLine(tie: Tied) {
  <p class="tie-line">
    "{tie.ahead.name} {tie.verb()} {tie.behind.name}. Tied on "
    <Figure value={tie.ahead.merit.net} parts={tie.parts}/>
    ", {tie_break.verdict(tie)}."
  </p>
}
