// The standings: a table of scores for each fleet, with its ties worked out beside it.
import fields
import icons { Icon }
import extra/data_table
import ../rules/points { Points }
import ../rules/race { SailorId }
import ../rules/scoring { Score }
import ../rules/series
import ../rules/standings { Card, Standings }
import ../store
import ../words
import ./parts { Entrant, Figure, FleetHeading, MoveTag, RaceCell }
import ./printout
import ./tie_break { Ties }
import ./working { Working }

pub view Results() {
  var explained: SailorId? = none

  <div class="stack">
    <div class="row">
      <p class="legend">"Pick a name to see that score worked out. {words.race_codes}"</p>
      <button class="small" on.click={printout.print()}>
        <Icon name={icons.printer}/>"Print the sheet"
      </button>
    </div>
    for table in store.tables key (store.weekend_at, table.fleet) {
      <FleetResults fleet_table={table} on.pick={@explained = value}/>
    }
  </div>
  if @explained is some(sailor) { <Working sailor={sailor} on.close={@explained = none}/> }
}

view FleetResults(fleet_table: Standings, on.pick: SailorId) {
  fleet = fleet_table.fleet
  drops = series.drops_allowed(fleet_table.races.size, store.shown.settings.races_per_drop)

  <section class="fleet-card {fleet.name}" aria-label="{fleet.title} standings">
    <FleetHeading fleet={fleet}>
      "{fleet_table.races.size.with_noun("race", "races")}, {drops.with_noun("drop", "drops")}"
    </FleetHeading>
    if fleet_table.races.is_empty() {
      <p class="hint">"{fleet.title} hasn't raced this weekend."</p>
    } else {
      <div class="sheet" class.long={fleet_table.races.size > 4}>
        <ScoreTable fleet_table={fleet_table} on.pick={on.pick(value)}/>
        <Ties ties={fleet_table.ties().map(tie_break.in_fleet)}/>
      </div>
    }
  </section>
}

// What a table sorts by. A sailor who started no race has no place and no totals.
data Row { sailor: SailorId, place: Int?, name: Text, gross: Points?, net: Points? }
Row is fields.Fields

fn row_of(card: Card, fleet_table: Standings) -> Row {
  position = fleet_table.position_of(card.sailor)
  Row {
    sailor: card.sailor,
    place: position.map(at => Int(at) + 1),
    name: store.saved.name_of(card.sailor),
    gross: position.map(_ => card.gross()),
    net: position.map(at => fleet_table.ranked[at].merit.net),
  }
}

fn race_field(race: Size) -> Text { "race-{race}" }

// What's left for the races in a window that's 1360 wide and has a scroll bar.
const room_for_races = 756

// On a phone each row is a card, which leaves the races to the sailor's own working.
fn columns_for(races: [Size]) -> List<data_table.Column> {
  var columns: List<data_table.Column> = [data_table.column("name", "Sailor", width: 230)]
  for race in races {
    columns.push(
      data_table.column(
        race_field(race),
        "R{race + 1}",
        width: min(84, room_for_races / races.size),
        numeric: true,
        cell_class: "wide-only",
        has_data: false,
      )
    )
  }

  columns + [
    data_table.column("gross", "Total", width: 76, cell_class: "wide-only"),
    data_table.column("net", "Net", width: 76, cell_class: "card-top"),
    data_table.column("next", "Next", width: 120, cell_class: "card-top", has_data: false),
  ]
}

view ScoreTable(fleet_table: Standings, on.pick: SailorId) {
  live cards = fleet_table.cards()
  live rows = @cards.map(card => row_of(card, fleet_table))
  live columns = columns_for(fleet_table.races)
  live table = data_table.table(@rows, row => "{row.sailor}", @columns, is_paged: false)

  fn score_of(sailor: SailorId, field: Str) -> (Card, Score)? {
    card = try @cards.first_where(it => it.sailor == sailor)
    (card, try card.scores.first_where(score => race_field(score.event) == field))
  }

  <data_table.Table
    table={@table}
    label="{fleet_table.fleet.title} scores"
    class="score-table pin-first"
  >
    view cell(row, field) {
      match field {
        "name" => <Entrant place={row.place} name={row.name} on.pick={on.pick(row.sailor)}/>
        "next" => <div class="next">
          if store.proposal_for(row.sailor) is some(proposal) { <MoveTag proposal={proposal}/> }
        </div>
        "gross" => if row.gross is some(gross) { <Figure value={gross}/> } else { "–" }
        "net" => if row.net is some(net) { <b><Figure value={net}/></b> } else { "–" }
        else => if score_of(row.sailor, field) is some((card, score)) {
          <RaceCell card={card} score={score}/>
        }
      }
    }
  </data_table.Table>
}
