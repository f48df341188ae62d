// The championship: one table for the whole club, with its ties worked out below it.
import fields
import extra/data_table
import ../rules/campaigns { Score }
import ../rules/championship
import ../rules/race { SailorId }
import ../rules/rounds { Round }
import ../rules/series
import ../store
import ../words
import ./championship_working { ChampionshipWorking }
import ./parts { Entrant, Figure, ScoreCell }
import ./tie_break { Ties }

pub view Championship() {
  var explained: SailorId? = none
  live ties = championship.ties(store.overall).map(tie_break.in_championship)
  live drops = series.drops_allowed(store.rounds.size, store.saved.weekends_per_drop)

  <header class="lead">
    <hgroup>
      <h2>"Season championship"</h2>
      <p>
        "{store.rounds.size.with_noun("weekend counts", "weekends count")}, with {@drops.with_noun("drop", "drops")}."
      </p>
    </hgroup>
  </header>
  <div class="stack">
    if not store.protests.is_empty() {
      <p class="alert warning">
        "This table is provisional, since {store.protests.size.with_noun("protest is", "protests are")} still to be heard."
      </p>
    }
    if store.overall.is_empty() {
      <p class="empty">"The table begins once a fleet has raced."</p>
    } else {
      <p class="legend">"Pick a name to see that score worked out. {words.weekend_codes}"</p>
      <section class="fleet-card overall" aria-label="Championship">
        <Table on.pick={@explained = value}/>
        <Ties ties={@ties}/>
      </section>
    }
  </div>
  if @explained is some(sailor) {
    <ChampionshipWorking sailor={sailor} on.close={@explained = none}/>
  }
}

// What the table sorts by. Each net has its own denominator, so that column goes by the row's
// position in the championship.
data Row { sailor: SailorId, name: Text, position: Size }
Row is fields.Fields

fn weekend_field(weekend: Size) -> Text { "weekend-{weekend}" }

// The net comes first, since a long season scrolls sideways. On a phone each row is a card, which
// leaves the weekends to the sailor's own working.
fn columns_for(counted: [Round]) -> List<data_table.Column> {
  var columns: List<data_table.Column> = [
    data_table.column("name", "Sailor", width: 230),
    data_table.column("position", "Net", width: 110, cell_class: "card-top"),
  ]
  for round in counted {
    columns.push(
      data_table.column(
        weekend_field(round.weekend),
        "W{round.weekend + 1}",
        width: 90,
        numeric: true,
        cell_class: "wide-only",
        has_data: false,
      )
    )
  }

  columns
}

// A data table is some 20 pixels wider than its columns, and scrolls sideways if it's given less.
// This allows for those, with some to spare, which goes to the last column.
const room_beside_columns = 48

view Table(on.pick: SailorId) {
  live rows = List.filled_by(store.overall.size, position => {
    sailor = store.overall[position].sailor()
    Row { sailor, name: store.saved.name_of(sailor), position }
  })

  live columns = columns_for(store.rounds)
  live table = data_table.table(@rows, row => "{row.sailor}", @columns, is_paged: false)

  // The last column would otherwise take all the spare room, and stand far from the rest.
  live widest = @columns.sum(it => Int(it.width else 0)) + room_beside_columns

  <data_table.Table
    table={@table}
    label="Championship scores"
    class="score-table pin-first"
    style.max-width="{@widest}px"
  >
    view cell(row, field) {
      <Cell row={row} field={field} on.pick={on.pick(row.sailor)}/>
    }
  </data_table.Table>
}

view Cell(row: Row, field: Str, on.pick) {
  placed = store.overall.get(row.position) else return
  campaign = placed.contender.campaign

  match field {
    "name" => <Entrant place={placed.place} name={row.name} on.pick={on.pick()}/>
    "position" => <b><Figure value={placed.contender.merit.net} parts={campaign.parts}/></b>
    else => if campaign.scores.first_where(it => weekend_field(it.event) == field) is some(score) {
      <WeekendCell score={score} parts={campaign.parts}/>
    }
  }
}

pub view WeekendCell(score: Score, parts: Int) {
  <span class="outing {if score.outcome.outing is :ranked(fleet, _) { fleet.name } else { "unranked" }}">
    <ScoreCell
      value={score.points}
      parts={parts}
      code={words.weekend_code(score)}
      is_dropped={score.is_dropped}
    />
  </span>
}
