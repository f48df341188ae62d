// One fleet's part of a race: its finishing order, and below that those who are still in the pits.
import icons { Icon }
import extra/sortable
import widgets/floating
import widgets/menus
import ../rules/club { Fleet }
import ../rules/race { Change, Line, Mark, SailorId }
import ../rules/scoring { Outcome }
import ../store
import ../words
import ./parts { FleetHeading, SailorName }
import ./protests { DropProtest, ProtestForm }
import ./row_buttons { RowButtons }
import ./while_unchanged { WhileUnchanged }

data Boat { id: SailorId, name: Text, line: Line?, outcome: Outcome }

// The board's two lists.
const finish_line = 0
const pits = 1

pub view FleetColumn(fleet: Fleet) {
  var protested: SailorId? = none
  var in_question: (SailorId, Change)? = none
  live lines = store.shown.races[store.race_at].lines_in(fleet)
  live starters = @lines.filter(line => line.has_started()).map(line => line.sailor)
  live waiting = store.shown.members(fleet).filter(sailor => not @starters.has(sailor))
  live lists = [@starters.map(it => boat(it, @lines)), @waiting.map(it => boat(it, @lines))]
  live board = sortable.board(@lists, boat => boat.id, boat => boat.name, on.move: drop(value))

  fn protest(sailor: SailorId) {
    store.stay()
    @protested = sailor
  }

  fn record(sailor: SailorId, change: Change) {
    if @lines.any(line => line.sailor == sailor and line.loses_protest(change)) {
      store.stay()
      @in_question = (sailor, change)
    } else {
      store.record(sailor, change)
    }
  }

  // The arrow goes with its row, so a scorer who is using the keys is handed on to the next.
  fn finish(sailor: SailorId, is_by_key: Bool) {
    was_at = @waiting.find(sailor) else return
    if not store.record(sailor, :place(none)) or not is_by_key { return }
    column = ".fleet-card.{fleet.name}"
    if @waiting.is_empty() {
      Window.focus_match("{column} .order > li:last-of-type button", 0)
    } else {
      Window.focus_match("{column} .pits .finish", min(was_at, @waiting.size - 1))
    }
  }

  fn drop(move: sortable.Move<SailorId>) {
    if move.to.list == finish_line {
      record(move.id, :place(move.before))
    } else if move.from.list == finish_line {
      record(move.id, :erase)
    }
  }

  <section class="fleet-card {fleet.name}" aria-label="{fleet.title} fleet">
    <FleetHeading fleet={fleet}>
      "{@starters.size} of {store.shown.size_of(fleet)} started"
    </FleetHeading>
    if store.shown.size_of(fleet) == 0 {
      <p class="hint">"Nobody is in {fleet.title} this weekend."</p>
    } else {
      <sortable.Column
        board={@board}
        index={finish_line}
        label="{fleet.title} finishing order"
        class="boats order"
      >
        view row(boat) {
          <BoatRow
            boat={boat}
            on.finish={finish(boat.id, value)}
            on.record={record(boat.id, value)}
            on.protest={protest(boat.id)}
          />
        }
      </sortable.Column>
      <h3>"In the pits"</h3>
      <sortable.Column board={@board} index={pits} label="{fleet.title} pits" class="boats pits">
        view row(boat) {
          <BoatRow
            boat={boat}
            on.finish={finish(boat.id, value)}
            on.record={record(boat.id, value)}
            on.protest={protest(boat.id)}
          />
        }
      </sortable.Column>
    }
    if @protested is some(sailor) {
      <WhileUnchanged subject={details_of(sailor, @lines)} on.close={@protested = none}>
        <ProtestForm sailor={sailor} on.close={@protested = none}/>
      </WhileUnchanged>
    }
    if @in_question is some((sailor, change)) {
      <WhileUnchanged subject={details_of(sailor, @lines)} on.close={@in_question = none}>
        <DropProtest sailor={sailor} change={change} on.close={@in_question = none}/>
      </WhileUnchanged>
    }
  </section>
}

fn boat(id: SailorId, lines: [Line]) -> Boat {
  line = lines.filter(it => it.sailor == id).pop()
  Boat { id, name: store.saved.name_of(id), line, outcome: scoring.outcome_in(lines, id) }
}

fn details_of(sailor: SailorId, lines: [Line]) -> (Text?, List<Line>) {
  (store.saved.sailors.get(sailor)?.name, lines.filter(it => it.sailor == sailor))
}

// `on.finish` says whether the arrow was pressed by a key.
view BoatRow(boat: Boat, on.finish: Bool, on.record: Change, on.protest) {
  match boat.outcome {
    :placed(place) => <span class="place">"{place}"</span>
    else => if boat.line is some(line) {
      <span class="code {line.mark.name}">{words.code(boat.outcome)}</span>
    }
  }
  <SailorName sailor={boat.id}/>
  if boat.line?.protest is not none {
    <Icon name={icons.flag} class="protested" role="img" aria-label="Under protest"/>
  }
  <RowButtons>
    if not boat.outcome.has_started() {
      // An Enter that's held down mustn't finish the whole pits.
      <button
        class="icon small finish"
        aria-label="Finish {boat.name}"
        data-tip="Next across the line"
        on.click={on.finish(event.click_count == 0)}
        on.keydown.enter={if event.repeat { event.prevent_default() }}
      >
        <Icon name={icons.arrow_up_to_line}/>
      </button>
    }
    <MarkMenu boat={boat} on.record={on.record(value)} on.protest={on.protest()}/>
  </RowButtons>
}

view MarkMenu(boat: Boat, on.record: Change, on.protest) {
  <menus.Menu
    class="ghost icon small"
    aria-label="Mark {boat.name}"
    placement={floating.Placement { align: :end }}
  >
    view label() { <Icon name={icons.ellipsis}/> }
    for mark in Mark.all {
      <menus.RadioItem checked={boat.line?.mark == mark} on.click={on.record(:mark(mark))}>
        {mark.title}
      </menus.RadioItem>
    }
    <menus.RadioItem checked={boat.line is none} on.click={on.record(:erase)}>
      "Did not start"
    </menus.RadioItem>
    if boat.outcome.has_started() {
      <hr/>
      <menus.MenuItem on.click={on.protest()}>"Protest…"</menus.MenuItem>
    }
  </menus.Menu>
}
