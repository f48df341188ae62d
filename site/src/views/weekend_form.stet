// The dialogs that open the next weekend, and that change a weekend's date and lake.
import time
import unicode
import widgets/dialog
import ../store
import ../words
import ./parts { AskFirst }
import ./while_unchanged { WhileUnchanged }

pub view OpenWeekend(on.close) {
  live number = store.saved.weekends.size + 1
  live latest = store.saved.latest()
  live moving = store.saved.proposals(store.saved.last()).count(it => it.to != it.from)

  fn open(day: time.Date, lake: Text) {
    if not store.change(season => season.open_weekend(day, lake)) { return }
    store.show_weekend(store.saved.last())
    store.show_screen(:board)
    on.close()
  }

  <dialog.Dialog aria-label="Open weekend {@number}" on.close={on.close()}>
    <h2>"Open weekend {@number}"</h2>
    <p>
      "{@moving.with_noun("sailor changes", "sailors change")} fleet. You can still correct earlier results afterward."
    </p>
    if not store.protests.is_empty() {
      <p class="alert warning">
        "{store.protests.size.with_noun("protest is", "protests are")} still to be heard, which may change the fleets."
      </p>
    }
    <WeekendForm
      first_day={@latest.day.plus_days(7) else @latest.day}
      first_lake={@latest.lake}
      accept="Draw the fleets"
      on.save={open(value.0, value.1)}
      on.close={on.close()}
    />
  </dialog.Dialog>
}

pub view EditWeekend(on.close) {
  var is_asking = false

  fn save(day: time.Date, lake: Text) {
    at = store.weekend_at
    if store.change(season => season.describe(at, day, lake)) { on.close() }
  }

  fn cancel_weekend() {
    if not store.change(season => season.cancel_weekend()) { return }
    store.show_weekend(store.saved.last())
    on.close()
  }

  <dialog.Dialog aria-label="Weekend {store.weekend_at + 1}" on.close={on.close()}>
    <h2>"Weekend {store.weekend_at + 1}"</h2>
    <WeekendForm
      first_day={store.shown.day}
      first_lake={store.shown.lake}
      accept="Save"
      on.save={save(value.0, value.1)}
      on.close={on.close()}
    >
      if store.is_latest and store.saved.can_cancel_weekend() {
        <button
          type="button"
          class="danger"
          on.click={if losses().is_empty() { cancel_weekend() } else { @is_asking = true }}
        >
          "Remove this weekend"
        </button>
      }
    </WeekendForm>
  </dialog.Dialog>
  if @is_asking {
    <WhileUnchanged subject={(store.saved.last(), store.shown)} on.close={@is_asking = false}>
      <AskFirst
        title="Remove weekend {store.weekend_at + 1}?"
        accept="Remove it"
        on.accept={cancel_weekend()}
        on.close={@is_asking = false}
      >
        <p>"These changes to its rules and roster would be lost:"</p>
        <ul>
          for at, loss in losses() key at { <li>{loss}</li> }
        </ul>
      </AskFirst>
    </WhileUnchanged>
  }
}

// What removing the latest weekend would throw away.
fn losses() -> List<Text> {
  season = store.saved
  if not season.can_cancel_weekend() { return [] }
  (before, latest) = (season.weekends[season.last() - 1], season.latest())
  words.changed_settings(before.settings, latest.settings) + season.roster_changes().map(sailor => {
    "{season.name_of(sailor)} was put in {latest.fleet_of(sailor)?.title else "Not racing"}"
  })
}

view WeekendForm(
  first_day: time.Date,
  first_lake: Str,
  accept: Str,
  children: view(),
  on.save: (time.Date, Text),
  on.close,
) {
  var day: time.Date? = first_day
  var lake: Text = first_lake

  <form on.submit={if @day is some(day) { on.save((day, unicode.trim(@lake))) }}>
    <label>"Date" <input type="date" required value={edit @day}/></label>
    <label>"Lake" <input maxlength="40" value={edit @lake}/></label>
    <footer>
      children()
      <button type="button" on.click={on.close()}>"Cancel"</button>
      <button class="primary" disabled={@day is none}>{accept}</button>
    </footer>
  </form>
}
