// The dialog that starts a season.
import locale
import unicode
import widgets/dialog
import ../rules/example
import ../rules/season { Season }
import ../store

pub view NewSeason(on.close) {
  var club: Text = if store.is_example { "" } else { store.saved.club }
  var day = locale.local_date(Clock.now())
  var lake = ""
  var keeps_sailors = not store.is_example

  fn start() {
    (name, first_day, first_lake) = (unicode.trim(@club), @day else return, unicode.trim(@lake))
    fresh = if @keeps_sailors {
      store.saved.carried_over(name, first_day, first_lake)
    } else {
      Season(name, first_day, first_lake)
    }

    if store.start_over(fresh, :roster) { on.close() }
  }

  fn show_example() {
    if store.start_over(example.sample, :board) { on.close() }
  }

  <dialog.Dialog aria-label="New season" on.close={on.close()}>
    <h2>"New season"</h2>
    <p>
      "This replaces the season that's in this browser. Download that first if you want to keep it."
    </p>
    <form on.submit={start()}>
      <label>"Club name" <input maxlength="60" value={edit @club}/></label>
      <label>"First weekend" <input type="date" required value={edit @day}/></label>
      <label>"Lake" <input maxlength="40" value={edit @lake}/></label>
      <label>
        <input type="checkbox" checked={edit @keeps_sailors}/>
        "Keep the rules, and the sailors in their proposed fleets"
      </label>
      if @keeps_sailors { <Unsettled/> }
      <footer>
        <button type="button" class="ghost" on.click={show_example()}>"Load the example"</button>
        <button type="button" on.click={on.close()}>"Cancel"</button>
        <button class="primary" disabled={unicode.trim(@club).is_empty() or @day is none}>
          "Start the season"
        </button>
      </footer>
    </form>
  </dialog.Dialog>
}

// What could still change the proposed fleets, and ends with this season.
view Unsettled() {
  protests = store.protests.size
  moves = store.shifts.count(it => it.remedy == :can_move)

  if protests > 0 {
    <p class="alert warning">
      "{protests.with_noun("protest is", "protests are")} still open, and would never be heard."
    </p>
  }
  if moves > 0 {
    <p class="alert warning">
      "{moves.with_noun("move", "moves")} can still be made after a correction, and would be lost."
    </p>
  }
}
