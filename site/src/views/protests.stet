// Lodging a protest, and settling one with its consequences in view.
import icons
import locale
import unicode
import widgets/dialog
import ../rules/protests { Protest }
import ../rules/race { Change, SailorId }
import ../store
import ./parts { AskFirst, FleetName, Note }

// A protest may be heard weeks after its race, so this lists those of every weekend.
pub view OpenProtests() {
  for protest in store.protests key (protest.weekend, protest.race, protest.sailor) {
    <Hearing protest={protest}/>
  }
}

view Hearing(protest: Protest) {
  live name = store.saved.name_of(protest.sailor)
  live stakes = protests.stakes(store.saved, protest)
  live new_lead = protests.lead_at_stake(store.saved, store.rounds, protest)

  // This turns the board to the protest's race, so that the scorer sees what was changed.
  fn settle(decision: Change) {
    store.show_weekend(protest.weekend)
    store.show_race(protest.race)
    store.record(protest.sailor, decision)
  }

  <Note title="Protest against {@name}" icon={icons.flag} class="attention hearing">
    <p>
      <small>"Weekend {protest.weekend + 1}, race {protest.race + 1}"</small>
      if not protest.reason.is_empty() { <br/> <q>{protest.reason}</q> }
    </p>
    if @stakes.is_empty() {
      <p>"Upholding it would change nobody's fleet."</p>
    } else {
      <p>"If it's upheld, that weekend's results would put:"</p>
      <ul>
        for stake in @stakes key stake.sailor {
          <li>
            "{store.saved.name_of(stake.sailor)} in "
            <FleetName fleet={stake.if_upheld}/>
            ", not {stake.if_dismissed.title}"
          </li>
        }
      </ul>
    }
    if @new_lead is some(leaders) {
      names = locale.list(leaders.map(sailor => Text(store.saved.name_of(sailor))))
      <p class="new-lead">
        "If it's upheld, {names} would {if leaders.size == 1 { "lead" } else { "share the lead in" }} the championship."
      </p>
    }
    <div class="row">
      <button
        class="primary small"
        aria-label="Uphold the protest against {@name}"
        on.click={settle(:uphold)}
      >
        "Uphold"
      </button>
      <button
        class="small"
        aria-label="Dismiss the protest against {@name}"
        on.click={settle(:dismiss)}
      >
        "Dismiss"
      </button>
    </div>
  </Note>
}

pub view ProtestForm(sailor: SailorId, on.close) {
  var reason = store.shown.races[store.race_at].line_of(sailor)?.protest else ""
  live title = "Protest against {store.saved.name_of(sailor)}"

  fn lodge() {
    if store.record(sailor, :protest(unicode.trim(@reason))) { on.close() }
  }

  <dialog.Dialog aria-label={@title} on.close={on.close()}>
    <h2>{@title}</h2>
    <p>
      "Their result in race {store.race_at + 1} stands until the hearing. If the protest is upheld, they're disqualified."
    </p>
    <form on.submit={lodge()}>
      <label>"What happened" <input maxlength="120" value={edit @reason}/></label>
      <footer>
        <button type="button" on.click={on.close()}>"Cancel"</button>
        <button class="primary">"Lodge the protest"</button>
      </footer>
    </form>
  </dialog.Dialog>
}

// Asks before a change that takes a sailor's protest with it.
pub view DropProtest(sailor: SailorId, change: Change, on.close) {
  live name = store.saved.name_of(sailor)
  live reason = store.shown.races[store.race_at].line_of(sailor)?.protest else ""
  live deed = if change is :erase { "Erasing their result" } else { "Putting them on duty" }

  <AskFirst
    title="Drop the protest against {@name}?"
    accept="Drop the protest"
    on.accept={if store.record(sailor, change) { on.close() }}
    on.close={on.close()}
  >
    <p>"{@deed} in race {store.race_at + 1} also drops the protest, which hasn't been heard."</p>
    if not @reason.is_empty() { <p><q>{@reason}</q></p> }
  </AskFirst>
}
