// The club's settings. They're saved together, so that a half-typed number never rescores a race.
import unicode
import widgets/toasts
import ../rules/club { BerthCount, Berths, DropInterval, Grace, Settings }
import ../store
import ./parts { AskFirst }
import ./while_unchanged { WhileUnchanged }

pub view SettingsForm(club_name: Str, saved: Settings, saved_interval: DropInterval?) {
  var name: Text = club_name
  var gold: BerthCount? = saved.berths.gold
  var silver: BerthCount? = saved.berths.silver
  var bronze: BerthCount? = saved.berths.bronze
  var rest = saved
  var weekends_per_drop = saved_interval
  var is_asking = false

  fn entered() -> Settings? {
    Settings {
      ..@rest,
      berths: Berths { gold: try @gold, silver: try @silver, bronze: try @bronze },
    }
  }

  live title = unicode.trim(@name)
  live can_save = not @title.is_empty()
    and entered() is some(new)
    and (new != saved or @title != club_name or @weekends_per_drop != saved_interval)

  fn submit() {
    settings = entered() else return
    if store.saved.latest().is_rescored_by(settings.berths) { @is_asking = true } else { save() }
  }

  fn save() {
    @is_asking = false
    (settings, new_name, interval) = (entered() else return, Text(@title), @weekends_per_drop)
    is_saved = store.change(season => {
      season.adopt(settings)
      season.club = new_name
      season.weekends_per_drop = interval
    })

    if is_saved { toasts.show("The rules are saved.", kind: :success) }
  }

  <form class="card" on.submit={submit()}>
    <label>"Club name" <input maxlength="60" value={edit @name}/></label>
    <div class="berths">
      <label>"Gold berths" <input inputmode="numeric" value={edit @gold}/></label>
      <label>"Silver berths" <input inputmode="numeric" value={edit @silver}/></label>
      <label>"Bronze berths" <input inputmode="numeric" value={edit @bronze}/></label>
    </div>
    if entered() is none {
      <p class="danger" role="alert">"Each fleet needs from 1 to 99 berths."</p>
    }
    <label>
      "Promotion and relegation"
      <select value={edit @rest.exchange}>
        <option value="0">"Nobody moves on results"</option>
        for count in 1..=5 {
          <option value="{count}">"{count} up and {count} down"</option>
        }
      </select>
    </label>
    <label>
      <input type="checkbox" checked={edit @rest.spares_thin_turnout}/>
      "Nobody who sailed goes down if fewer than half started"
    </label>
    <label>
      "Dropped scores"
      <select value={edit @rest.races_per_drop}>
        <option value="">"Every race counts"</option>
        for races in 2..=12 {
          <option value="{races}">"One for every {races} races"</option>
        }
      </select>
    </label>
    <label>
      <input type="checkbox" checked={edit @rest.can_drop_disqualification}/>
      "A disqualification can be dropped"
    </label>
    <label>
      "Weekends a sailor may miss"
      <select value={edit @rest.grace}>
        <option value="0">"None"</option>
        for weekends in 1..=5 { <option value="{weekends}">"{weekends} in a row"</option> }
        <option value="">"Any number"</option>
      </select>
    </label>
    <label>
      "Championship drops"
      <select value={edit @weekends_per_drop}>
        <option value="">"None"</option>
        for weekends in 2..=12 {
          <option value="{weekends}">"One for every {weekends} weekends"</option>
        }
      </select>
    </label>
    <footer><button class="primary" disabled={not @can_save}>"Save the rules"</button></footer>
  </form>
  if @is_asking {
    <WhileUnchanged subject={store.saved.last()} on.close={@is_asking = false}>
      <AskFirst
        title="Change the berths for weekend {store.saved.weekends.size}?"
        accept="Change the berths"
        decline="Cancel"
        on.accept={save()}
        on.close={@is_asking = false}
      >
        <p>"This weekend's championship scores go by its berths, so changing them rescores it."</p>
        <p>"Opening the next weekend first leaves those scores alone."</p>
      </AskFirst>
    </WhileUnchanged>
  }
}
