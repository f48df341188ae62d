// The forms that add a sailor to the club, and that change one.
import unicode
import widgets/dialog
import ../rules/club { Fleet }
import ../rules/race { SailorId }
import ../rules/season { Sailor }
import ../store

pub view AddSailor() {
  var name = ""
  var sail = ""
  var fleet = Fleet.bronze
  live is_taken = is_name_taken(@name, none)

  fn add() {
    (sailor, chosen) = (tidied(@name, @sail), @fleet)
    if not store.change(season => season.add_sailor(sailor, chosen)) { return }
    (@name, @sail) = ("", "")
    Window.focus("new-name")
  }

  <form class="add" on.submit={add()}>
    <label>
      "Name" <input id="new-name" maxlength="40" autocomplete="off" value={edit @name}/>
    </label>
    <label>"Sail number" <input maxlength="12" autocomplete="off" value={edit @sail}/></label>
    <label>
      "Fleet"
      <select value={edit @fleet}>
        for choice in Fleet.all { <option value={choice.name}>{choice.title}</option> }
      </select>
    </label>
    <button class="primary" disabled={unicode.trim(@name).is_empty() or @is_taken}>
      "Add sailor"
    </button>
    if @is_taken { <NameIsTaken/> }
  </form>
}

pub view EditSailor(id: SailorId, on.close) {
  var name = store.saved.sailors[id].name
  var sail = store.saved.sailors[id].sail
  var fleet = store.saved.latest().fleet_of(id)
  live is_taken = is_name_taken(@name, id)
  live is_locked = store.saved.latest().has_result(id)

  fn save() {
    (sailor, chosen, may_move) = (tidied(@name, @sail), @fleet, not @is_locked)
    is_saved = store.change(season => {
      season.rename(id, sailor)
      if may_move and chosen != season.latest().fleet_of(id) { season.assign(id, chosen) }
    })

    if is_saved { on.close() }
  }

  <dialog.Dialog aria-label="Edit a sailor" on.close={on.close()}>
    <h2>"Edit a sailor"</h2>
    <form on.submit={save()}>
      <label>"Name" <input maxlength="40" value={edit @name}/></label>
      if @is_taken { <NameIsTaken/> }
      <label>"Sail number" <input maxlength="12" value={edit @sail}/></label>
      <label>
        "Fleet"
        <select disabled={@is_locked} value={edit @fleet}>
          for choice in Fleet.all { <option value={choice.name}>{choice.title}</option> }
          <option value="">"Not racing"</option>
        </select>
        if @is_locked {
          <small>"They have a result this weekend, so their fleet is settled."</small>
        }
      </label>
      <footer>
        <button type="button" on.click={on.close()}>"Cancel"</button>
        <button class="primary" disabled={unicode.trim(@name).is_empty() or @is_taken}>
          "Save"
        </button>
      </footer>
    </form>
  </dialog.Dialog>
}

view NameIsTaken() {
  <p class="danger" role="alert">"The club already has a sailor of that name."</p>
}

fn tidied(name: Str, sail: Str) -> Sailor {
  Sailor { name: unicode.trim(name), sail: unicode.trim(sail) }
}

// `owner` is the sailor who is being edited, and may keep their own name.
fn is_name_taken(name: Str, owner: SailorId?) -> Bool {
  for id, sailor in store.saved.sailors {
    if id != owner and unicode.name_key(sailor.name) == unicode.name_key(name) { return true }
  }

  false
}
