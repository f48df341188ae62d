// The row of weekends, above whatever is shown of the chosen one.
import icons { Icon }
import locale
import widgets/tabs
import ../store
import ./weekend_form { EditWeekend }
import ./while_unchanged { WhileUnchanged }

pub view WeekendStrip(children: view()) {
  var is_editing = false
  live positions = List.filled_by(store.saved.weekends.size, at => Size(at))

  // A long season's row scrolls, and the chosen weekend may be far along it.
  task reveal_chosen {
    restart on store.weekend_at

    await next_draw()
    Window.scroll_into_view("weekend-{store.weekend_at}")
  }

  fn edit_weekend() {
    store.stay()
    @is_editing = true
  }

  <div class="strip">
    <tabs.Tabs
      id="weekends"
      class="weekend-tabs"
      aria-label="Weekends"
      items={@positions}
      selected={store.weekend_at}
      on.select={store.show_weekend(value)}
    >
      view label(at) { <WeekendLabel at={at}/> }
    </tabs.Tabs>
    <button
      class="ghost icon"
      aria-label="Edit weekend {store.weekend_at + 1}"
      data-tip="Change its date or lake"
      on.click={edit_weekend()}
    >
      <Icon name={icons.pencil}/>
    </button>
  </div>
  if @is_editing {
    <WhileUnchanged
      subject={(store.weekend_at, store.shown.day, store.shown.lake)}
      on.close={@is_editing = false}
    >
      <EditWeekend on.close={@is_editing = false}/>
    </WhileUnchanged>
  }
  <tabs.Panel id="weekends">children()</tabs.Panel>
}

view WeekendLabel(at: Size) {
  weekend = store.saved.weekends.get(at) else return

  <strong id="weekend-{at}">
    "Weekend {at + 1}"
    if store.shifts.any(it => it.weekend == at) {
      <Icon name={icons.history} class="flag" role="img" aria-label="would have differed"/>
    }
  </strong>
  <small>
    {locale.date(weekend.day, :month_and_day)}
    if not weekend.lake.is_empty() { " · {weekend.lake}" }
  </small>
}
