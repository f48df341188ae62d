// The row of weekends, above whatever is shown of the chosen one.
import locale
import widgets/tabs
import ../store

pub view WeekendStrip(children: view()) {
  live positions = List.filled_by(store.saved.weekends.size, at => Size(at))

  <div class="strip">
    <tabs.Tabs
      id="weekends"
      class="weekend-tabs"
      aria-label="Weekends"
      items={@positions}
      selected={store.weekend_at}
      on.select={store.show_weekend(value)}
    >
      view label(at) { <WeekendLabel at={at}/> }
    </tabs.Tabs>
  </div>
  <tabs.Panel id="weekends">children()</tabs.Panel>
}

view WeekendLabel(at: Size) {
  weekend = store.saved.weekends.get(at) else return

  <strong>"Weekend {at + 1}"</strong>
  <small>"{locale.date(weekend.day, :month_and_day)} · {weekend.lake}"</small>
}
