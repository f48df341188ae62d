// The race board: a column for each fleet, in which sailors are dragged into finishing order.
import icons { Icon }
import widgets/tabs
import ../rules/club { Fleet }
import ../rules/weekend { max_races }
import ../store
import ./desk { Desk }
import ./fleet_column { FleetColumn }
import ./protests { OpenProtests }

// A phone, held either way.
const phone = "(max-width: 960px)"

pub view Board() {
  var is_phone = Window.matches_media(phone)

  // The protests are moved here, and not by a style, so that Tab meets them where they're seen.
  task follow_width {
    loop {
      await Window.wait_for(["resize"])
      @is_phone = Window.matches_media(phone)
    }
  }

  if @is_phone and not store.protests.is_empty() { <div class="protests"><OpenProtests/></div> }
  <RaceTabs/>
  <div class="board">
    <tabs.Panel id="races" class="fleets">
      // The key ends any drag when the board turns to another race.
      for fleet in Fleet.all key (store.weekend_at, store.race_at, fleet) {
        <FleetColumn fleet={fleet}/>
      }
    </tabs.Panel>
    <Desk has_protests={not @is_phone}/>
  </div>
}

view RaceTabs() {
  live positions = List.filled_by(store.shown.races.size, at => Size(at))

  fn add_race() {
    at = store.weekend_at
    store.change(season => season.add_race(at))
    store.show_race(store.shown.races.size - 1)
  }

  fn remove_race() {
    at = store.weekend_at
    store.change(season => season.remove_race(at))
  }

  <div class="races">
    <tabs.Tabs
      id="races"
      aria-label="Races"
      items={@positions}
      selected={store.race_at}
      on.select={store.show_race(value)}
    >
      view label(at) { "Race {at + 1}" }
    </tabs.Tabs>
    <button class="ghost small" disabled={@positions.size >= max_races} on.click={add_race()}>
      <Icon name={icons.plus}/>"Add a race"
    </button>
    if store.shown.can_remove_race() {
      <button class="ghost small" on.click={remove_race()}>"Remove race {@positions.size}"</button>
    }
  </div>
}
