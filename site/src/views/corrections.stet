// Shows whose fleet would have changed, now that earlier results have been corrected.
import icons
import ../rules/corrections { Shift }
import ../store
import ./parts { FleetName, Note }

pub view Corrections() {
  // A correction only reaches forward, so this leaves out the weekends before the shown one.
  live affected =
    store.shifts.filter(it => it.weekend >= store.weekend_at).group_by(it => it.weekend)

  for weekend, shifts in @affected { <Aftermath weekend={weekend} shifts={shifts}/> }
  if not store.is_latest and @affected.is_empty() {
    <Note title="An earlier weekend" icon={icons.history}>
      <p>
        "You can still correct these results. As they stand, nobody's fleet would have changed."
      </p>
    </Note>
  }
}

view Aftermath(weekend: Size, shifts: List<Shift>) {
  movable = shifts.count(it => it.remedy == :can_move)

  <Note
    title="Weekend {weekend + 1} would have differed"
    icon={icons.history}
    class="attention shifts"
  >
    <ul>
      for shift in shifts key shift.sailor {
        <li>
          <p>
            <b>{store.saved.name_of(shift.sailor)}</b>
            " would have been in "
            <FleetName fleet={shift.due}/>"."
          </p>
          <small>{remedy_of(shift)}</small>
        </li>
      }
    </ul>
    if movable > 0 {
      <button class="primary small" on.click={store.change(season => season.redraw())}>
        "Move {movable.with_noun("sailor", "sailors")}"
      </button>
    }
  </Note>
}

fn remedy_of(shift: Shift) -> Text {
  (fleet, due) = (shift.fleet.title, shift.due.title)
  match shift.remedy {
    :can_move => "Hasn't raced in {fleet} yet, and can still move."
    :has_raced => "Stays in {fleet}, with results there already."
    :weekend_is_over => "Stays in {fleet}, since that weekend is over."
    :fleet_has_raced => "Stays in {fleet}, since {due} has begun racing."
    :fleet_is_full => "Stays in {fleet}, since {due} is full."
  }
}
