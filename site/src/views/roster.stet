// The club's sailors in the latest weekend's fleets, where they can be added, moved and promoted.
import icons { Icon }
import locale
import extra/sortable
import ../rules/club { Fleet }
import ../rules/race { SailorId }
import ../rules/season { Sailor }
import ../rules/vacancies
import ../store
import ./parts { BerthDots, FleetHeading, SailorName }
import ./row_buttons { RowButtons }
import ./sailor_form { AddSailor, EditSailor }
import ./while_unchanged { WhileUnchanged }

// The board's lists. The last is for sailors who are in no fleet.
const groups: List<Fleet?> = [:gold, :silver, :bronze, none]

data Member { id: SailorId, name: Text }

pub view Roster() {
  var editing: SailorId? = none
  live latest = store.saved.latest()
  live lists = groups.map(group => members_of(group))
  live board = sortable.board(@lists, it => it.id, it => it.name, on.move: drop(value))

  <header class="lead">
    <hgroup>
      <h2>"Sailors for weekend {store.saved.weekends.size}"</h2>
      <p>
        "Drag a sailor to another fleet to move them by hand. Anyone with a result this weekend is locked in."
      </p>
    </hgroup>
  </header>
  <AddSailor/>
  <div class="fleets">
    for at, group in groups key at {
      <section class="fleet-card {group?.name else "ashore"}">
        if group is some(fleet) {
          berths = @latest.settings.berths.of(fleet)
          <FleetHeading fleet={fleet}>
            "{@lists[at].size} of {berths.with_noun("berth", "berths")}"
          </FleetHeading>
          <BerthDots taken={@lists[at].size} berths={berths}/>
          <Promote fleet={fleet}/>
        } else {
          <header class="fleet-heading">
            <h2>"Not racing"</h2><small>"They hold no berth"</small>
          </header>
        }
        <sortable.Column
          board={@board}
          index={at}
          label={group?.title else "Not racing"}
          class="boats members"
        >
          view row(member) {
            <MemberRow member={member} on.change={@editing = member.id}/>
          }
        </sortable.Column>
      </section>
    }
  </div>
  if @editing is some(id) {
    <WhileUnchanged subject={details_of(id)} on.close={@editing = none}>
      <EditSailor id={id} on.close={@editing = none}/>
    </WhileUnchanged>
  }
}

view Promote(fleet: Fleet) {
  live next = vacancies.next_in_line(store.saved, fleet)

  fn promote(named: SailorId) {
    store.change(season => vacancies.promote(edit season, named, fleet))
  }

  // The last promotion takes the button away. The tabindex lets this box take over its focus, so
  // that a scorer who is using the keys or a screen reader keeps their place.
  <div class="offer" tabindex="-1">
    if @next is some(sailor) {
      // A press leaves another name on the button, which a double click or a held Enter mustn't
      // promote.
      <button
        class="small promote"
        on.click={if event.click_count <= 1 { promote(sailor) }}
        on.keydown.enter={if event.repeat { event.prevent_default() }}
      >
        <Icon name={icons.chevrons_up}/>"Promote {store.saved.name_of(sailor)}"
      </button>
    }
  </div>
}

view MemberRow(member: Member, on.change) {
  <SailorName sailor={member.id}/>
  if store.saved.latest().has_result(member.id) {
    <Icon name={icons.lock} class="locked" role="img" aria-label="Has a result"/>
  }
  <RowButtons>
    <button class="ghost icon small" aria-label="Edit {member.name}" on.click={on.change()}>
      <Icon name={icons.pencil}/>
    </button>
  </RowButtons>
}

fn details_of(id: SailorId) -> (Sailor, Fleet?)? {
  (try store.saved.sailors.get(id), store.saved.latest().fleet_of(id))
}

fn members_of(group: Fleet?) -> List<Member> {
  var members = List<Member>()
  for id, sailor in store.saved.sailors {
    if store.saved.latest().fleet_of(id) == group { members.push(Member { id, name: sailor.name }) }
  }

  locale.sort_by(edit members, member => member.name)
  members
}

fn drop(move: sortable.Move<SailorId>) {
  if move.to.list == move.from.list { return }
  store.change(season => season.assign(move.id, groups[move.to.list]))
}
