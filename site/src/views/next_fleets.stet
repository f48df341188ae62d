// The fleets that the shown weekend's results call for, with the reason for each sailor's.
import ../rules/club { Fleet }
import ../rules/promotion
import ../store
import ../words
import ./corrections { Corrections }
import ./parts { BerthDots, FleetHeading, MoveTag }
import ./weekend_form { OpenWeekend }
import ./while_unchanged { WhileUnchanged }

pub view NextFleets() {
  var is_opening = false
  live next = store.weekend_at + 2

  <header class="lead">
    <hgroup>
      <h2>"Proposed fleets for weekend {@next}"</h2>
      if store.is_latest {
        <p>"These follow the scores as you enter them. Nobody moves until you open the weekend."</p>
      } else {
        <p>
          "Weekend {@next} has already been drawn. This is what the results call for as they stand now."
        </p>
      }
    </hgroup>
    if store.is_latest {
      <button class="primary" on.click={@is_opening = true}>"Open weekend {@next}"</button>
    }
  </header>
  <div class="fleets">
    for fleet in Fleet.all { <NextFleet fleet={fleet}/> }
  </div>
  <div class="aftermath"><Corrections/></div>
  if @is_opening {
    <WhileUnchanged subject={store.saved.weekends.map(it => it.day)} on.close={@is_opening = false}>
      <OpenWeekend on.close={@is_opening = false}/>
    </WhileUnchanged>
  }
}

view NextFleet(fleet: Fleet) {
  members = promotion.in_seeding_order(store.proposals).filter(it => it.to == fleet)
  berths = store.shown.settings.berths.of(fleet)

  <section class="fleet-card {fleet.name}" aria-label="Next {fleet.title} fleet">
    <FleetHeading fleet={fleet}>
      "{members.size} of {berths.with_noun("berth", "berths")}"
    </FleetHeading>
    <BerthDots taken={members.size} berths={berths}/>
    if members.is_empty() { <p class="hint">"Nobody would be in {fleet.title}."</p> }
    <ul>
      for proposal in members key proposal.sailor {
        <li>
          <span class="sailor">
            <span class="name">{store.saved.name_of(proposal.sailor)}</span>
            <small>{words.grounds(proposal)}</small>
          </span>
          <MoveTag proposal={proposal}/>
        </li>
      }
    </ul>
  </section>
}
