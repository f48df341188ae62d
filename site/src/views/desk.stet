// The scorer's desk, beside the board: what the results mean, and what is still to be settled.
import icons { Icon }
import ../rules/promotion
import ../store
import ../words
import ./corrections { Corrections }
import ./parts { MoveTag, Note }
import ./protests { OpenProtests }

pub view Desk(has_protests: Bool) {
  <aside aria-label="Scorer's desk">
    <Corrections/>
    if has_protests { <OpenProtests/> }
    <Movers/>
  </aside>
}

view Movers() {
  live movers = promotion.in_seeding_order(store.proposals).filter(it => it.aim() != it.from)

  <Note title="As it stands" icon={icons.arrow_down_up} class="movers">
    if @movers.is_empty() { <p>"Nobody changes fleet after this weekend."</p> }
    <ul>
      for proposal in @movers key proposal.sailor {
        <li>
          <span class="sailor">
            <span class="name">{store.saved.name_of(proposal.sailor)}</span>
            <small>{words.grounds(proposal)}</small>
          </span>
          <MoveTag proposal={proposal}/>
        </li>
      }
    </ul>
    <button class="small" on.click={store.show_screen(:next)}>"See the next fleets"</button>
  </Note>
}
