// Small pieces that several screens share.
import ../rules/club { Fleet }
import ../rules/points { Points }
import ../rules/race { SailorId }
import ../store

pub view FleetHeading(fleet: Fleet, children: view()) {
  <header class="fleet-heading">
    <h2>{fleet.title}</h2>
    <small>children()</small>
  </header>
}

pub view SailorName(sailor: SailorId) {
  known = store.saved.sailors.get(sailor) else return

  <span class="sailor"><span class="name">{known.name}</span><small>{known.sail}</small></span>
}

// Points, with any fraction set smaller so that "2 1/3" can't be misread as two numbers.
pub view Figure(value: Points) {
  shown = points.show(value)
  (units, fraction) = shown.cut(' ')

  "{units}"
  if fraction is some(part) { <span class="fraction">" {part}"</span> }
}
