// The whole season on one chart, with a track for each sailor through the three fleets.
import locale
import ../rules/club { Fleet }
import ../rules/corrections { Shift }
import ../rules/journeys { Journey, Stop }
import ../rules/race { SailorId }
import ../store
import ../words
import ./chart_layout { Layout, curve }

pub view SeasonChart() {
  var chosen: SailorId? = none
  live all = journeys.of(store.saved)
  live layout = Layout(@all, store.saved.weekends.size)
  live followed = @all.first_where(it => it.sailor == @chosen) else @all.max_by(it => it.climb())

  <header class="lead">
    <hgroup>
      <h2>"Tracks on the ice"</h2>
      <p>
        "Each track is a sailor, and each dot their place. A hollow dot means no race started, and an amber ring is the fleet that a correction would have given."
      </p>
    </hgroup>
    if @followed is some(followed) {
      <SailorPicker all={@all} followed={followed.sailor} on.pick={@chosen = value}/>
    }
  </header>
  if @followed is some(followed) {
    <div class="chart">
      <svg
        viewBox="0 0 {@layout.width()} {@layout.height()}"
        style.min-width="{@layout.width() * 3 / 4}px"
        role="img"
        aria-label="Each sailor's fleet and place on each weekend"
      >
        <Backdrop layout={@layout}/>
        for journey in @all if journey.sailor != followed.sailor {
          <g class="track" role="presentation" on.click={@chosen = journey.sailor}>
            <Track journey={journey} layout={@layout}/>
          </g>
        }
        <g class="track followed"><Track journey={followed} layout={@layout}/></g>
      </svg>
    </div>
    <p class="story" role="status">
      <b>"{store.saved.name_of(followed.sailor)}: "</b>{story_of(followed)}
    </p>
  } else {
    <p class="empty">"Add some sailors, and their tracks will appear here."</p>
  }
}

view SailorPicker(all: List<Journey>, followed: SailorId, on.pick: SailorId) {
  <label class="picker">
    "Follow"
    <select value={followed} on.change={on.pick(value)}>
      for sailor in by_name(all) {
        <option value="{sailor}">{store.saved.name_of(sailor)}</option>
      }
    </select>
  </label>
}

view Backdrop(layout: Layout) {
  for fleet in Fleet.all {
    <g class="band {fleet.name}">
      <rect
        y={layout.top_of(fleet)}
        width={layout.width()}
        height={layout.height_of(fleet)}
        rx="8"
      />
      <text transform="translate(20 {layout.middle_of(fleet)}) rotate(-90)">{fleet.title}</text>
    </g>
  }
  for at in 0..layout.columns {
    <text class="heading" x={layout.x(at)} y="16">"Weekend {at + 1}"</text>
    <text class="date" x={layout.x(at)} y="33">
      if store.saved.weekends.get(at) is some(weekend) {
        {locale.date(weekend.day, :month_and_day)}
      } else {
        "proposed"
      }
    </text>
  }
}

view Track(journey: Journey, layout: Layout) {
  name = chart_layout.shortened(store.saved.name_of(journey.sailor))
  (first, last) = (journey.stops[0], journey.stops[journey.stops.size - 1])
  proposed = layout.columns - 1

  for (from, to) in journey.legs() key to.weekend {
    <path
      class="leg"
      class.up={Int(to.fleet) < Int(from.fleet)}
      class.down={Int(to.fleet) > Int(from.fleet)}
      class.proposed={to.weekend == proposed}
      d={curve(layout.x(from.weekend), layout.y(from), layout.x(to.weekend), layout.y(to))}
    />
  }
  for shift in store.shifts.filter(it => it.sailor == journey.sailor) key shift.weekend {
    <RoadNotTaken shift={shift} journey={journey} layout={layout}/>
  }
  for stop in journey.stops key stop.weekend {
    <g
      class="stop {stop.fleet.name}"
      class.hollow={not stop.has_sailed}
      transform="translate({layout.x(stop.weekend)} {layout.y(stop)})"
    >
      <circle r={if stop.has_sailed { 10 } else { 6 }}/>
      if stop.has_sailed { <text>"{stop.row + 1}"</text> }
    </g>
  }
  if first.weekend == 0 {
    <text class="name before" x={layout.x(0) - 16} y={layout.y(first)}>{name}</text>
  }
  if last.weekend == proposed {
    <text class="name" x={layout.x(proposed) + 14} y={layout.y(last)}>{name}</text>
  }
}

// This ends short of the weekend's column, since the sailor never had a place in that fleet.
view RoadNotTaken(shift: Shift, journey: Journey, layout: Layout) {
  from = journey.stops.first_where(stop => stop.weekend + 1 == shift.weekend) else return
  (x, y) = (layout.x(shift.weekend) - 30, layout.between_rows_of(shift.due))

  <g class="not-taken">
    <path d={curve(layout.x(from.weekend), layout.y(from), x - 7, y)}/>
    <circle cx={x} cy={y} r="7"/>
  </g>
}

fn by_name(all: [Journey]) -> List<SailorId> {
  var sailors = all.map(journey => journey.sailor)
  locale.sort_by(edit sailors, sailor => Text(store.saved.name_of(sailor)))
  sailors
}

fn story_of(journey: Journey) -> Text { journey.stops.map(stop => told(stop)).join(" → ") }

fn told(stop: Stop) -> Text {
  fleet = stop.fleet.title
  if stop.weekend == store.saved.weekends.size { return "{fleet} next" }
  if stop.has_sailed { "{words.ordinal(stop.row + 1)} in {fleet}" } else { "no starts in {fleet}" }
}
