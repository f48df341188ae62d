// The club's rules in words, as its settings have them, beside the form that changes those.
import icons
import ../rules/club { DropInterval, Settings }
import ../store
import ./parts { Note }
import ./settings_form { SettingsForm }

pub view Rulebook() {
  live settings = store.saved.latest().settings

  <header class="lead">
    <hgroup>
      <h2>"Club rules"</h2>
      <p>
        "These apply from weekend {store.saved.weekends.size} on. Earlier weekends keep the rules that they were sailed under, but the championship's drops cover the whole season."
      </p>
    </hgroup>
  </header>
  <div class="rulebook">
    // The key starts the form over if its settings change under it, as they do at an Undo.
    <SettingsForm
      key={(store.saved.club, @settings, store.saved.weekends_per_drop)}
      club_name={store.saved.club}
      saved={@settings}
      saved_interval={store.saved.weekends_per_drop}
    />
    <div class="articles">
      <Note title="Scoring" icon={icons.calculator} class="scoring">
        <p>
          "A finisher scores their place, and the lowest total wins. Retiring or being disqualified scores one more than the number who started."
        </p>
        <p>{dropping_rule(@settings)}</p>
      </Note>
      <Note title="Ties" icon={icons.scale}>
        <p>
          "Compare the scores that count, best first. If those are level, go back from the last race, counting dropped scores too. If every race is level, the seeding stands."
        </p>
        <p>
          "Sailors are seeded by the weekend before, as it stood when this one was opened, and newcomers in the order that they joined."
        </p>
      </Note>
      <Note title="Absence" icon={icons.user_x} class="absence">
        <p>
          "A missed race scores one more than the size of the fleet. That counts everyone who was in it at its first start, and any later arrival who has a result. A sailor on duty for the club scores the exact average of the races that they started."
        </p>
        <p>
          "Whoever starts no race isn't ranked, and can't go up. {absence_rule(@settings)} Weekends when their fleet doesn't race aren't counted, and neither duty nor joining after the racing began is an absence."
        </p>
      </Note>
      <Note title="Promotion" icon={icons.arrow_down_up} class="promotion">
        <p>{promotion_rule(@settings)}</p>
        if @settings.spares_thin_turnout {
          <p>
            "If fewer than half of a fleet start any race on a weekend, nobody who sailed in it goes down."
          </p>
        }
        <p>
          "No fleet is ever overfilled. Sailors who trade places always move, and spare berths go to promotions before relegations. Anyone left without a berth stays put."
        </p>
      </Note>
      <Note title="Corrections" icon={icons.history}>
        <p>
          "Any result can be corrected, and the board shows whose fleet would have changed. Nobody is moved out of a race that they have sailed."
        </p>
        <p>
          "The move can still be made on the latest weekend, if the sailor has no result yet and their new fleet has a berth and hasn't begun racing. A correction passes through any weekends on which no fleet raced."
        </p>
      </Note>
      <Note title="Championship" icon={icons.trophy} class="championship">
        <p>
          "A weekend counts once any fleet has raced. A ranked sailor scores their place plus the berths of all higher fleets, and the lowest net wins. {championship_rule(store.saved.weekends_per_drop)}"
        </p>
        <p>
          "An unranked sailor who had duty, or whose fleet didn't race, scores the exact average of their ranked weekends, at most once for each of those. Any other weekend is missed, and scores all three fleets' berths plus one."
        </p>
        <p>
          "Ties go to the better kept scores, and then back from the last weekend. Sailors who are still level share the place."
        </p>
      </Note>
    </div>
  </div>
}

fn dropping_rule(settings: Settings) -> Text {
  races = settings.races_per_drop else return "Every race counts."
  ending = if settings.can_drop_disqualification { "even" } else { "but never" }
  "For every {races} races, a sailor drops their worst score, {ending} a disqualification."
}

fn championship_rule(interval: DropInterval?) -> Text {
  weekends = interval else return "No weekend is dropped."
  "For every {weekends} weekends that count, a sailor drops their worst."
}

fn absence_rule(settings: Settings) -> Text {
  grace = settings.grace else return "They keep their fleet however long they're away."
  missing = if grace == 0 { "a weekend" } else { "{grace + 1} weekends in a row" }
  "After missing {missing} they go down a fleet, in place of someone who sailed."
}

fn promotion_rule(settings: Settings) -> Text {
  if settings.exchange == 0 { return "Nobody changes fleet on their results." }
  "The top {settings.exchange} in a fleet can go up, and the bottom {settings.exchange} down. When few sail, only the top half go up, and only the bottom half down. Whoever finished no race doesn't go up, and their place doesn't pass to the next sailor."
}
