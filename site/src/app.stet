// A regatta board for an iceboat club that races in three fleets.
import widgets/tabs
import widgets/toasts
import widgets/tooltips
import ./store
import ./views/next_fleets { NextFleets }
import ./views/results { Results }
import ./views/board { Board }
import ./views/masthead { Masthead }
import ./views/roster { Roster }
import ./views/rulebook { Rulebook }
import ./views/weekends { WeekendStrip }

view Page() {
  <div class="app">
    <Masthead/>
    <main>
      <tabs.Panel id="screens">
        match store.screen {
          :board => <WeekendStrip><Board/></WeekendStrip>
          :standings => <WeekendStrip><Results/></WeekendStrip>
          :next => <WeekendStrip><NextFleets/></WeekendStrip>
          :roster => <Roster/>
          :rules => <Rulebook/>
        }
      </tabs.Panel>
    </main>
    <toasts.ToastList/>
    <tooltips.Tooltips/>
  </div>
}
