// A regatta board for an iceboat club that races in three fleets.
import widgets/dialog
import widgets/shortcuts
import widgets/tabs
import widgets/toasts
import widgets/tooltips
import ./store
import ./views/next_fleets { NextFleets }
import ./views/results { Results }
import ./views/board { Board }
import ./views/championship { Championship }
import ./views/masthead { Masthead }
import ./views/printout { Printout }
import ./views/roster { Roster }
import ./views/rulebook { Rulebook }
import ./views/season_chart { SeasonChart }
import ./views/unread { UnreadSeasons }
import ./views/weekends { WeekendStrip }

type Command = undo | redo

const commands: List<shortcuts.Command<Command>> = [
  shortcuts.Command { id: :undo, label: "Undo", keys: "mod+z" },
  shortcuts.Command { id: :redo, label: "Redo", keys: "mod+shift+z" },
]

fn run(command: Command) {
  match command {
    :undo => store.step_back()
    :redo => store.step_forward()
  }
}

view Page() {
  var listener = shortcuts.Listener()

  <div on.keydown={if @listener.press(event, commands) is some(command) { run(command) }}>
    <Masthead/>
    <main>
      <UnreadSeasons/>
      <tabs.Panel id="screens">
        match store.screen {
          :board => <WeekendStrip><Board/></WeekendStrip>
          :standings => <WeekendStrip><Results/></WeekendStrip>
          :next => <WeekendStrip><NextFleets/></WeekendStrip>
          :season => <SeasonChart/>
          :championship => <Championship/>
          :roster => <Roster/>
          :rules => <Rulebook/>
        }
      </tabs.Panel>
    </main>
    if store.screen == :standings { <Printout/> }
    <dialog.ConfirmDialog/>
    <toasts.ToastList/>
    <tooltips.Tooltips/>
  </div>
}
