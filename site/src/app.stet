// A regatta board for an iceboat club that races in three fleets.
import widgets/toasts
import widgets/tooltips
import ./views/board { Board }
import ./views/masthead { Masthead }
import ./views/weekends { WeekendStrip }

view Page() {
  <div class="app">
    <Masthead/>
    <main>
      <WeekendStrip><Board/></WeekendStrip>
    </main>
    <toasts.ToastList/>
    <tooltips.Tooltips/>
  </div>
}
