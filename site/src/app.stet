// A sleeping car attendant's guide to the morning's knocks, trays and bedding.
import icons { Icon }
import widgets/dialog
import widgets/tabs
import widgets/toasts
import ./desk
import ./views/alerts { Alerts }
import ./views/berths_screen { BerthsScreen }
import ./views/practice_bar { PracticeBar }
import ./views/round_screen { RoundScreen }
import ./views/scene { Scene }
import ./views/timetable_screen { TimetableScreen }

table Screen | label: Str {
  round      | "Round"
  berths     | "Berths"
  timetable  | "Timetable"
}

view Page() {
  var screen = Screen.round

  <div class="page dark">
    <Scene/>
    <PracticeBar/>
    <main>
      <div class="toolbar">
        <tabs.Tabs
          id="screens"
          aria-label="Screens"
          items={Screen.all}
          selected={@screen}
          on.select={@screen = value}
        >
          view label(choice) { {choice.label} }
        </tabs.Tabs>
        <UndoButton/>
      </div>
      <Alerts/>
      <tabs.Panel id="screens">
        match @screen {
          :round => <RoundScreen/>
          :berths => <BerthsScreen/>
          :timetable => <TimetableScreen/>
        }
      </tabs.Panel>
    </main>
    <dialog.ConfirmDialog/>
    <toasts.ToastList/>
  </div>
}

view UndoButton() {
  fn undo() {
    toasts.show("Undid {desk.last_change}.")
    desk.undo_last_change()
  }

  <button class="ghost" aria-label="Undo" disabled={desk.last_change.is_empty()} on.click={undo()}>
    <Icon name={icons.undo_2}/>
    <span class="wide-only">"Undo"</span>
  </button>
}
