// A sleeping car attendant's guide to the morning's knocks, trays and bedding.
import icons { Icon }
import widgets/dialog
import widgets/toasts
import ./desk
import ./views/alerts { Alerts }
import ./views/practice_bar { PracticeBar }
import ./views/round_screen { RoundScreen }
import ./views/scene { Scene }

view Page() {
  <div class="page dark">
    <Scene/>
    <PracticeBar/>
    <main>
      <div class="toolbar"><UndoButton/></div>
      <Alerts/>
      <RoundScreen/>
    </main>
    <dialog.ConfirmDialog/>
    <toasts.ToastList/>
  </div>
}

view UndoButton() {
  fn undo() {
    toasts.show("Undid {desk.last_change}.")
    desk.undo_last_change()
  }

  <button class="ghost" aria-label="Undo" disabled={desk.last_change.is_empty()} on.click={undo()}>
    <Icon name={icons.undo_2}/>
    <span class="wide-only">"Undo"</span>
  </button>
}
