// A sleeping car attendant's guide to the morning's knocks, trays and bedding.
import icons { Icon }
import widgets/dialog
import widgets/toasts
import ./desk
import ./rules/clock
import ./views/alerts { Alerts }
import ./views/round_screen { RoundScreen }

view Page() {
  <div class="page dark">
    <header>
      <h1>"Wake-up round"</h1>
      <p>"{desk.night.duty.train}, {clock.show(desk.now)}"</p>
      <UndoButton/>
    </header>
    <main>
      <Alerts/>
      <RoundScreen/>
    </main>
    <dialog.ConfirmDialog/>
    <toasts.ToastList/>
  </div>
}

view UndoButton() {
  fn undo() {
    toasts.show("Undid {desk.last_change}.")
    desk.undo_last_change()
  }

  <button class="ghost" aria-label="Undo" disabled={desk.last_change.is_empty()} on.click={undo()}>
    <Icon name={icons.undo_2}/>
    <span class="wide-only">"Undo"</span>
  </button>
}
