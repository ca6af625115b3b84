// A sleeping car attendant's guide to the morning's knocks, trays and bedding.
import icons { Icon }
import site
import widgets/dialog
import widgets/tabs
import widgets/toasts
import ./desk
import ./rules/night
import ./sample
import ./screens { Screen }
import ./views/alerts { Alerts }
import ./views/berths_screen { BerthsScreen }
import ./views/chime { ChimeButton }
import ./views/delay_panel
import ./views/done_button
import ./views/done_list
import ./views/feedback
import ./views/night_switch { NightSwitch }
import ./views/passenger_form
import ./views/practice_bar { PracticeBar }
import ./views/round_screen { RoundScreen }
import ./views/scene { Scene }
import ./views/timetable_screen { TimetableScreen }

// A night train spends hours without a signal, so the page has to open without one.
const config = site.Config { base: "./", offline: site.Offline { files: ["moon.svg"] } }

// Only Put back and a passenger's form take a tick back, and only the form removes a passenger.
claim never uses night.Night.untick except [done_list.put_back, passenger_form.apply_box]
claim never uses night.Night.put_back_aboard except [done_list.put_back]
claim never uses night.Night.remove_passenger except [passenger_form.remove]

// Nobody is seen off but by her own tick, or by Play in the practice night.
claim never uses night.Night.see_off except [done_button.tick_off, desk.play_a_moment]

// Every delay that she enters goes through the one place that asks before it takes a divide back.
claim never uses night.Night.report_delay except [delay_panel.report, sample.sample_night]

view Page() {
  <div class="page">
    <Scene/>
    <div class="mode-bar">
      if desk.is_practice { <PracticeBar/> }
      <NightSwitch/>
    </div>
    <main>
      <Toolbar/>
      <Alerts/>
      // A form that's open on one night mustn't be saved into the other.
      <tabs.Panel id="screens" key={desk.is_practice}>
        match screens.current {
          :round => <RoundScreen/>
          :berths => <BerthsScreen/>
          :timetable => <TimetableScreen/>
        }
      </tabs.Panel>
    </main>
    <dialog.ConfirmDialog/>
    <toasts.ToastList/>
  </div>
}

view Toolbar() {
  <div class="toolbar">
    <tabs.Tabs
      id="screens"
      aria-label="Screens"
      items={Screen.all}
      selected={screens.current}
      on.select={screens.show(value)}
    >
      view label(choice) { {choice.label} }
    </tabs.Tabs>
    <ChimeButton/>
    <UndoButton/>
  </div>
}

view UndoButton() {
  fn undo() {
    undone = copy desk.last_change
    desk.undo_last_change() catch refusal {
      feedback.show_refusal(refusal)
      return
    }

    toasts.show("Undid {undone}.")
  }

  <button class="ghost" aria-label="Undo" disabled={desk.last_change.is_empty()} on.click={undo()}>
    <Icon name={icons.undo_2}/>
    <span class="wide-only">"Undo"</span>
  </button>
}
