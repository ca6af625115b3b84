// The screen that she works from through the night.
import icons { Icon }
import ../desk
import ../screens
import ./agenda_list { AgendaList }
import ./beds_to_strip { BedsToStrip }
import ./chime { ChimeWarning }
import ./delay_panel { DelayControl, StopsAhead }
import ./done_list { DoneList }
import ./handover_note { HandoverNote }
import ./left_undone { LeftUndone }
import ./next_errand { NextErrand }
import ./pantry { Pantry }

pub view RoundScreen() {
  <ChimeWarning/>
  <div class="round">
    <div class="column">
      if desk.coming_errands.first() is some(errand) {
        <NextErrand errand={errand}/>
      } else {
        <NothingLeft/>
      }
      <div class="later">
        <AgendaList errands={desk.coming_errands[min(1, desk.coming_errands.size)..]}/>
      </div>
    </div>
    <div class="column">
      <DelayControl/>
      <div class="later column-end">
        <LeftUndone/>
        <StopsAhead/>
        <Pantry/>
        <HandoverNote/>
        <BedsToStrip/>
        <DoneList/>
      </div>
    </div>
  </div>
}

view NothingLeft() {
  <section class="panel empty">
    if desk.night.timetable.stops.is_empty() {
      <Icon name={icons.route}/>
      <h2>"Start with the timetable"</h2>
      <p>"Every knock is counted back from a stop."</p>
      <button class="primary" on.click={screens.show(:timetable)}>"Enter the stops"</button>
    } else if desk.night.passengers.size == 0 {
      <Icon name={icons.bed_single}/>
      <h2>"Nobody is aboard yet"</h2>
      <p>"Note each passenger's stop, notice and breakfast as they board."</p>
      <button class="primary" on.click={screens.show(:berths)}>"Fill the berths"</button>
    } else {
      <Icon name={icons.sunrise}/>
      <h2>"The round is done"</h2>
      if not desk.plan.left_undone.is_empty() {
        <p>"No visit is left, but some jobs were left undone."</p>
      } else if not desk.plan.to_strip.is_empty() {
        <p>"No visit is left, but there's still bedding to collect."</p>
      } else {
        <p>"There's nothing left for you to knock for, carry or collect."</p>
      }
    }
  </section>
}
