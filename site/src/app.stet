// A sleeping car attendant's guide to the morning's knocks, trays and bedding.
import ./desk
import ./rules/clock
import ./views/agenda_list { AgendaList }

view Page() {
  <div class="page dark">
    <header>
      <h1>"Wake-up round"</h1>
      <p>"{desk.night.duty.train}, {clock.show(desk.now)}"</p>
    </header>
    <main><AgendaList visits={desk.coming_visits}/></main>
  </div>
}
