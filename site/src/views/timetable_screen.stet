// The timetable, where stops are added and changed.
import fields
import icons { Icon }
import extra/data_table
import ../desk
import ../rules/agenda
import ../rules/clock { Minute }
import ../rules/night { Night }
import ../rules/timetable { Stop }
import ../words
import ./duty_panel { DutyPanel }
import ./stop_form { StopForm }

data Row {
  id: Int,
  station: Text,
  arrives: Text,
  recovery: Int,
  earliest: Text,
  reached_by: Text,
  leaving: Int,
}

pub Row is fields.Fields

// The rows are only of use in the order that the train meets them, so no column sorts.
const columns: List<data_table.Column> = [
  data_table.column("station", "Station", sortable: false),
  data_table.column("arrives", "Timetable", sortable: false),
  data_table.column("earliest", "Earliest now", sortable: false),
  data_table.column("reached_by", "Reached by", sortable: false),
  data_table.column("recovery", "Can make up", sortable: false, numeric: true),
  data_table.column("leaving", "Leaving", sortable: false, numeric: true),
]

fn Row.new(night: Night, stop: Stop, now: Minute) -> Row {
  Row {
    id: stop.id,
    station: stop.name,
    arrives: clock.show(stop.arrival),
    recovery: stop.recovery,
    earliest: if stop.expected(night.delay) < now {
      "Passed"
    } else {
      clock.show(night.earliest(stop))
    },
    reached_by: reached_by(night, stop),
    leaving: agenda.count_booked_to(night, stop),
  }
}

fn reached_by(night: Night, stop: Stop) -> Text {
  if stop.only_car is some(car) { return "Only {words.car(night.duty, car)}" }
  if agenda.is_divide(night, stop) { "Train divides here" } else { "Whole train" }
}

type Form = closed | adding | changing(Stop)

pub view TimetableScreen() {
  var form = Form.closed

  live rows = desk.night.timetable.stops.map(stop => Row(desk.night, stop, desk.now))
  live table = data_table.table(@rows, row => "{row.id}", columns, is_paged: false)

  fn open(id: Int) { @form = :changing(desk.night.timetable.stop(id) else return) }

  <div class="stack screen">
    <section class="panel stops">
      <header>
        <div>
          <h2>"Stops"</h2>
          <p>
            "List each stop where someone leaves, time can be made up or the train divides, from 18:00 until the next afternoon."
          </p>
        </div>
        <button class="primary" on.click={@form = :adding}>
          <Icon name={icons.plus}/>"Add a stop"
        </button>
      </header>
      <data_table.Table table={@table} label="Stops" empty="There are no stops yet.">
        view cell(row, field) {
          match field {
            "station" => <button
              class="link"
              aria-label="Change {row.station}"
              on.click={open(row.id)}
            >
              {row.station}
            </button>
            "recovery" => "{row.recovery} min"
            else => "{@table.cell_text(row, field)}"
          }
        }
      </data_table.Table>
    </section>
    <DutyPanel/>
    match @form {
      :closed => {}
      :adding => <StopForm key="new" existing={none} on.close={@form = :closed}/>
      :changing(stop) => <StopForm key={stop.id} existing={stop} on.close={@form = :closed}/>
    }
  </div>
}
