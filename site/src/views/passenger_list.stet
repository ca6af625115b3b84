// Every passenger in one table, for when someone asks, "When will you wake me?"
import fields
import extra/data_table
import ../desk
import ../rules/clock { Minute }
import ../rules/night { Night }
import ../rules/passenger { Berth, Passenger }
import ../rules/round { Round }
import ../rules/wake_ups
import ../words

data Row {
  berth: Text,
  name: Text,
  stop: Text,
  breakfast: Text,
  // Someone who was seen off without a knock has no wake-up, and no notice.
  wake_up: Minute?,
  asked: Int,
  wake_at: Minute?,
  gets: Int?,
}

pub Row is fields.Fields

const columns: List<data_table.Column> = [
  data_table.column("name", "Passenger", width: 190),
  data_table.column("berth", "Berth"),
  data_table.column("stop", "Stop"),
  data_table.column("breakfast", "Breakfast", width: 220),
  data_table.column("wake_up", "Awake by", numeric: true, searchable: false),
  data_table.column("asked", "Asked for", numeric: true, searchable: false),
  data_table.column("gets", "Gets at least", numeric: true, searchable: false),
]

fn Row.new(night: Night, plan: Round, berth: Berth, passenger: Passenger, now: Minute) -> Row {
  Row {
    berth: words.berth(night.duty, berth),
    name: passenger.booking.name,
    stop: night.stop_of(passenger).name,
    breakfast: passenger.booking.breakfast.map(order => words.breakfast(order)) else "None",
    wake_up: wake_ups.wake_time(night, plan, berth),
    asked: passenger.booking.notice,
    wake_at: passenger.booking.wake_at,
    gets: wake_ups.least_notice(night, plan, berth, now).map(minutes => max(0, minutes)),
  }
}

pub view PassengerList() {
  live rows = desk.night.passengers.map(
    (berth, passenger) => Row(desk.night, desk.plan, berth, passenger, desk.now)
  )
  live table =
    data_table.table(@rows, row => row.berth, columns, default_sort: "wake_up", is_paged: false)

  <section class="panel passengers">
    <header>
      <div><h2>"Who's woken when"</h2></div>
      <data_table.Search table={@table} label="Find a passenger"/>
    </header>
    <data_table.Table table={@table} label="Passengers">
      view cell(row, field) {
        match field {
          "wake_up" => "{row.wake_up.map(minute => clock.show(minute)) else "Seen off"}"
          "asked" => {
            if row.wake_at is some(minute) { "{clock.show(minute)} · " }
            "{clock.show_span(row.asked)}"
          }
          "gets" => if row.gets is some(gets) {
            <span class.danger={gets < row.asked}>{clock.show_span(gets)}</span>
          }
          else => "{@table.cell_text(row, field)}"
        }
      }
    </data_table.Table>
  </section>
}
