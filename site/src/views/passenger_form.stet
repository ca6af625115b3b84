// The dialog that puts a passenger in a berth, or changes one who's there.
import unicode
import widgets/dialog
import ../desk
import ../rules/clock { Minute, TimetableMinute }
import ../rules/night { Night, Refusal }
import ../rules/passenger {
  Berth, Booking, Breakfast, Chore, Drink, Meal, Notice, Passenger, berths_in,
}
import ../rules/timetable { Name, Stop }
import ../words { Unfinished }
import ./feedback { FormProblem }

const usual_notice = 30
const all_berths: List<Berth> = berths_in(:front) + berths_in(:rear)

// What the form holds. `place` is a position in `all_berths`.
data Draft {
  place: Int,
  name: Text = "",
  stop_id: Int? = none,
  notice: Notice? = usual_notice,
  wake_at: Text = "",
  meal: Meal? = none,
  drink: Drink = :coffee,
  is_awake: Bool = false,
  is_fed: Bool = false,
}

fn Draft.new(berth: Berth, occupant: Passenger?) -> Draft {
  place = all_berths.find(berth) else panic("no car has this berth")
  Passenger { booking, service } = occupant else return Draft { place }
  Draft {
    place,
    name: booking.name,
    stop_id: booking.stop_id,
    notice: booking.notice,
    wake_at: booking.wake_at.map(minute => clock.show(minute)) else "",
    meal: booking.breakfast?.meal,
    drink: booking.breakfast?.drink else :coffee,
    is_awake: service.woken_at is not none,
    is_fed: service.fed_at is not none,
  }
}

fn Draft.booking(self) -> Booking {
  Booking {
    name: Name.of(unicode.trim(@name))
      else fail Unfinished { advice: "Give the passenger's name." },
    stop_id: @stop_id else fail Unfinished { advice: "Choose the stop where they leave." },
    notice: @notice else fail Unfinished { advice: "Give 10 to 180 minutes of notice." },
    breakfast: @meal.map(meal => Breakfast { meal, drink: @drink }),
    wake_at: wake_time_from(@wake_at),
  }
}

fn wake_time_from(typed: Str) -> TimetableMinute? {
  if typed.is_blank() { return none }
  clock.parse(typed) else fail Unfinished {
    advice: "Give a time to wake them at, such as 06:30, or leave it blank.",
  }
}

// A box that she didn't touch changes nothing, since a visit may have been ticked off meanwhile.
fn apply_box(edit night: Night, berth: Berth, chore: Chore, was: Bool, is_now: Bool, now: Minute) {
  if is_now and not was { night.tick(berth, chore, now) }
  if was and not is_now { night.untick(berth, chore) }
}

fn save(berth: Berth, booked: Booking?, first: Draft, last: Draft) {
  (booking, to, now) = (last.booking(), all_berths[last.place], desk.now)
  desk.change_with_safeguards("the entry for {booking.name}", night => {
    if booked is none {
      night.board(to, booking)
    } else {
      desk.check_unchanged(booked, night.passengers.get(berth)?.booking)
      night.amend(berth, to, booking)
    }

    apply_box(edit night, to, :knock, first.is_awake, last.is_awake, now)
    apply_box(edit night, to, :tray, first.is_fed, last.is_fed, now)
  })
}

fn remove(berth: Berth, booked: Booking) {
  desk.change_with_safeguards("removing {booked.name}", night => {
    desk.check_unchanged(some(booked), night.passengers.get(berth)?.booking)
    night.remove_passenger(berth)
  })
}

pub view PassengerForm(berth: Berth, on.close) {
  var booked = desk.night.passengers.get(berth)?.booking
  var first_draft = Draft(berth, desk.night.passengers.get(berth))
  var draft = Draft(berth, desk.night.passengers.get(berth))
  var problem: Text? = none

  fn submit() {
    save(berth, @booked, @first_draft, @draft) catch error {
      @problem = match error {
        Unfinished(unfinished) => unfinished.advice
        Refusal(refusal) => words.refusal(refusal)
      }

      return
    }

    on.close()
  }

  fn remove_and_close(booking: Booking) {
    remove(berth, booking) catch refusal {
      @problem = words.refusal(refusal)
      return
    }

    on.close()
  }

  <dialog.Dialog aria-label="Passenger" on.close={on.close()}>
    <form on.submit={submit()}>
      <h2>{@booked?.name else "New passenger"}</h2>
      <BookingFields berth={berth} draft={edit @draft}/>
      if @booked is not none {
        <div class="row">
          <label><input type="checkbox" checked={edit @draft.is_awake}/>"Already awake"</label>
          if @draft.meal is not none {
            <label><input type="checkbox" checked={edit @draft.is_fed}/>"Breakfast served"</label>
          }
        </div>
      }
      <FormProblem problem={@problem}/>
      <footer>
        if @booked is some(booked) {
          <button type="button" class="ghost danger remove" on.click={remove_and_close(booked)}>
            "Remove"
          </button>
        }
        <button type="button" on.click={on.close()}>"Cancel"</button>
        <button class="primary">"Save"</button>
      </footer>
    </form>
  </dialog.Dialog>
}

view BookingFields(berth: Berth, edit draft: Draft) {
  <div class="fields">
    <label class="whole-row">
      "Name" <input autofocus maxlength="50" autocomplete="off" value={edit @draft.name}/>
    </label>
    <label class="whole-row">
      "Leaves at"
      <select value={edit @draft.stop_id}>
        <option value="">"Choose a stop"</option>
        for stop in desk.night.timetable.stops {
          <option value={stop.id}>{describe(desk.night, stop)}</option>
        }
      </select>
    </label>
    <label class="whole-row">
      "Berth"
      <select value={edit @draft.place}>
        for place, choice in all_berths key place {
          if choice == berth or not desk.night.passengers.has(choice) {
            <option value={place}>{words.berth(desk.night.duty, choice)}</option>
          }
        }
      </select>
    </label>
    <label>"Minutes of notice" <input inputmode="numeric" value={edit @draft.notice}/></label>
    <label>
      "Wake at"
      <input inputmode="numeric" placeholder="No set time" value={edit @draft.wake_at}/>
    </label>
    <label>
      "Breakfast"
      <select value={edit @draft.meal}>
        <option value="">"None"</option>
        for meal in Meal.all { <option value={meal.name}>{meal.label}</option> }
      </select>
    </label>
    <label>
      "Drink"
      <select disabled={@draft.meal is none} value={edit @draft.drink}>
        for drink in Drink.all { <option value={drink.name}>{drink.name}</option> }
      </select>
    </label>
  </div>
}

fn describe(night: Night, stop: Stop) -> Text {
  stop_and_time = "{stop.name}, {clock.show(stop.arrival)}"
  car = stop.only_car else return stop_and_time
  "{stop_and_time} ({words.car(night.duty, car)})"
}
