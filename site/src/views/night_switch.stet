// Goes between the practice night and her own, and begins a new one.
import locale
import ../desk
import ../rules/clock
import ../rules/night { Duty, Night }
import ../screens
import ../wall_clock
import ./duty_form { DutyForm }
import ./feedback { FormProblem }

pub view NightSwitch() {
  var is_beginning = false

  if not desk.is_practice {
    <p class="muted">
      "The night of {locale.date(desk.night.duty.evening)}, by this device's clock"
    </p>
    <div>
      <button class="ghost small" on.click={@is_beginning = true}>"New night"</button>
      <button class="ghost small" on.click={desk.show_own_night(false)}>"Practice"</button>
    </div>
  } else if desk.own_night is none {
    <button class="small own" on.click={@is_beginning = true}>"Set up my own night"</button>
  } else {
    <button class="small own" on.click={desk.show_own_night(true)}>"Back to my night"</button>
  }
  if @is_beginning { <NewNightForm on.close={@is_beginning = false}/> }
}

view NewNightForm(on.close) {
  var when_opened = desk.own_night
  var keeps_timetable = true
  var problem: Text? = none

  live evening = clock.nearest_evening(wall_clock.local)
  live usual = desk.own_night?.duty else Duty { train: "Night train", evening: @evening }

  fn begin(duty: Duty) {
    own = if @keeps_timetable and @when_opened is some(last) {
      last.again(duty)
    } else {
      Night(duty)
    }

    desk.begin_own_night(@when_opened, own) catch _ {
      @problem =
        "Another tab has set up or changed your night since you opened this, so nothing was saved."
      return
    }

    screens.show(if desk.night.timetable.stops.is_empty() { :timetable } else { :berths })
    on.close()
  }

  <DutyForm
    key="new"
    title="A new night"
    duty={Duty { ..@usual, evening: @evening }}
    on.save={begin(value)}
    on.close={on.close()}
  >
    <FormProblem class="problem" problem={@problem}/>
    if @problem is none and @when_opened is some(last) {
      <label><input type="checkbox" checked={edit @keeps_timetable}/>"Keep the timetable"</label>
      <p class="alert warning">
        "This clears the delay and {last.passengers.size.with_noun("passenger", "passengers")}."
      </p>
    }
  </DutyForm>
}
