// The train and how she works it, in a few sentences.
import locale
import ../desk
import ../rules/clock
import ../rules/night { Duty, Night }
import ../words
import ./duty_form { DutyForm }
import ./feedback

fn set_duty(when_opened: Duty, duty: Duty) {
  desk.change_with_safeguards("the train's details", night => {
    desk.check_unchanged(when_opened, night.duty)
    night.duty = duty
  }) catch refusal {
    feedback.show_refusal(refusal)
  }
}

pub view DutyPanel() {
  var editing: Duty? = none

  <section class="panel duty">
    <header>
      <div>
        <h2>{desk.night.duty.train}</h2>
        <p>"Leaves on the evening of {locale.date(desk.night.duty.evening)}"</p>
      </div>
      <button on.click={@editing = desk.night.duty}>"Change details"</button>
    </header>
    <ul>
      for line in describe(desk.night) { <li>{line}</li> }
    </ul>
    if @editing is some(duty) {
      <DutyForm
        key="details"
        title="The train"
        duty={duty}
        on.save={
          set_duty(duty, value)
          @editing = none
        }
        on.close={@editing = none}
      />
    }
  </section>
}

fn describe(night: Night) -> List<Text> {
  duty = night.duty
  var lines: List<Text> = ["Each visit is planned with {duty.margin} min to spare."]
  if duty.rests_until is some(minute) {
    lines.push("Nothing is planned before {clock.show(minute)}, while you rest.")
  }

  if duty.strips_beds_later {
    lines.push("Beds that stay with you are stripped after you've seen people off.")
  }

  if night.timetable.divide() is some(divide) {
    (hers, other) = (words.car(duty, duty.her_car), words.car(duty, duty.her_car.other()))
    rest_of_train = if duty.has_relief {
      "and a colleague takes over {other}"
    } else {
      "so everyone in {other} is served before then"
    }

    lines.push("You stay with {hers} at {divide.name}, {rest_of_train}.")
  }

  lines
}
