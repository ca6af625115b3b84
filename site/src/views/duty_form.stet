// The dialog about the train and how she works it, which also begins a new night.
import time
import unicode
import widgets/dialog
import ../rules/clock
import ../rules/night { Duty, Margin }
import ../rules/timetable { Car, Name }
import ../words { Unfinished }
import ./feedback { FormProblem }

data Draft {
  train: Text,
  evening: time.Date?,
  front_number: Text,
  rear_number: Text,
  her_car: Car,
  has_relief: Bool,
  rests_until: Text,
  margin: Margin?,
  strips_beds_later: Bool,
}

fn Draft.new(duty: Duty) -> Draft {
  Duty {
    train,
    evening,
    front_number,
    rear_number,
    her_car,
    has_relief,
    rests_until,
    margin,
    strips_beds_later,
  } = duty

  rest = rests_until.map(minute => clock.show(minute)) else ""
  Draft {
    train,
    evening,
    front_number,
    rear_number,
    her_car,
    has_relief,
    rests_until: rest,
    margin,
    strips_beds_later,
  }
}

fn name_from(typed: Str, advice: Str) -> Name {
  Name.of(unicode.trim(typed)) else fail Unfinished { advice }
}

fn Draft.duty(self) -> Duty {
  rests_until = clock.parse(@rests_until)
  duty = Duty {
    train: name_from(@train, "Give the train a name."),
    evening: @evening
      else fail Unfinished { advice: "Give the date of the evening that it leaves." },
    front_number: name_from(@front_number, "Give each car a number."),
    rear_number: name_from(@rear_number, "Give each car a number."),
    her_car: @her_car,
    has_relief: @has_relief,
    rests_until,
    margin: @margin else fail Unfinished { advice: "Give 0 to 30 minutes to spare." },
    strips_beds_later: @strips_beds_later,
  }

  if duty.front_number == duty.rear_number {
    fail Unfinished { advice: "Give the cars different numbers." }
  }

  if rests_until is none and not @rests_until.is_blank() {
    fail Unfinished {
      advice: "Give the end of your rest as a time, such as 05:00, or leave it blank.",
    }
  }

  duty
}

pub view DutyForm(title: Str, duty: Duty, on.save: Duty, on.close, children: view() = view() {}) {
  var draft = Draft(duty)
  var problem: Text? = none

  fn submit() {
    entered = @draft.duty() catch unfinished {
      @problem = unfinished.advice
      return
    }

    on.save(entered)
  }

  <dialog.Dialog aria-label={title} on.close={on.close()}>
    <form on.submit={submit()}>
      <h2>{title}</h2>
      <DutyFields draft={edit @draft}/>
      children()
      <FormProblem problem={@problem}/>
      <footer>
        <button type="button" on.click={on.close()}>"Cancel"</button>
        <button class="primary">"Save"</button>
      </footer>
    </form>
  </dialog.Dialog>
}

view DutyFields(edit draft: Draft) {
  <div class="fields">
    <label class="whole-row">
      "Train" <input autofocus maxlength="50" value={edit @draft.train}/>
    </label>
    <label class="whole-row">
      "Leaves on the evening of" <input type="date" value={edit @draft.evening}/>
    </label>
    <label>"Front car" <input maxlength="3" value={edit @draft.front_number}/></label>
    <label>"Rear car" <input maxlength="3" value={edit @draft.rear_number}/></label>
    <label>
      "I rest until"
      <input inputmode="numeric" placeholder="No rest" value={edit @draft.rests_until}/>
    </label>
    <label>"Minutes to spare" <input inputmode="numeric" value={edit @draft.margin}/></label>
    <label class="whole-row">
      "If the train divides, I stay with"
      <select value={edit @draft.her_car}>
        <option value="front">"The front car"</option>
        <option value="rear">"The rear car"</option>
      </select>
    </label>
    <label class="whole-row">
      <input type="checkbox" checked={edit @draft.has_relief}/>
      "A colleague takes over the other car"
    </label>
    <label class="whole-row">
      <input type="checkbox" checked={edit @draft.strips_beds_later}/>
      "Strip beds after people leave"
    </label>
  </div>
}
