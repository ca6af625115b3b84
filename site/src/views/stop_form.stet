// The dialog that adds a stop to the timetable, or changes one.
import unicode
import widgets/dialog
import widgets/toasts
import ../desk
import ../rules/clock
import ../rules/night { Refusal }
import ../rules/timetable {
  Car, Name, Problem, Recovery, Stop, Timetable, TooMuchSlack, max_recovery,
}
import ../words { Unfinished }
import ./feedback { FormProblem }

// The recovery starts blank, since a 0 that was left by mistake would let people sleep too long.
data Draft {
  name: Text = "",
  arrival: Text = "",
  recovery: Recovery? = none,
  only_car: Car? = none,
}

fn Draft.new(existing: Stop?) -> Draft {
  Stop { name, arrival, recovery, only_car, .. } = existing else return Draft {}
  Draft { name, arrival: clock.show(arrival), recovery, only_car }
}

fn Draft.stop(self, id: Int) -> Stop {
  Stop {
    id,
    name: Name.of(unicode.trim(@name)) else fail Unfinished { advice: "Give the station's name." },
    arrival: clock.parse(@arrival)
      else fail Unfinished { advice: "Give the arrival as a time, such as 05:40." },
    recovery: @recovery
      else fail Unfinished { advice: "Give the minutes that it can make up, or 0." },
    only_car: @only_car,
  }
}

// Returns what's wrong, if the stop can't be saved.
fn save(existing: Stop?, draft: Draft) -> Text? {
  desk.change_with_safeguards("the entry for {draft.name.trim()}", night => {
    if existing is some(stop) {
      desk.check_unchanged(existing, night.timetable.stop(stop.id))
    }

    night.put_stop(draft.stop(existing?.id else night.timetable.unused_id()))
  }) catch error {
    return match error {
      Unfinished(unfinished) => unfinished.advice
      Refusal(refusal) => words.refusal(refusal)
      Problem(problem) => words.timetable_problem(problem)
    }
  }

  none
}

// Returns what's wrong, if the stop can't be removed.
fn remove(stop: Stop) -> Text? {
  before = copy desk.night.timetable
  desk.change_with_safeguards("removing {stop.name}", night => {
    desk.check_unchanged(some(stop), night.timetable.stop(stop.id))
    night.remove_stop(stop.id)
  }) catch error {
    return match error {
      Refusal(refusal) => words.refusal(refusal)
      Problem(problem) => words.timetable_problem(problem)
      TooMuchSlack(full) => "This stop can't be removed, since its slack would take {full.name} past {max_recovery} minutes."
    }
  }

  tell_where_slack_went(stop, before)
  none
}

fn tell_where_slack_went(gone: Stop, before: Timetable) {
  heirs = desk.night.timetable.stops
    .filter(stop => not before.stops.has(stop))
    .map(stop => "{stop.name}, which now has {stop.recovery}")

  if heirs.is_empty() { return }
  slack = "{gone.recovery.with_noun("minute", "minutes")} of slack at {gone.name}"
  verb = if gone.recovery == 1 { "has" } else { "have" }
  toasts.show("The {slack} {verb} gone to {heirs.join(", and to ")}.", duration: 10s)
}

pub view StopForm(existing: Stop?, on.close) {
  var draft = Draft(existing)
  var problem: Text? = none

  fn close_unless(found: Text?) {
    @problem = found
    if found is none { on.close() }
  }

  <dialog.Dialog aria-label="Stop" on.close={on.close()}>
    <form on.submit={close_unless(save(existing, @draft))}>
      <h2>{existing?.name else "New stop"}</h2>
      <StopFields draft={edit @draft}/>
      <FormProblem problem={@problem}/>
      <footer>
        if existing is some(stop) {
          <button type="button" class="ghost danger remove" on.click={close_unless(remove(stop))}>
            "Remove"
          </button>
        }
        <button type="button" on.click={on.close()}>"Cancel"</button>
        <button class="primary">"Save"</button>
      </footer>
    </form>
  </dialog.Dialog>
}

view StopFields(edit draft: Draft) {
  <div class="fields">
    <label class="whole-row">
      "Station" <input autofocus maxlength="50" value={edit @draft.name}/>
    </label>
    <label>
      "Arrives" <input inputmode="numeric" placeholder="0540" value={edit @draft.arrival}/>
    </label>
    <label>
      "Reached by"
      <select value={edit @draft.only_car}>
        <option value="">"Whole train"</option>
        for car in Car.all {
          <option value={car.name}>"Only {words.car(desk.night.duty, car)}"</option>
        }
      </select>
    </label>
    <label class="whole-row">
      "Minutes it can make up"
      <input inputmode="numeric" value={edit @draft.recovery}/>
      <small>
        "The timetable's slack since the stop before, with any wait there that can be cut short. If in doubt, guess high."
      </small>
    </label>
  </div>
}
