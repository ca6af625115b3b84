// The button that ticks a visit or a call off. A wrong tick leaves someone asleep, so it's careful.
import widgets/dialog
import widgets/toasts
import ../desk
import ../rules/agenda
import ../rules/clock
import ../rules/errands { Errand }
import ../rules/passenger { Berth }
import ../words

// A visit that's further off than this was more likely ticked by mistake than made.
const suspiciously_early = 10

data Doubt { question: Text, detail: Text }

fn name_at(berth: Berth) -> Text { desk.night.passengers[berth].booking.name }

// Why this tick may not be what she meant, if there's a reason.
fn doubt_about(errand: Errand) -> Doubt? {
  night = desk.night
  place = words.place_of(night.duty, errand)
  if errand.start() - desk.now > suspiciously_early {
    return Doubt {
      question: "Have you already been to {place}?",
      detail: "That {words.kind_of(errand)} isn't due until {clock.show(errand.start())}. Once it's ticked off, it won't come up again.",
    }
  }

  if desk.coming_errands.first() != errand { return none }
  earlier = try agenda.overtaken(night, errand, desk.now)
  work = match errand {
    :visit(visit) =>
      visit.steps.map(step => "{words.chore(step.job.chore)} {name_at(step.job.berth)}.")
    :call(call) => call.berths.map(berth => "See off {name_at(berth)}.")
  }

  is_out_of_reach = earlier.steps().any(step => desk.plan.left_undone.has(step.job))
  cause = if is_out_of_reach { "The train has divided" } else { "Time ran short" }
  Doubt {
    question: "Is this what you did at {place}?",
    detail: "{work.join(" ")} {cause}, so this has taken the place of the {words.kind_of(earlier)} that was next, at {words.place_of(night.duty, earlier)}.",
  }
}

action finish(errand: Errand) {
  skip if running

  if doubt_about(errand) is some(doubt) {
    asked_about = (desk.is_practice, desk.night)
    is_sure = await dialog.confirm(doubt.question, detail: doubt.detail, accept: "Yes, it's done")
    if not is_sure { return }
    desk.check_unchanged(asked_about, (desk.is_practice, desk.night)) catch _ {
      toasts.show(
        "The round changed while you were asked, so nothing was ticked off.",
        kind: :error,
      )
      return
    }
  }

  desk.finish(errand)

  // The next visit slides under her finger, where a double tap would tick it off too.
  await sleep(600ms)
}

pub view DoneButton(errand: Errand, children: view(), ...button) {
  <button
    aria-label="Done: {words.place_of(desk.night.duty, errand)} at {clock.show(errand.start())}"
    on.click={finish(errand)}
    ...
  >
    children()
  </button>
}
