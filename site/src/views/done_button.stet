// The button that ticks a visit off. A wrong tick leaves someone asleep, so it's careful.
import widgets/dialog
import widgets/toasts
import ../desk
import ../rules/agenda
import ../rules/clock
import ../rules/visits { Visit }
import ../words

// A visit that's further off than this was more likely ticked by mistake than made.
const suspiciously_early = 10

data Doubt { question: Text, detail: Text }

// Why this tick may not be what she meant, if there's a reason.
fn doubt_about(visit: Visit) -> Doubt? {
  night = desk.night
  door = words.door(night.duty, visit.door)
  if visit.start - desk.now > suspiciously_early {
    return Doubt {
      question: "Have you already been to {door}?",
      detail: "That visit isn't due until {clock.show(visit.start)}. Once it's ticked off, it won't come up again.",
    }
  }

  if desk.coming_visits.first() != visit { return none }
  earlier = try agenda.overtaken(night, visit, desk.now)
  work = visit.steps.map(
    step => "{words.chore(step.job.chore)} {night.passengers[step.job.berth].booking.name}."
  )

  is_out_of_reach = earlier.steps.any(step => desk.plan.left_undone.has(step.job))
  cause = if is_out_of_reach { "The train has divided" } else { "Time ran short" }
  Doubt {
    question: "Is this what you did at {door}?",
    detail: "{work.join(" ")} {cause}, so this has taken the place of the visit that was next, at {words.door(night.duty, earlier.door)}.",
  }
}

action finish(visit: Visit) {
  skip if running

  if doubt_about(visit) is some(doubt) {
    asked_about = (desk.is_practice, desk.night)
    is_sure = await dialog.confirm(doubt.question, detail: doubt.detail, accept: "Yes, it's done")
    if not is_sure { return }
    desk.check_unchanged(asked_about, (desk.is_practice, desk.night)) catch _ {
      toasts.show(
        "The round changed while you were asked, so nothing was ticked off.",
        kind: :error,
      )
      return
    }
  }

  desk.finish(visit)

  // The next visit slides under her finger, where a double tap would tick it off too.
  await sleep(600ms)
}

pub view DoneButton(visit: Visit, children: view(), ...button) {
  <button
    aria-label="Done: {words.door(desk.night.duty, visit.door)} at {clock.show(visit.start)}"
    on.click={finish(visit)}
    ...
  >
    children()
  </button>
}
