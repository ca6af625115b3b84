// The button that ticks a visit off. A wrong tick leaves someone asleep, so it's careful.
import widgets/dialog
import ../desk
import ../rules/clock
import ../rules/visits { Visit }
import ../words

// A visit that's further off than this was more likely ticked by mistake than made.
const suspiciously_early = 10

action finish(visit: Visit) {
  skip if running

  door = words.door(desk.night.duty, visit.door)
  if visit.start - desk.now > suspiciously_early {
    question = "Have you already been to {door}?"
    detail = "That visit isn't due until {clock.show(visit.start)}. Once it's ticked off, it won't come up again."
    if not await dialog.confirm(question, detail: detail, accept: "Yes, it's done") { return }
  }

  desk.finish(visit)

  // The next visit slides under her finger, where a double tap would tick it off too.
  await sleep(600ms)
}

pub view DoneButton(visit: Visit, children: view(), ...button) {
  <button
    aria-label="Done: {words.door(desk.night.duty, visit.door)} at {clock.show(visit.start)}"
    on.click={finish(visit)}
    ...
  >
    children()
  </button>
}
