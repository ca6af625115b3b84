// The buttons that tick off a visit, a call or one passenger in it. A wrong tick leaves someone
// asleep, so they're careful.
import locale
import ../desk
import ../rules/calls { Call }
import ../rules/clock
import ../rules/errands { Errand }
import ../rules/passenger { Berth }
import ../rules/watch { Cause, Overtaken, Sighting, longest_head_start }
import ../words
import ./feedback

data Doubt { question: Text, detail: Text }

fn name_at(berth: Berth) -> Text { desk.night.passengers[berth].booking.name }

fn names_at(berths: [Berth]) -> Text { locale.list(berths.map(berth => name_at(berth))) }

// Why these people may not have left the train, if there's a reason.
fn doubt_about_leaving(call: Call) -> Doubt? {
  var reasons = List<Text>()
  asleep = call.berths.filter(berth => desk.night.passengers[berth].service.woken_at is none)
  if not asleep.is_empty() {
    verb = if asleep.size == 1 { "hasn't" } else { "haven't" }
    reasons.push("{names_at(asleep)} {verb} been woken.")
  }

  if desk.now < call.earliest {
    reasons.push("The train won't be there before {clock.show(call.earliest)}.")
  }

  if reasons.is_empty() { return none }
  Doubt {
    question: "Have they really left at {call.stop.name}?",
    detail: "This sees off {names_at(call.berths)}. {reasons.join(" ")}",
  }
}

// The errand that this one has taken the place of, if there's one.
fn overtaken_by(errand: Errand, pressed: Sighting?) -> Overtaken? {
  if pressed is some(shown) and not shown.covers(errand) {
    return Overtaken { errand: shown, cause: :round_changed }
  }

  if desk.coming_errands.first() != errand { return none }
  watch.overtaken(desk.night, desk.plan.left_undone, errand, desk.now)
}

table explain(cause: Cause) -> Str {
  :train_divided  => "The train has divided"
  :round_changed  => "The round has changed"
  :time_ran_short => "Time ran short"
}

// Why this tick may not be what she meant, if there's a reason.
fn doubt_about(errand: Errand, pressed: Sighting?) -> Doubt? {
  if errand is :call(call) and doubt_about_leaving(call) is some(doubt) { return doubt }
  night = desk.night
  place = words.place_of(night.duty, errand.spot())
  if errand.start() - desk.now > longest_head_start {
    return Doubt {
      question: "Have you already been to {place}?",
      detail: "That {words.kind_of(errand.spot())} isn't due until {clock.show(errand.start())}. Once it's ticked off, it won't come up again.",
    }
  }

  Overtaken { errand: earlier, cause } = try overtaken_by(errand, pressed)
  work = match errand {
    :visit(visit) =>
      visit.steps.map(step => "{words.chore(step.job.chore)} {name_at(step.job.berth)}.")
    :call(call) => call.berths.map(berth => "See off {name_at(berth)}.")
  }

  Doubt {
    question: "Is this what you did at {place}?",
    detail: "{work.join(" ")} {explain(cause)}, so this has taken the place of the {words.kind_of(earlier.spot)} that was next, at {words.place_of(night.duty, earlier.spot)}.",
  }
}

// Returns false if nothing was ticked off.
fn tick_off(errand: Errand, maybe_doubt: Doubt?) -> Bool {
  if maybe_doubt is some(doubt) {
    is_sure = await feedback.confirm_unchanged(
      doubt.question,
      detail: doubt.detail,
      accept: "Yes, it's done",
      subject: () => (desk.is_practice, desk.night),
      if_changed: "The round changed while you were asked, so nothing was ticked off.",
    )

    if not is_sure { return false }
  }

  desk.finish(errand) catch refusal {
    feedback.show_refusal(refusal)
    return false
  }

  true
}

action finish(errand: Errand, pressed: Sighting?) {
  skip if running

  if not await tick_off(errand, doubt_about(errand, pressed)) { return }

  // The next visit slides under her finger, where a double tap would tick it off too.
  await sleep(600ms)
}

// She picks a passenger by name, so it doesn't matter what was next in the round.
pub action see_off(call: Call, berth: Berth) {
  skip if running

  alone = Call { ..call, berths: [berth] }
  _ = await tick_off(:call(alone), doubt_about_leaving(alone))
}

pub view DoneButton(errand: Errand, children: view(), ...button) {
  // A press enters a delay that she has typed, which can change the errand before her finger lifts.
  var pressed: Sighting? = none

  <button
    aria-label="Done: {words.place_of(desk.night.duty, errand.spot())} at {clock.show(errand.start())}"
    on.pointerdown={@pressed = Sighting(errand)}
    on.click={finish(errand, @pressed.take())}
    ...
  >
    children()
  </button>
}
