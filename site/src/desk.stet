// The page's state. The night is saved in the browser, and all the rest is worked out from it.
import json { Json }
import storage
import extra/undo
import ./rules/clock { Minute }
import ./rules/errands { Errand }
import ./rules/night { Night, Refusal }
import ./rules/note
import ./rules/round
import ./rules/watch { Watch }
import ./sample
import ./wall_clock
import ./words

// Her own night and the practice night are kept apart, so that neither can spoil the other.
pub data Saved is Json {
  practice: Night,
  practice_clock: Minute,
  own: Night? = none,
  shows_own: Bool = false,
}

fn Saved.night(self, is_practice: Bool) -> edit Night? {
  if is_practice { @practice } else { @own }
}

// A state to go back to, the name of the change that led to it, and whether the train had divided
// by the time that she left it.
data Version { saved: Saved, change: Text, had_divided: Bool = false }

// What's kept in :unsent outlasts a phone that kills the browser in her pocket.
live store =
  storage.slot("night-train", first_visit(), area: :unsent, on.outside_change: forget_history())

var history = undo.History<Version>.new(max_steps: 50)

// The change that Undo would take back, or "" if there's none.
pub var last_change = ""

pub live own_night = @store.value.own
pub live is_practice = not @store.value.shows_own or @own_night is none
pub live is_unreadable = @store.is_unreadable

pub live night = if @is_practice {
  @store.value.practice
} else {
  @own_night else @store.value.practice
}

live own_now = @own_night.map(own => clock.minute_in_night(own.duty.evening, wall_clock.local))

pub live now = if not @is_practice and @own_now is some(minute) {
  minute
} else {
  @store.value.practice_clock
}

pub live plan = round.plan(@night, @now)
pub live coming_errands = @plan.errands()

// Her own night goes on while she's practicing.
pub live has_own_errand = if @is_practice and @own_night is some(own) and @own_now is some(minute) {
  not round.plan(own, minute).errands().is_empty()
} else {
  not @is_practice and not @coming_errands.is_empty()
}

fn first_visit() -> Saved {
  Saved { practice: sample.sample_night(), practice_clock: sample.starts_at }
}

// The two safeguards, for when `after` is to take the place of `before`, by a change or by Undo.
// It's refused if her colleague's note can't follow it. And since it can put another errand in the
// next one's place, Done's watch keeps what has been next. `shift` is what a minute gains if
// `after` has another date.
fn safeguard(
  before: Night,
  edit after: Night,
  now: Minute,
  checks_note: Bool = true,
  shift: Int = 0,
) {
  if checks_note { note.check_change(before, after, now) }
  after.watch.add(watch.caught_up(before, now).shifted(shift))
}

// This is how a view changes the night that's showing.
pub fn change_with_safeguards<E>(name: Str, make_change: pure fn(edit Night) fails E | Refusal)
    fails E | Refusal {
  changed_at = @now
  change_without_safeguards(name, night => {
    before = copy night
    make_change(edit night)
    night.watch = Watch { since: changed_at }
    safeguard(before, edit night, changed_at)
  })
}

// A new timetable or date can put the train back before its divide, just as a new delay can. The
// practice clock takes no notice of the date.
fn change_without_safeguards<E>(name: Str, make_change: pure fn(edit Night) fails E) fails E {
  changes_own = not @is_practice
  local = wall_clock.local
  save_as_undo_step(name, saved => {
    if changes_own and edit saved.own is some(own) {
      evening = own.duty.evening
      make_change(edit own)
      own.follow_date(evening)
      own.share_afresh_if_whole(clock.minute_in_night(own.duty.evening, local))
    } else {
      make_change(edit saved.practice)
      saved.practice.share_afresh_if_whole(saved.practice_clock)
    }
  })
}

fn save_as_undo_step<E>(name: Str, make_change: pure fn(edit Saved) fails E) fails E {
  before = Version {
    saved: @store.value,
    change: @last_change,
    had_divided: @night.has_divided(@now),
  }

  @store.change(make_change)
  @history.record(before)
  @last_change = name
}

pub fn undo_last_change() {
  var version = Version { saved: @store.value, change: @last_change }
  var shorter = @history
  if not shorter.undo(edit version) { return }

  // If the practice clock goes back too, she has seen nothing since and handed nothing over.
  winds_clock_back = @is_practice and version.saved.practice_clock != @now
  if not winds_clock_back and edit version.saved.night(@is_practice) is some(restored) {
    shift = if @is_practice { 0 } else { clock.recount(@night.duty.evening, restored.duty.evening) }

    // The note was handed over with every change that she had made before the divide, and only
    // those.
    safeguard(@night, edit restored, @now, checks_note: not version.had_divided, shift: shift)
  }

  @history = shorter
  @store.set(version.saved)
  @last_change = version.change
}

// Undo mustn't wipe out what was done in another tab.
fn forget_history() {
  @history.clear()
  @last_change = ""
}

// A dialog can stay open while another tab changes what it's about, so its change begins with this.
pub fn check_unchanged<T: Equal>(when_opened: T, latest: T) {
  if latest != when_opened { fail Refusal.changed_meanwhile }
}

pub fn finish(errand: Errand) {
  done_at = @now
  place = words.place_of(@night.duty, errand.spot())
  name = if errand is :call(_) { "the seeing off at {place}" } else { "the visit to {place}" }

  // Ticking off the next errand ends the watch, and leaves the note as it is.
  if @coming_errands.first()?.tasks() == errand.tasks() {
    change_without_safeguards(name, it => watch.finish_next(edit it, errand, done_at))
  } else {
    change_with_safeguards(name, it => errand.tick_off(edit it, done_at))
  }
}

pub fn begin_own_night(when_opened: Night?, own: Night) {
  forget_history()
  save_as_undo_step("starting a new night", saved => {
    check_unchanged(when_opened, saved.own)
    (saved.own, saved.shows_own) = (own, true)
  })
}

// Undo is only for the night that she's looking at.
pub fn show_own_night(shows_own: Bool) {
  @store.change(saved => saved.shows_own = shows_own)
  forget_history()
}

pub fn set_practice_clock(minute: Minute) {
  save_as_undo_step("moving the clock on", saved => saved.practice_clock = minute)
}

// Plays a moment of the practice night, in which the errand that's due is run, if there's one. It
// isn't a step of its own for Undo.
pub fn play_a_moment() {
  due = copy @coming_errands.first_where(errand => errand.start() <= @now)
  @store.change(saved => {
    saved.practice_clock = due?.end() else (saved.practice_clock + 1)
    if due is some(errand) { watch.finish_next(edit saved.practice, errand, errand.end()) }
  })
}

pub fn restart_practice() {
  save_as_undo_step("starting over", saved => {
    saved.practice = sample.sample_night()
    saved.practice_clock = sample.starts_at
  })
}
