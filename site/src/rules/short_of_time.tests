// There isn't time both for the times that people have asked for and for what matters more.
import ./clock
import ./helpers { at, berth, booking }
import ./night { Night }
import ./passenger { Chore }
import ./round
import ./route { aach, ann_for_aach, basel_route, bern, zurich }

// Each knock and move with its start, such as "05:04 knock Ann" or "05:07 knock Zoe late".
fn knocks_and_moves(night: Night, now: Str) -> List<Text> {
  round.plan(night, at(now)).steps.filter(step => step.job.chore.is_vital()).map(step => {
    name = night.passengers[step.job.berth].booking.name
    "{clock.show(step.start)} {step.job.chore.name} {name}{if step.is_late() { " late" } else { "" }}"
  })
}

fn with_six_for_zurich(take night: Night, first_compartment: Int, wake_at: Str) -> Night {
  for compartment in first_compartment..first_compartment + 6 {
    night.board(berth(:front, compartment), booking("Zoe", zurich, 30, wake_at: wake_at))
  }

  night
}

fn six_knocks(from: Str, mark: Str) -> List<Text> {
  List.filled_by(6, turn => "{clock.show(at(from) + 2 * turn)} knock Zoe{mark}")
}

test "a knock that's needed for someone's notice goes ahead of times by the clock" {
  var night = with_six_for_zurich(ann_for_aach(), 2, "05:00")
  expect knocks_and_moves(night, "22:00") == six_knocks("04:44", "") + ["05:04 knock Ann"]
  night.duty.rests_until = at("05:05")
  expect knocks_and_moves(night, "22:00") == ["05:05 knock Ann"] + six_knocks("05:07", " late")
  expect round.plan(night, at("22:00")).conflicts == []
}

test "a move goes ahead of times by the clock" {
  var night = with_six_for_zurich(basel_route(), 4, "07:25")
  night.board(berth(:front, 1), booking("Walter", bern, 30))
  for chore in [Chore.knock, :bedding] { night.tick(berth(:front, 1), chore, at("07:00")) }
  expect knocks_and_moves(night, "07:28") == ["07:28 move Walter"] + six_knocks("07:33", " late")
  expect round.plan(night, at("07:28")).conflicts == []
}

test "a knock with a time goes first once its own passenger's notice is at stake" {
  var night = with_six_for_zurich(basel_route(), 2, "05:00")
  night.board(berth(:front, 9), booking("Ann", aach, 30, wake_at: "05:02"))
  expect knocks_and_moves(night, "05:05")[0] == "05:05 knock Ann late"
  expect round.plan(night, at("05:05")).conflicts == []
}

// Walter's notice could wait until 07:55, but his car leaves her at 07:40.
test "a knock with a time goes first once the divide is at stake" {
  var night = with_six_for_zurich(basel_route(), 2, "07:25")
  night.duty.has_relief = true
  night.board(berth(:rear, 3), booking("Walter", bern, 20, wake_at: "07:30"))
  expect knocks_and_moves(night, "07:32")[0] == "07:32 knock Walter late"
  expect round.plan(night, at("07:32")).conflicts == []
}
