// The page's state. The night is saved in the browser, and all the rest is worked out from it.
import json { Json }
import storage
import ./rules/clock { Minute }
import ./rules/night { Night }
import ./rules/round
import ./rules/visits
import ./sample

pub data Saved is Json { practice: Night, practice_clock: Minute }

// What's kept in :unsent outlasts a phone that kills the browser in her pocket.
live store = storage.slot("night-train", first_visit(), area: :unsent)

pub live night = @store.value.practice
pub live now = @store.value.practice_clock
pub live plan = round.plan(@night, @now)
pub live coming_visits = visits.gather(@plan.steps)

fn first_visit() -> Saved {
  Saved { practice: sample.sample_night(), practice_clock: sample.starts_at }
}
