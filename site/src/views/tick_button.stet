// The button that ticks off one job that isn't in the round, and so needs no question.
import icons { Icon }
import ../desk
import ../rules/passenger { Berth, Chore }
import ../words

fn tick(berth: Berth, chore: Chore, name: Str) {
  now = desk.now
  desk.change_with_safeguards("the {chore.name} for {name}", night => night.tick(berth, chore, now))
}

pub view TickButton(berth: Berth, chore: Chore, name: Str) {
  <button
    class="ghost icon"
    aria-label="Done: {words.chore(chore)} {name}"
    on.click={tick(berth, chore, name)}
  >
    <Icon name={icons.check}/>
  </button>
}
