// What she still has to make up in the pantry.
import ../desk
import ../rules/pantry
import ../rules/passenger { Drink, Meal }

pub view Pantry() {
  live trays = pantry.trays_left(desk.night, desk.plan)

  if @trays.is_empty() { return }
  <section class="panel pantry">
    <h2>"{@trays.size.with_noun("tray", "trays")} to prepare"</h2>
    <ul>
      for meal in Meal.all {
        <Tally label={meal.label} count={@trays.count(tray => tray.meal == meal)}/>
      }
    </ul>
    <ul>
      for drink in Drink.all {
        <Tally label={drink.name} count={@trays.count(tray => tray.drink == drink)}/>
      }
    </ul>
  </section>
}

view Tally(label: Str, count: Int) {
  if count > 0 { <li><b>"{count}"</b>" {label}"</li> }
}
