// A plan of each car, where a berth is chosen to fill it or to change it.
import icons { Icon }
import ../desk
import ../rules/headcount
import ../rules/jobs
import ../rules/night { Night }
import ../rules/passenger { Berth, Bunk, Door, compartments_a_car }
import ../rules/timetable { Car }
import ../words
import ./passenger_form { PassengerForm }
import ./passenger_list { PassengerList }

pub view BerthsScreen() {
  var open_berth: Berth? = none

  <div class="stack screen">
    if desk.night.timetable.stops.is_empty() {
      <p class="alert">"Enter the timetable first, so that passengers have stops to leave at."</p>
    }
    for car in Car.all { <CarPlan car={car} on.choose={@open_berth = value}/> }
    if desk.night.passengers.size > 0 { <PassengerList/> }
    if @open_berth is some(berth) {
      <PassengerForm key={berth} berth={berth} on.close={@open_berth = none}/>
    }
  </div>
}

view CarPlan(car: Car, on.choose: Berth) {
  <section class="panel car-plan">
    <header>
      <h2>"Car {desk.night.duty.number_of(car)}"</h2>
      <p>{about_car(desk.night, car)}</p>
    </header>
    <ol>
      for compartment in 1..=compartments_a_car {
        <li>
          <span class="compartment">"{compartment}"</span>
          for bunk in Bunk.all.reversed() {
            berth = Berth { door: Door { car, compartment }, bunk }
            <BerthButton berth={berth} on.choose={on.choose(berth)}/>
          }
        </li>
      }
    </ol>
  </section>
}

fn about_car(night: Night, car: Car) -> Text {
  booked =
    night.passengers.count((berth, _) => berth.door.car == car).with_noun("passenger", "passengers")
  last_stop =
    night.timetable.stops.last_where(stop => stop.only_car != car.other()) else return booked
  "to {last_stop.name} · {booked}"
}

view BerthButton(berth: Berth, on.choose) {
  night = desk.night
  occupant = night.passengers.get(berth)

  <button
    class="plain berth"
    class.astray={occupant is some(it) and jobs.is_owed(night, berth, it, :move)}
    data-presence={headcount.presence(night, berth, desk.now)}
    aria-label="{words.berth(night.duty, berth)}: {occupant?.booking.name else "free"}"
    on.click={on.choose()}
  >
    if occupant is some(passenger) {
      <span class="name">{passenger.booking.name}</span>
      <small>
        {night.stop_of(passenger).name}
        if passenger.booking.breakfast is not none { <Icon name={icons.coffee}/> }
      </small>
    } else {
      <small><Icon name={icons.plus}/>{berth.bunk.name}</small>
    }
  </button>
}
