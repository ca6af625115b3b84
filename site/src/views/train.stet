// The two cars from the side. Each window is a compartment, with a light for each berth in use.
import ../desk
import ../rules/headcount
import ../rules/passenger { Berth, Bunk, Door, compartments_a_car }
import ../rules/timetable { Car }

const car_length = 476
const window_pitch = 34

pub view Train() {
  <svg class="train" viewBox="0 0 1130 116" aria-hidden="true">
    <Locomotive/>
    <g transform="translate(168 0)"><SleepingCar car={:front}/></g>
    <g transform="translate({168 + car_length + 6} 0)"><SleepingCar car={:rear}/></g>
  </svg>
}

view Locomotive() {
  <g>
    <path class="wire" d="M104 34 l18 -14 l-22 -12 M88 8 h26"/>
    <path class="body" d="M6 98 V72 L30 38 Q33 34 40 34 H156 Q162 34 162 40 V98 Z"/>
    <path class="glass" d="M18 66 L33 44 H54 V66 Z"/>
    <path class="wire" d="M74 48 h70 M74 55 h70 M74 62 h70"/>
    <rect class="stripe" x="6" y="84" width="156" height="3"/>
    <circle class="headlamp" cx="11" cy="77" r="3.5"/>
    <Wheels length={168}/>
  </g>
}

view SleepingCar(car: Car) {
  has_left = car != desk.night.duty.her_car and desk.night.has_divided(desk.now)

  <g class="car" class.left={has_left} data-car={car}>
    <rect class="underside" x="-7" y="46" width="8" height="46"/>
    <rect class="body" y="28" width={car_length} height="70" rx="9"/>
    <rect class="stripe" y="84" width={car_length} height="3"/>
    <text class="number" x="19" y="65">{desk.night.duty.number_of(car).first_bytes(3)}</text>
    for compartment in 1..=compartments_a_car {
      <CompartmentWindow door={Door { car, compartment }}/>
    }
    <rect class="glass" x={car_length - 24} y="42" width="12" height="24" rx="6"/>
    <Wheels length={car_length}/>
  </g>
}

view CompartmentWindow(door: Door) {
  live berths = Bunk.all.map(bunk => headcount.presence(desk.night, Berth { door, bunk }, desk.now))

  <g
    class="window"
    class.lit={@berths.has(:awake)}
    class.next-door={desk.coming_errands.first()?.door() == door}
    data-compartment={door.compartment}
    transform="translate({4 + door.compartment * window_pitch} 40)"
  >
    <path class="pointer" d="M6 -30 h14 l-7 11 Z"/>
    <rect class="glass" width="26" height="37" rx="5"/>
    for level, presence in @berths key level {
      <rect
        class="bunk"
        data-presence={presence}
        x="5"
        y={26 - level * 10}
        width="16"
        height="5"
        rx="2.5"
      />
    }
    <text x="13" y="56">"{door.compartment}"</text>
  </g>
}

view Wheels(length: Int) {
  <g class="underside">
    <rect x="18" y="98" width={length - 42} height="7"/>
    for x in [32, 56, length - 62, length - 38] { <circle cx={x} cy="107" r="9"/> }
  </g>
}
