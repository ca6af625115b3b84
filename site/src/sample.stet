// A made-up night to practice on, which is what a first visit shows.
import time
import ./rules/clock { Minute, TimetableMinute }
import ./rules/night { Duty, Night }
import ./rules/passenger { Berth, Booking, Breakfast, Bunk, Compartment, Door, Drink, Meal, Notice }
import ./rules/timetable { Car, Name, Recovery, Stop }

pub const starts_at: Minute = at("05:12")

table Station | title: Name     | arrival: Str | recovery: Recovery | only_car: Car? {
  hannover    | "Hannover"      | "23:20"      | 5                  | none
  frankfurt   | "Frankfurt Süd" | "03:40"      | 12                 | none
  karlsruhe   | "Karlsruhe"     | "05:40"      | 4                  | none
  offenburg   | "Offenburg"     | "06:15"      | 3                  | none
  freiburg    | "Freiburg"      | "06:50"      | 4                  | none
  basel       | "Basel"         | "07:40"      | 8                  | none
  zurich      | "Zürich"        | "08:45"      | 6                  | :front
  bern        | "Bern"          | "08:55"      | 4                  | :rear
  interlaken  | "Interlaken"    | "09:50"      | 3                  | :rear
  chur        | "Chur"          | "10:05"      | 12                 | :front
}

fn at(text: Str) -> TimetableMinute { clock.parse(text) else panic("not a time") }

fn eats(meal: Meal, drink: Drink) -> Breakfast? { Breakfast { meal, drink } }

const guests: List<(Car, Compartment, Bunk, Name, Station, Notice, Breakfast?)> = [
  (:front, 1, :lower, "Greta Lindqvist", :zurich, 45, eats(:continental, :coffee)),
  (:front, 2, :lower, "Amara Okafor", :karlsruhe, 35, eats(:cooked, :tea)),
  (:front, 2, :upper, "Jonas Weber", :karlsruhe, 30, eats(:continental, :coffee)),
  (:front, 4, :lower, "Marta Kowalska", :freiburg, 30, eats(:vegan, :tea)),
  (:front, 4, :middle, "Ines Duarte", :offenburg, 20, none),
  (:front, 4, :upper, "Yuki Tanaka", :basel, 40, eats(:porridge, :tea)),
  (:front, 6, :lower, "Tomás Novak", :bern, 30, eats(:continental, :coffee)),
  (:front, 8, :lower, "Ruth Adler", :chur, 60, eats(:cooked, :coffee)),
  (:front, 8, :upper, "Sam Adler", :chur, 60, eats(:cooked, :juice)),
  (:front, 11, :lower, "Luca Bianchi", :zurich, 20, none),
  (:rear, 1, :lower, "Farid Haddad", :karlsruhe, 20, eats(:drink_only, :coffee)),
  (:rear, 3, :lower, "Elise Moreau", :freiburg, 40, eats(:continental, :coffee)),
  (:rear, 3, :middle, "Noé Moreau", :freiburg, 30, eats(:porridge, :cocoa)),
  (:rear, 5, :lower, "Henrik Dahl", :offenburg, 45, eats(:cooked, :coffee)),
  (:rear, 7, :lower, "Priya Nair", :interlaken, 45, eats(:vegan, :tea)),
  (:rear, 7, :upper, "Arjun Nair", :interlaken, 45, eats(:continental, :tea)),
  (:rear, 10, :lower, "Olga Petrenko", :basel, 30, none),
  (:rear, 12, :lower, "Walter Frei", :bern, 30, eats(:continental, :coffee)),
]

pub fn sample_night() -> Night {
  build() catch _ { panic("the sample night was refused") }
}

fn build() -> Night {
  var night = Night(Duty {
    train: "Alpenglow, from Hamburg",
    evening: time.Date { year: 2027, month: 3, day: 12 },
    front_number: "21",
    rear_number: "22",
    has_relief: true,
    rests_until: at("05:00"),
  })

  for it in Station.all {
    night.put_stop(Stop {
      id: Int(it),
      name: it.title,
      arrival: at(it.arrival),
      recovery: it.recovery,
      only_car: it.only_car,
    })
  }

  for (car, compartment, bunk, name, station, notice, breakfast) in guests {
    night.board(
      Berth { door: Door { car, compartment }, bunk },
      Booking { name, stop_id: Int(station), notice, breakfast },
    )
  }

  night.report_delay(35, at("04:30"))
  night
}
