// An errand is one thing that she sets out for and ticks off: a visit, or a call.
import json { Json }
import ./calls { Call }
import ./clock { Minute }
import ./jobs { Job }
import ./night { Night }
import ./passenger { Berth, Chore, Door }
import ./schedule { Step }
import ./timetable { Name }
import ./visits { Visit }

pub type Errand = visit(Visit) | call(Call)
pub type Spot is Json = compartment(Door) | station(Name)
pub type Deed is Json = chore(Chore) | seeing_off

// One line of an errand.
pub data Task is Json { berth: Berth, deed: Deed }

pub fn Task.new(job: Job) -> Task { Task { berth: job.berth, deed: :chore(job.chore) } }

pub fn Task.is_ticked(self, night: Night) -> Bool {
  passenger = night.passengers.get(@berth) else return false
  match @deed {
    :chore(:move) => not night.is_in_wrong_car(@berth, passenger)
    :chore(chore) => passenger.service.done_at(chore) is not none
    :seeing_off => passenger.is_seen_off()
  }
}

pub fn in_order(steps: [Step], calls: [Call]) -> List<Errand> {
  all = visits.gather(steps).map(visit => Errand.visit(visit))
    + calls.map(call => Errand.call(call))
  all.sorted_by(errand => errand.start())
}

pub fn Errand.start(self) -> Minute {
  match self {
    :visit(visit) => visit.start
    :call(call) => call.start
  }
}

pub fn Errand.end(self) -> Minute {
  match self {
    :visit(visit) => visit.end
    :call(call) => call.end()
  }
}

// The compartment that it's at. A call is at none.
pub fn Errand.door(self) -> Door? {
  if self is :visit(visit) { visit.door } else { none }
}

pub fn Errand.spot(self) -> Spot {
  match self {
    :visit(visit) => :compartment(visit.door)
    :call(call) => :station(call.stop.name)
  }
}

pub fn Errand.tasks(self) -> List<Task> {
  match self {
    :visit(visit) => visit.steps.map(step => Task(step.job))
    :call(call) => call.berths.map(berth => Task { berth, deed: :seeing_off })
  }
}

pub fn Errand.tick_off(self, edit night: Night, now: Minute) {
  match self {
    :visit(visit) => visit.tick_off(edit night, now)
    :call(call) => call.tick_off(edit night, now)
  }
}
