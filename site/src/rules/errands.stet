// An errand is one thing that she sets out for and ticks off: a visit, or a call.
import ./calls { Call }
import ./clock { Minute }
import ./night { Night }
import ./passenger { Door }
import ./schedule { Step }
import ./visits { Visit }

pub type Errand = visit(Visit) | call(Call)

pub fn in_order(steps: [Step], calls: [Call]) -> List<Errand> {
  all = visits.gather(steps).map(visit => Errand.visit(visit))
    + calls.map(call => Errand.call(call))
  all.sorted_by(errand => errand.start())
}

pub fn Errand.start(self) -> Minute {
  match self {
    :visit(visit) => visit.start
    :call(call) => call.start
  }
}

pub fn Errand.end(self) -> Minute {
  match self {
    :visit(visit) => visit.end
    :call(call) => call.end()
  }
}

// The compartment that it's at. A call is at none, and has no jobs.
pub fn Errand.door(self) -> Door? {
  if self is :visit(visit) { visit.door } else { none }
}

pub fn Errand.steps(self) -> List<Step> {
  if self is :visit(visit) { visit.steps } else { [] }
}

// Whether `other` would tick off all that this does.
pub fn Errand.is_part_of(self, other: Errand) -> Bool {
  match self {
    :visit(visit) => visit.steps.all(step => other.steps().any(it => it.job == step.job))
    :call(call) => other is :call(it) and call.berths.all(berth => it.berths.has(berth))
  }
}

pub fn Errand.tick_off(self, edit night: Night, now: Minute) {
  match self {
    :visit(visit) => visit.tick_off(edit night, now)
    :call(call) => call.tick_off(edit night, now)
  }
}
