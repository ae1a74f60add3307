// A tick as a plain function of a crossing, which is what a claim needs to speak of one.
import ./crossing { Crossing, Event }

// A crossing after its next tick, and what happened in it.
pub data Outcome { after: Crossing, event: Event? }

pub fn outcome(take crossing: Crossing, is_held: Bool) -> Outcome {
  event = crossing.tick(is_held)
  Outcome { after: crossing, event }
}

pub fn patient_outcome(take crossing: Crossing, is_held: Bool) -> Outcome {
  event = crossing.tick_patiently(is_held)
  Outcome { after: crossing, event }
}

pub fn ticked(crossing: Crossing, is_held: Bool) -> Crossing { outcome(crossing, is_held).after }
