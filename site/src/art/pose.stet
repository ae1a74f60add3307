// Where a gibbon's joints are, for each thing that it does. Elbows and knees follow from these.
import math { pi }
import ../rules/leap { Flight }
import ../rules/vector { Vector, hanging_at }

// The lengths of a grown gibbon's arm and leg.
pub const arm_length = 68.0
pub const leg_length = 42.0

// `facing` runs from 1, toward the far tree, to -1. The lead hand is the one nearer to that side.
pub data Pose {
  head: Vector,
  chest: Vector,
  hips: Vector,
  lead_hand: Vector,
  trail_hand: Vector,
  lead_foot: Vector,
  trail_foot: Vector,
  facing: F64 = 1.0,
}

pub fn Pose.toward(self, other: Pose, share: F64) -> Pose {
  Pose {
    head: @head.toward(other.head, share),
    chest: @chest.toward(other.chest, share),
    hips: @hips.toward(other.hips, share),
    lead_hand: @lead_hand.toward(other.lead_hand, share),
    trail_hand: @trail_hand.toward(other.trail_hand, share),
    lead_foot: @lead_foot.toward(other.lead_foot, share),
    trail_foot: @trail_foot.toward(other.trail_foot, share),
    facing: @facing + (other.facing - @facing) * share,
  }
}

// Each pose below is for a grown gibbon at the origin, facing the far tree. This moves it to `at`.
pub fn Pose.placed(self, at: Vector, size: F64, facing: F64 = 1.0) -> Pose {
  stretch = Vector { x: size * facing, y: size }
  Pose {
    head: at + @head.stretched(stretch),
    chest: at + @chest.stretched(stretch),
    hips: at + @hips.stretched(stretch),
    lead_hand: at + @lead_hand.stretched(stretch),
    trail_hand: at + @trail_hand.stretched(stretch),
    lead_foot: at + @lead_foot.stretched(stretch),
    trail_foot: at + @trail_foot.stretched(stretch),
    facing,
  }
}

// Hanging by one hand from the origin, swung out to `angle`. The free arm and the legs go farther.
pub fn hanging(angle: F64) -> Pose {
  chest = hanging_at(angle) * 66.0
  spine = hanging_at(angle * 0.9)
  hips = chest + spine * 29.0
  tuck = 33.0 - 11.0 * max(angle, 0.0)
  Pose {
    head: chest - spine * 13.0 + spine.turned() * 9.0,
    chest,
    hips,
    lead_hand: chest + hanging_at(0.8 + angle * 1.15) * 62.0,
    trail_hand: Vector {},
    lead_foot: hips + hanging_at(angle * 1.2 + 0.45) * tuck,
    trail_foot: hips + hanging_at(angle * 1.25 + 0.05) * (tuck + 4.0),
  }
}

// The same, by the lead hand, which is the one that catches. The other arm sweeps round behind.
pub fn dangling(angle: F64) -> Pose {
  pose = hanging(angle)
  Pose {
    ..pose,
    head: pose.head - hanging_at(angle).turned() * 16.0,
    lead_hand: Vector {},
    trail_hand: pose.chest + hanging_at(-1.1 + angle * 0.8) * 62.0,
  }
}

// In the air, with the middle of the body at the origin. It leans back as it rises, and reaches
// higher as it comes down.
pub fn flying(flight: Flight) -> Pose {
  descent = (flight.velocity.y / 420.0).clamp(-1.0, 1.4)
  spine = hanging_at(0.15 - 0.45 * descent)
  chest = spine * -12.0
  hips = spine * 17.0
  Pose {
    head: chest - spine * 14.0 + spine.turned() * 5.0,
    chest,
    hips,
    lead_hand: chest + hanging_at(2.05 + 0.25 * descent) * 66.0,
    trail_hand: chest + hanging_at(-2.1 - 0.25 * descent) * 65.0,
    lead_foot: hips + hanging_at(1.2 - 0.5 * descent) * 25.0,
    trail_foot: hips + hanging_at(0.3 - 0.8 * descent) * 29.0,
  }
}

// Sitting on the origin with its knees up, and one long arm dangling.
pub fn sitting(time: F64) -> Pose {
  breath = (time * 2.1).sin() * 0.8
  Pose {
    head: Vector { x: 7.0 + (time * 0.7).sin() * 1.5, y: -49.0 + breath },
    chest: Vector { x: 1.0, y: -35.0 + breath },
    hips: Vector { x: -5.0, y: -10.0 },
    lead_hand: Vector { x: 30.0 + (time * 1.3).sin() * 3.0, y: 21.0 },
    trail_hand: Vector { x: -31.0, y: 4.0 },
    lead_foot: Vector { x: 16.0, y: -1.0 },
    trail_foot: Vector { x: 9.0, y: -1.0 },
  }
}

// Sitting, with its head back and both arms waving.
pub fn singing(time: F64) -> Pose {
  pose = sitting(time)
  wave = (time * 7.0).sin()
  Pose {
    ..pose,
    head: Vector { x: 2.0, y: -51.0 - wave },
    lead_hand: pose.chest + hanging_at(2.55 + wave * 0.15) * 60.0,
    trail_hand: pose.chest + hanging_at(-2.55 + wave * 0.15) * 60.0,
  }
}

// Gibbons walk along a branch upright, with their arms held high for balance.
pub fn walking(stride: F64) -> Pose {
  bob = -2.5 * stride.cos().abs()
  step = Vector { x: 14.0 * stride.sin(), y: -7.0 * stride.cos() }
  Pose {
    head: Vector { x: 8.0, y: -73.0 + bob },
    chest: Vector { x: 4.0, y: -59.0 + bob },
    hips: Vector { x: -2.0, y: -31.0 + bob },
    lead_hand: Vector { x: 50.0, y: -92.0 + step.x * 0.5 },
    trail_hand: Vector { x: -44.0, y: -90.0 - step.x * 0.5 },
    lead_foot: Vector { x: step.x, y: min(step.y, 0.0) },
    trail_foot: Vector { x: -step.x, y: min(-step.y, 0.0) },
  }
}

// Going hand over hand along wood that runs in the direction `onward`.
pub fn climbing(onward: Vector, stride: F64) -> Pose {
  out = onward.turned()
  Pose {
    head: onward * 30.0 + out * 28.0,
    chest: onward * 16.0 + out * 25.0,
    hips: onward * -12.0 + out * 21.0,
    lead_hand: onward * (52.0 + 22.0 * stride.sin()),
    trail_hand: onward * (52.0 + 22.0 * (stride + pi).sin()),
    lead_foot: onward * (-20.0 - 14.0 * stride.sin()),
    trail_foot: onward * (-20.0 - 14.0 * (stride + pi).sin()),
  }
}

// The elbow or the knee of a limb that's `length` long. `bend` is 1 or -1, for the way it folds.
pub fn joint(root: Vector, end: Vector, length: F64, bend: F64) -> Vector {
  span = end - root
  slack = max(length * length - span.length().powi(2), 0.0).sqrt() / 2.0
  root + span / 2.0 + span.unit().turned() * (slack * bend)
}

test "both halves of a limb keep their length" (x: i8, y: i8) {
  end = Vector { x: F64(x) + 0.5, y: F64(y) }
  elbow = joint(Vector {}, end, 200.0, 1.0)
  expect elbow.length().is_near(100.0, 1e-6) and (end - elbow).length().is_near(100.0, 1e-6)
}
