// Goes from 0 to 1 as `progress` does, but starts and stops gently, and then stays at 1.
pub fn ease(progress: F64) -> F64 {
  share = progress.clamp(0.0, 1.0)
  share * share * (3.0 - 2.0 * share)
}

expect [0.0, 0.25, 0.5, 7.0].map(ease) == [0.0, 0.15625, 0.5, 1.0]
