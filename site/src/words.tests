import ./rules/crossing { Family }
import ./rules/families { Species }

// Holds or doesn't for `ticks`, and returns each new thing that's said meanwhile.
fn Crossing.said(edit self, ticks: Int, is_held: Bool) -> List<Text> {
  var lines = List<Text>()
  for _ in 0..ticks {
    _ = @tick(is_held)
    if lines.last() != advice(self) { lines.push(advice(self)) }
  }

  lines
}

test "the advice follows a family whose swing is left to die" {
  var crossing = Crossing(Species.lar.family())
  expect advice(crossing) == "Hold anywhere, or Space, to swing Mother."
  expect crossing.said(132, true) == ["Let go on the way up."]
  expect crossing.said(4000, false) == [
    "Mother flies…",
    "Hold for Little One, while the boughs still swing!",
    "There's too little swing. Mother is coming to lend some.",
    "Hold to swing Mother.",
  ]
}

test "the advice follows a miss" {
  var crossing = Crossing(Species.agile.family())
  _ = crossing.said(40, true)
  expect crossing.said(800, false)
    == ["Father flies…", "Father is climbing back. Hold to swing Mother.", "Hold to swing Mother."]
}

test "one who holds Little One for too long is told to let go" {
  var crossing = Crossing(Species.lar.family())
  _ = crossing.said(132, true)
  _ = crossing.said(1, false)
  expect crossing.said(6000, true).last()
    == "There's too little swing. Let go, so that Mother can lend some."
}

test "the summary counts a miss as a leap" {
  var crossing = Crossing(Family { ..Species.lar.family(), members: [:father, :mother] })
  for hold in [40, 135, 140] {
    _ = crossing.said(hold, true)
    _ = crossing.said(12_000, false)
  }

  expect crossing.is_finished() and summary(crossing) == "2 gibbons over in 3 leaps"
}
