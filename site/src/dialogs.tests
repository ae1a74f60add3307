import test_tabs { BrowserTab, becomes_true, css, wait }
import ./player { advice_on, open_game, release_at, tally_on }

with test_tabs

// Mother is over, and Little One is on the tip.
fn open_half_crossed() -> BrowserTab {
  tab = open_game()
  release_at(tab, [136])
  expect becomes_true(
    2s,
    () => advice_on(tab) == "Hold for Little One, while the boughs still swing!",
  )
  wait(600ms)
  tab
}

fn keep_repeating(tab: BrowserTab, key: Str) {
  for _ in 0..5 {
    wait(100ms)
    tab.key_repeat(key)
  }
}

test "a dialog that's opened while Space is held stays open, and a fresh Space works in it" {
  set_time_limit(120s)
  tool = each("Families", "How to play")
  tab = open_half_crossed()
  tab.resize(1280, 720)
  tab.key_down("space")
  keep_repeating(tab, "space")
  tab.click(tool)
  keep_repeating(tab, "space")
  tab.key_up("space")
  expect tab.count(css("dialog")) == 1 and tally_on(tab) == "1 of 2 over · 1 leap"

  tab.focus("Close")
  tab.key_down("space")
  keep_repeating(tab, "space")
  tab.key_up("space")
  expect tab.count(css("dialog")) == 0 and tally_on(tab) == "1 of 2 over · 1 leap"
  expect advice_on(tab) == "Paused. Hold to carry on."
}
