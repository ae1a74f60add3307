import test_tabs { becomes_true, css, wait }
import ./player {
  advice_on, backward_hold, gauge_on, good_hold, hold_space, open_game, roster_on, tally_on,
}

with test_tabs

test "the example in README.md runs as shown" {
  set_time_limit(120s)
  tab = open_game()
  expect advice_on(tab) == "Hold anywhere, or Space, to swing Mother."
  hold_space(tab, good_hold)
  wait(950ms)
  expect tally_on(tab) == "1 of 2 over · 1 leap"
  hold_space(tab, 900ms)
  expect becomes_true(3s, () => advice_on(tab) == "Everyone is over.")
  expect tally_on(tab) == "2 of 2 over · 2 leaps"
  wait(3100ms)
  expect tab.attribute(css("#plate"), "aria-label")
    == "The Lar family. 2 gibbons over in 2 leaps, and not one wasted"
}

test "holding Space swings Mother, and letting go sends her over and rocks the boughs" {
  tab = open_game()
  expect advice_on(tab) == "Hold anywhere, or Space, to swing Mother."
  expect tally_on(tab) == "0 of 2 over · 0 leaps"
  expect roster_on(tab) == ["Mother: up", "Little One: waiting"]
  expect gauge_on(tab) < 3.0 and tab.count(css(".gauge.enough")) == 0

  // This family's mark is at 46, on a gauge that goes up to 220.
  (track, mark) = (tab.bounding_box(css(".track")), tab.bounding_box(css(".mark")))
  expect ((mark.x - track.x) / track.width).is_near(46.0 / 220.0, 0.005)
  hold_space(tab, good_hold)
  wait(200ms)
  expect advice_on(tab) == "Mother flies…"
  wait(1s)
  expect tally_on(tab) == "1 of 2 over · 1 leap"
  expect roster_on(tab) == ["Mother: across", "Little One: up"]
  expect 45.0 < gauge_on(tab) < 65.0 and tab.count(css(".gauge.enough")) == 1
}

test "a gibbon that misses climbs back to the end of the line" {
  tab = open_game()
  hold_space(tab, backward_hold)
  wait(1500ms)
  expect roster_on(tab) == ["Mother: climbing", "Little One: up"]
  expect tally_on(tab) == "0 of 2 over · 1 leap"
  expect becomes_true(15s, () => advice_on(tab) == "Hold to swing Mother.")
  expect roster_on(tab) == ["Mother: up", "Little One: waiting"]
}

test "starting over in mid-flight puts everyone back, and Space then swings again" {
  tab = open_game()
  hold_space(tab, good_hold)
  wait(200ms)
  tab.click("Start over")
  wait(1s)
  expect tally_on(tab) == "0 of 2 over · 0 leaps" and gauge_on(tab) < 3.0
  hold_space(tab, good_hold)
  wait(1200ms)
  expect tally_on(tab) == "1 of 2 over · 1 leap"
}

test "random clicks and keys never break the page" {
  set_time_limit(120s)
  open_game().run_random_steps(40)
}
