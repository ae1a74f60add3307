import test_tabs { becomes_true, css, role, wait }
import ./player {
  advice_on, backward_hold, choose_family, face, gauge_on, good_hold, hold_space, open_game,
  roster_on, tally_on, tip_at, watch_demo,
}

with test_tabs

test "once Little One's last chance has gone by, the gauge goes dark and Mother sets out" {
  set_time_limit(120s)
  tab = open_game()
  tab.set_frame_rate(10)
  hold_space(tab, good_hold)
  wait(950ms)
  tab.key_down("space")
  wait(1s)
  expect advice_on(tab) == "Keep holding until the gold fan appears, and let go in it."
  expect tab.count(css(".gauge.enough")) == 1
  expect becomes_true(20s, () => tab.count(css(".gauge.enough")) == 0)
  wait(100ms)
  expect roster_on(tab) == ["Mother: climbing", "Little One: up"]

  // The swing is still above the mark, at 46 of 220.
  expect gauge_on(tab) > 21.0
}

test "the advice says who's coming once there's no chance left, with the fan on or off" {
  set_time_limit(120s)
  tab = open_game()
  tab.set_frame_rate(10)
  if each(true, false) { tab.click("Guide") }
  hold_space(tab, good_hold)
  wait(1500ms)
  expect becomes_true(20s, () => tab.count(css(".gauge.enough")) == 0)
  expect advice_on(tab) == "There's no good chance on this swing. Mother is coming to lend another."
  wait(100ms)
  expect roster_on(tab) == ["Mother: climbing", "Little One: up"]
}

test "the gauge's label stops speaking of lending once Little One is over" {
  set_time_limit(120s)
  tab = open_game("/?wild=35")
  watch_demo(tab)
  expect becomes_true(5s, () => tally_on(tab) == "1 of 5 over · 2 leaps")
  expect tab.texts(css(".gauge p")) == ["Lend Little One at least this much swing"]
  expect becomes_true(5s, () => tally_on(tab) == "2 of 5 over · 2 leaps")
  expect tab.texts(css(".gauge p")) == ["Little One no longer needs the swing"]
}

test "all that's shown only as a picture names itself under the mouse" {
  set_time_limit(120s)
  tab = open_game()
  choose_family(tab, "Hainan")
  for place, name in roster_on(tab) { expect tip_at(tab, face(place)) == name }
  for tool in ["Hurry", "Families", "Guide", "Sound", "Start over", "How to play"] {
    expect tip_at(tab, tool).starts_with(tool)
  }
}

test "a face's name keeps up with its gibbon while the mouse rests there" {
  tab = open_game()
  hold_space(tab, backward_hold)
  wait(2s)
  expect tip_at(tab, face(0)) == "Mother: climbing"
  expect becomes_true(10s, () => roster_on(tab)[0] == "Mother: up")

  // As at first, a name takes a moment to show.
  wait(600ms)
  expect tab.texts(role(:tooltip)) == ["Mother: up"]
}
