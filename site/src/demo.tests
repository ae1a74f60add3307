// "Watch this family cross", which plays a family's stored releases.
import test_tabs { BrowserTab, becomes_true, css, wait }
import ./player { advice_on, choose_family, good_hold, hold_space, open_game, tally_on, watch_demo }
import ./rules/families { named_families, wild_families }

with test_tabs

fn open_demo() -> BrowserTab {
  tab = open_game()
  watch_demo(tab)
  expect advice_on(tab) == "This is one way across. Hold to try it yourself."
  tab
}

test "a demonstration ends in a study, earns no score, and hands over to the player" {
  set_time_limit(120s)
  tab = open_demo()
  expect becomes_true(10s, () => tab.is_visible("Your turn"))
  expect tally_on(tab) == "2 of 2 over · 2 leaps"
  tab.click("Your turn")
  expect advice_on(tab) == "Hold anywhere, or Space, to swing Mother."
  tab.press("f")
  expect tab.texts(css(".album small"))[0] == "2 to cross"
}

test "holding during a demonstration starts the player's own crossing" {
  tab = open_demo()
  wait(2500ms)
  expect tally_on(tab) == "1 of 2 over · 1 leap"
  hold_space(tab, good_hold)
  expect tally_on(tab) == "0 of 2 over · 0 leaps"
  wait(1200ms)
  expect advice_on(tab) == "Hold for Little One, while the boughs still swing!"
}

test "a demonstration waits behind a dialog, and then goes on with no hold" {
  set_time_limit(120s)
  tab = open_demo()
  expect becomes_true(3s, () => tally_on(tab) == "1 of 2 over · 1 leap")
  tab.click("How to play")
  wait(4s)
  expect tally_on(tab) == "1 of 2 over · 1 leap"
  tab.click("Close")
  expect advice_on(tab) == "This is one way across. Hold to try it yourself."
  expect becomes_true(10s, () => tab.is_visible("Your turn"))
  expect tab.count(css("#plate")) == 1 and tally_on(tab) == "2 of 2 over · 2 leaps"
}

test "R ends a demonstration, and Mother then waits for the player" {
  tab = open_demo()
  wait(each(500ms, 2500ms))
  tab.press("r")
  wait(3s)
  expect advice_on(tab) == "Hold anywhere, or Space, to swing Mother."
  expect tally_on(tab) == "0 of 2 over · 0 leaps"
}

test "each of the seven families' releases take it across in the browser" {
  set_time_limit(240s)
  tab = open_game()
  tab.resize(480, 360)
  tab.set_frame_rate(10)
  for id in named_families {
    size = id.family().members.size
    choose_family(tab, id.species.title)
    tab.press("?")
    wait(1s)
    tab.click("Watch this family cross")
    expect becomes_true(30s, () => advice_on(tab) == "Everyone is over.")
    expect tally_on(tab) == "{size} of {size} over · {size} leaps"
  }
}

test "each wild family's releases take it across in the browser" {
  set_time_limit(240s)
  first = each(0..10) * 6
  tab = open_game()
  tab.resize(320, 240)
  for wild in wild_families[first..first + 6] {
    size = wild.members.size
    tab.visit("/?wild={wild.number()}")
    tab.set_frame_rate(10)
    watch_demo(tab)
    wait(1s * wild.releases[size - 1] / 120)
    expect becomes_true(10s, () => advice_on(tab) == "Everyone is over.")
    expect tally_on(tab) == "{size} of {size} over · {size} leaps"
  }
}
