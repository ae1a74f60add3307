import test_tabs { css, wait }
import ./player { good_hold, hold_space, open_game, tally_on }

with test_tabs

test "G turns the guide off and R starts over, as How to play says" {
  tab = open_game()
  tab.press("g")
  expect tab.attribute("Guide", "aria-pressed") == "false"
  hold_space(tab, good_hold)
  wait(200ms)
  expect tally_on(tab) == "0 of 2 over · 1 leap"
  tab.press("r")
  expect tally_on(tab) == "0 of 2 over · 0 leaps"
}

test "How to play tells of the wild families" {
  tab = open_game("/?wild=35")
  tab.press("?")
  expect tab.has_text(css(".help"), "Sixty wild families follow the seven")
}
