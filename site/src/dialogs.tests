import test_tabs { BrowserTab, becomes_true, css, wait }
import ./player { advice_on, backward_hold, cross_by, forest, open_game, release_at, tally_on }

with test_tabs

// Mother is over, and Little One is on the tip.
fn open_half_crossed() -> BrowserTab {
  tab = open_game()
  release_at(tab, [136])
  expect becomes_true(
    2s,
    () => advice_on(tab) == "Hold for Little One, while the boughs still swing!",
  )
  wait(600ms)
  tab
}

test "a dialog that's opened and closed before any hold doesn't pause the game" {
  tab = open_game()
  tab.click("How to play")
  expect tab.count(css(".help")) == 1
  tab.click("Close")
  wait(500ms)
  expect advice_on(tab) == "Hold anywhere, or Space, to swing Mother."
}

test "opening Families in the middle of a swing drops nobody" {
  tab = open_game()
  tab.key_down("space")
  wait(backward_hold)
  tab.click("Families")
  wait(500ms)
  tab.click("Close")
  tab.key_up("space")
  wait(500ms)
  expect advice_on(tab) == "Paused. Hold to carry on." and tally_on(tab) == "0 of 2 over · 0 leaps"
}

fn keep_repeating(tab: BrowserTab, key: Str) {
  for _ in 0..5 {
    wait(100ms)
    tab.key_repeat(key)
  }
}

test "a dialog that's opened while Space is held stays open, and a fresh Space works in it" {
  set_time_limit(120s)
  tool = each("Families", "How to play")
  tab = open_half_crossed()
  tab.resize(1280, 720)
  tab.key_down("space")
  keep_repeating(tab, "space")
  tab.click(tool)
  keep_repeating(tab, "space")
  tab.key_up("space")
  expect tab.count(css("dialog")) == 1 and tally_on(tab) == "1 of 2 over · 1 leap"

  tab.focus("Close")
  tab.key_down("space")
  keep_repeating(tab, "space")
  tab.key_up("space")
  expect tab.count(css("dialog")) == 0 and tally_on(tab) == "1 of 2 over · 1 leap"
  expect advice_on(tab) == "Paused. Hold to carry on."
}

type Hold = space | enter | mouse | finger

// The mouse and the finger rest where the dialog will have its buttons.
fn begin(tab: BrowserTab, hold: Hold) {
  match hold {
    :space | :enter => tab.key_down(hold.name)
    :mouse => {
      tab.point_at(forest(), 120.0, 150.0)
      tab.pointer_down()
    }
    :finger => tab.finger_down(forest(), 120.0, 150.0)
  }
}

fn go_on_and_end(tab: BrowserTab, hold: Hold) {
  match hold {
    :space | :enter => {
      keep_repeating(tab, hold.name)
      tab.key_up(hold.name)
    }
    :mouse => tab.pointer_up()
    :finger => tab.finger_up()
  }

  wait(200ms)
}

test "nothing that's already down presses anything in a dialog, however that's opened" {
  set_time_limit(120s)
  hold = each(Hold.all)
  tab = open_half_crossed()
  for (tool, key) in [("Families", "f"), ("How to play", "?")] {
    for is_by_key in [true, false] {
      begin(tab, hold)
      if is_by_key {
        tab.press(key)
      } else if hold == :mouse {
        tab.press_in(tool, "enter")
      } else {
        tab.click(tool)
      }

      go_on_and_end(tab, hold)
      expect tab.count(css("dialog")) == 1 and tally_on(tab) == "1 of 2 over · 1 leap"
      tab.press("escape")
      expect advice_on(tab) == "Paused. Hold to carry on."
    }
  }
}

test "a held key presses no button that the focus comes to, in a dialog or out of one" {
  set_time_limit(120s)
  hold = each(Hold.space, Hold.enter)
  tab = open_game()
  cross_by(tab, [136, 348])
  for button in ["Start over", "See the motion study"] {
    tab.focus(forest())
    begin(tab, hold)
    tab.focus(button)
    go_on_and_end(tab, hold)
    expect tab.count(css("dialog")) == 0 and tally_on(tab) == "2 of 2 over · 2 leaps"
  }

  tab.focus(forest())
  begin(tab, hold)
  expect becomes_true(6s, () => tab.count(css("#plate")) == 1)
  tab.focus("Cross again")
  go_on_and_end(tab, hold)
  expect tab.count(css("#plate")) == 1 and tally_on(tab) == "2 of 2 over · 2 leaps"
}
