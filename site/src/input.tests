// What counts as a hold, by key, mouse or finger, and what interrupts one. test/input.py has the
// mouse's other buttons, and a stall.
import test_tabs { role, wait }
import ./player {
  advice_on, backward_hold, face, forest, good_hold, hold_space, open_game, roster_on, tally_on,
  tip_at,
}

with test_tabs

test "the mouse can hold, and can let go over a button without pressing it" {
  tab = open_game()
  tab.point_at(forest(), 300.0, 300.0)
  tab.pointer_down()
  wait(good_hold)
  tab.point_at("Start over", 10.0, 10.0)
  tab.pointer_up()
  wait(1200ms)
  expect tally_on(tab) == "1 of 2 over · 1 leap"
}

test "resting the mouse on a face shows its name, and holding there swings" {
  tab = open_game()
  tab.hover(face(1))
  wait(1s)
  expect tab.texts(role(:tooltip)) == ["Little One: waiting"]
  tab.pointer_down()
  wait(600ms)
  expect advice_on(tab) == "Let go in the fan. Gold lends the best swing."
  wait(good_hold - 600ms)
  tab.pointer_up()
  wait(1200ms)
  expect tally_on(tab) == "1 of 2 over · 1 leap"
}

test "a hold on a face is like any other, even if it slides off or is cut short" {
  tab = open_game()
  target = each(face(0), face(1), forest())
  tab.finger_down(target, 7.0, 7.0)
  wait(backward_hold)
  tab.cancel_touch()
  wait(700ms)
  expect advice_on(tab) == "Paused. Hold to carry on."

  is_finger = each(true, false)
  if is_finger {
    tab.finger_down(target, 7.0, 7.0)
    tab.finger_move(target, 200.0, 30.0)
  } else {
    tab.point_at(target, 7.0, 7.0)
    tab.pointer_down()
    tab.point_at("Start over", 10.0, 10.0)
  }

  wait(good_hold - backward_hold)
  expect tally_on(tab) == "0 of 2 over · 0 leaps"
  if is_finger { tab.finger_up() } else { tab.pointer_up() }
  wait(1200ms)
  expect tally_on(tab) == "1 of 2 over · 1 leap"

  // The keys still work afterward.
  tab.press("r")
  hold_space(tab, good_hold)
  wait(200ms)
  expect advice_on(tab) == "Mother flies…"
}

test "a press on a face's name goes through it, and swings the gibbon" {
  tab = open_game()
  expect tip_at(tab, face(1)) == "Little One: waiting"
  name = tab.bounding_box(role(:tooltip))
  tab.point_at(forest(), name.x + name.width / 2.0, name.y + name.height / 2.0)
  tab.pointer_down()
  wait(good_hold)
  tab.pointer_up()
  wait(200ms)
  expect advice_on(tab) == "Mother flies…"
}

test "a hold on a face lasts while its gibbon moves up" {
  tab = open_game()
  hold_space(tab, good_hold)
  wait(100ms)
  tab.finger_down(face(1), 7.0, 7.0)
  expect roster_on(tab)[1] == "Little One: waiting"
  wait(1750ms)
  expect advice_on(tab) == "Keep holding until the gold fan appears, and let go in it."
  tab.finger_up()
  wait(200ms)
  expect advice_on(tab) == "Little One flies…"
}

test "with two fingers down, the gibbon flies when the second one lifts" {
  tab = open_game()
  tab.finger_down(forest(), 200.0, 300.0, finger: 1)
  tab.finger_down(forest(), 400.0, 300.0, finger: 2)
  wait(backward_hold)
  tab.finger_up(finger: 1)
  wait(good_hold - backward_hold)
  expect tally_on(tab) == "0 of 2 over · 0 leaps"
  tab.finger_up(finger: 2)
  wait(1200ms)
  expect tally_on(tab) == "1 of 2 over · 1 leap"
}

test "with Space and the mouse both down, the gibbon flies when the second one lets go" {
  is_space_first = each(true, false)
  tab = open_game()
  tab.point_at(forest(), 300.0, 300.0)
  tab.key_down("space")
  tab.pointer_down()
  wait(backward_hold)
  if is_space_first { tab.key_up("space") } else { tab.pointer_up() }
  wait(good_hold - backward_hold)
  expect tally_on(tab) == "0 of 2 over · 0 leaps"
  if is_space_first { tab.pointer_up() } else { tab.key_up("space") }
  wait(1200ms)
  expect tally_on(tab) == "1 of 2 over · 1 leap"
}

test "Space presses a button that's been tabbed to, and swings nobody" {
  tab = open_game()
  tab.focus("Guide")
  hold_space(tab, good_hold)
  wait(200ms)
  expect tab.attribute("Guide", "aria-pressed") == "false"
  expect tally_on(tab) == "0 of 2 over · 0 leaps"
}

test "a touch that's canceled pauses the swing, and the next hold carries it on" {
  tab = open_game()
  tab.finger_down(forest(), 200.0, 300.0)
  wait(backward_hold)
  tab.cancel_touch()
  wait(700ms)
  expect advice_on(tab) == "Paused. Hold to carry on."
  hold_space(tab, good_hold - backward_hold)
  wait(1200ms)
  expect tally_on(tab) == "1 of 2 over · 1 leap"
}

test "leaving the window in the middle of a swing drops nobody" {
  tab = open_game()
  tab.key_down("space")
  wait(backward_hold)
  tab.hide()
  tab.show()
  tab.key_up("space")
  wait(500ms)
  expect advice_on(tab) == "Paused. Hold to carry on." and tally_on(tab) == "0 of 2 over · 0 leaps"
}

test "the click that brings a player back to the window drops nobody" {
  tab = open_game()
  tab.key_down("space")
  wait(backward_hold)
  tab.hide()
  tab.show()
  tab.key_up("space")
  tab.click(forest())
  wait(500ms)
  expect advice_on(tab) == "Paused. Hold to carry on." and tally_on(tab) == "0 of 2 over · 0 leaps"
  hold_space(tab, good_hold - backward_hold)
  wait(1200ms)
  expect tally_on(tab) == "1 of 2 over · 1 leap"
}
