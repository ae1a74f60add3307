import test_tabs { BrowserTab, becomes_true, css, role, wait }
import ./art/coat { coat_of }
import ./player {
  advice_on, backward_hold, choose_family, cross_first_family, face, forest, good_hold, hold_space,
  open_game, roster_on, tally_on, tip_at,
}

with test_tabs

fn gauge_on(tab: BrowserTab) -> F64 {
  tab.attribute(css("[role=meter]"), "aria-valuenow")?.to_float() else panic("there's no gauge")
}

test "holding Space swings Mother, and letting go sends her over and rocks the boughs" {
  tab = open_game()
  expect advice_on(tab) == "Hold anywhere, or Space, to swing Mother."
  expect tally_on(tab) == "0 of 2 over · 0 leaps"
  expect roster_on(tab) == ["Mother: up", "Little One: waiting"]
  expect gauge_on(tab) < 3.0 and tab.count(css(".gauge.enough")) == 0

  // This family's mark is at 46, on a gauge that goes up to 220.
  (track, mark) = (tab.bounding_box(css(".track")), tab.bounding_box(css(".mark")))
  expect ((mark.x - track.x) / track.width).is_near(46.0 / 220.0, 0.005)
  hold_space(tab, good_hold)
  wait(200ms)
  expect advice_on(tab) == "Mother flies…"
  wait(1s)
  expect tally_on(tab) == "1 of 2 over · 1 leap"
  expect roster_on(tab) == ["Mother: across", "Little One: up"]
  expect 45.0 < gauge_on(tab) < 65.0 and tab.count(css(".gauge.enough")) == 1
}

test "a gibbon that misses climbs back to the end of the line" {
  tab = open_game()
  hold_space(tab, backward_hold)
  wait(1500ms)
  expect roster_on(tab) == ["Mother: climbing", "Little One: up"]
  expect tally_on(tab) == "0 of 2 over · 1 leap"
  expect becomes_true(15s, () => advice_on(tab) == "Hold to swing Mother.")
  expect roster_on(tab) == ["Mother: up", "Little One: waiting"]
}

test "once Little One's last chance has gone by, the gauge goes dark and Mother sets out" {
  set_time_limit(120s)
  tab = open_game()
  tab.set_frame_rate(10)
  hold_space(tab, good_hold)
  wait(950ms)
  tab.key_down("space")
  wait(1s)
  expect advice_on(tab) == "Keep holding until the gold fan appears, and let go in it."
  expect tab.count(css(".gauge.enough")) == 1
  expect becomes_true(20s, () => tab.count(css(".gauge.enough")) == 0)
  wait(100ms)
  expect roster_on(tab) == ["Mother: climbing", "Little One: up"]

  // The swing is still above the mark, at 46 of 220.
  expect gauge_on(tab) > 21.0
}

test "the advice says who's coming once there's no chance left, with the fan on or off" {
  set_time_limit(120s)
  tab = open_game()
  tab.set_frame_rate(10)
  if each(true, false) { tab.click("Guide") }
  hold_space(tab, good_hold)
  wait(1500ms)
  expect becomes_true(20s, () => tab.count(css(".gauge.enough")) == 0)
  expect advice_on(tab) == "There's no good chance on this swing. Mother is coming to lend another."
  wait(100ms)
  expect roster_on(tab) == ["Mother: climbing", "Little One: up"]
}

test "the mouse can hold, and can let go over a button without pressing it" {
  tab = open_game()
  tab.point_at(forest(), 300.0, 300.0)
  tab.pointer_down()
  wait(good_hold)
  tab.point_at("Start over", 10.0, 10.0)
  tab.pointer_up()
  wait(1200ms)
  expect tally_on(tab) == "1 of 2 over · 1 leap"
}

test "resting the mouse on a face shows its name, and holding there swings" {
  tab = open_game()
  tab.hover(face(1))
  wait(1s)
  expect tab.texts(role(:tooltip)) == ["Little One: waiting"]
  tab.pointer_down()
  wait(600ms)
  expect advice_on(tab) == "Let go in the fan. Gold lends the best swing."
  wait(good_hold - 600ms)
  tab.pointer_up()
  wait(1200ms)
  expect tally_on(tab) == "1 of 2 over · 1 leap"
}

test "all that's shown only as a picture names itself under the mouse" {
  set_time_limit(120s)
  tab = open_game()
  choose_family(tab, "Hainan")
  for place, name in roster_on(tab) { expect tip_at(tab, face(place)) == name }
  for tool in ["Hurry", "Families", "Guide", "Sound", "Start over", "How to play"] {
    expect tip_at(tab, tool).starts_with(tool)
  }
}

test "a face's name keeps up with its gibbon while the mouse rests there" {
  tab = open_game()
  hold_space(tab, backward_hold)
  wait(2s)
  expect tip_at(tab, face(0)) == "Mother: climbing"
  expect becomes_true(10s, () => roster_on(tab)[0] == "Mother: up")

  // As at first, a name takes a moment to show.
  wait(600ms)
  expect tab.texts(role(:tooltip)) == ["Mother: up"]
}

test "a hold on a face is like any other, even if it slides off or is cut short" {
  tab = open_game()
  target = each(face(0), face(1), forest())
  tab.finger_down(target, 7.0, 7.0)
  wait(backward_hold)
  tab.cancel_touch()
  wait(700ms)
  expect advice_on(tab) == "Paused. Hold to carry on."

  is_finger = each(true, false)
  if is_finger {
    tab.finger_down(target, 7.0, 7.0)
    tab.finger_move(target, 200.0, 30.0)
  } else {
    tab.point_at(target, 7.0, 7.0)
    tab.pointer_down()
    tab.point_at("Start over", 10.0, 10.0)
  }

  wait(good_hold - backward_hold)
  expect tally_on(tab) == "0 of 2 over · 0 leaps"
  if is_finger { tab.finger_up() } else { tab.pointer_up() }
  wait(1200ms)
  expect tally_on(tab) == "1 of 2 over · 1 leap"

  // The keys still work afterward.
  tab.press("r")
  hold_space(tab, good_hold)
  wait(200ms)
  expect advice_on(tab) == "Mother flies…"
}

test "a name that has come up can be held too" {
  tab = open_game()
  expect tip_at(tab, face(1)) == "Little One: waiting"
  name = tab.bounding_box(role(:tooltip))
  tab.point_at(forest(), name.x + name.width / 2.0, name.y + name.height / 2.0)
  tab.pointer_down()
  wait(good_hold)
  tab.pointer_up()
  wait(200ms)
  expect advice_on(tab) == "Mother flies…"
}

test "a hold on a face lasts while its gibbon moves up" {
  tab = open_game()
  hold_space(tab, good_hold)
  wait(100ms)
  tab.finger_down(face(1), 7.0, 7.0)
  expect roster_on(tab)[1] == "Little One: waiting"
  wait(1750ms)
  expect advice_on(tab) == "Keep holding until the gold fan appears, and let go in it."
  tab.finger_up()
  wait(200ms)
  expect advice_on(tab) == "Little One flies…"
}

test "with two fingers down, the gibbon flies when the second one lifts" {
  tab = open_game()
  tab.finger_down(forest(), 200.0, 300.0, finger: 1)
  tab.finger_down(forest(), 400.0, 300.0, finger: 2)
  wait(backward_hold)
  tab.finger_up(finger: 1)
  wait(good_hold - backward_hold)
  expect tally_on(tab) == "0 of 2 over · 0 leaps"
  tab.finger_up(finger: 2)
  wait(1200ms)
  expect tally_on(tab) == "1 of 2 over · 1 leap"
}

test "a touch that's canceled pauses the swing, and the next hold carries it on" {
  tab = open_game()
  tab.finger_down(forest(), 200.0, 300.0)
  wait(backward_hold)
  tab.cancel_touch()
  wait(700ms)
  expect advice_on(tab) == "Paused. Hold to carry on."
  hold_space(tab, good_hold - backward_hold)
  wait(1200ms)
  expect tally_on(tab) == "1 of 2 over · 1 leap"
}

test "leaving the window in the middle of a swing drops nobody" {
  tab = open_game()
  tab.key_down("space")
  wait(backward_hold)
  tab.hide()
  tab.show()
  tab.key_up("space")
  wait(500ms)
  expect advice_on(tab) == "Paused. Hold to carry on." and tally_on(tab) == "0 of 2 over · 0 leaps"
}

test "the click that brings a player back to the window drops nobody" {
  tab = open_game()
  tab.key_down("space")
  wait(backward_hold)
  tab.hide()
  tab.show()
  tab.key_up("space")
  tab.click(forest())
  wait(500ms)
  expect advice_on(tab) == "Paused. Hold to carry on." and tally_on(tab) == "0 of 2 over · 0 leaps"
  hold_space(tab, good_hold - backward_hold)
  wait(1200ms)
  expect tally_on(tab) == "1 of 2 over · 1 leap"
}

test "starting over in mid-flight puts everyone back, and Space then swings again" {
  tab = open_game()
  hold_space(tab, good_hold)
  wait(200ms)
  tab.click("Start over")
  wait(1s)
  expect tally_on(tab) == "0 of 2 over · 0 leaps" and gauge_on(tab) < 3.0
  hold_space(tab, good_hold)
  wait(1200ms)
  expect tally_on(tab) == "1 of 2 over · 1 leap"
}

// At 760 by 720 a pixel is one unit, and the origin is at (380, 260). Under 10 kilograms, the near
// tip is at about (246, 268). This point is on the fan's rim, 157 from there and 0.6 radians
// forward.
fn has_gold_fan(tab: BrowserTab) -> Bool {
  any offset in -3..=3 {
    color = tab.color_at(forest(), 335.0 + F64(offset) * 2.0, 398.0 + F64(offset) * 2.0)
    color.r == 255 and color.g == 168 and color.b == 0
  }
}

test "the gold fan shows where to let go, unless the guide is turned off, which is remembered" {
  tab = open_game()
  expect not has_gold_fan(tab)
  tab.key_down("space")
  wait(600ms)
  expect has_gold_fan(tab) and advice_on(tab) == "Let go in the fan. Gold lends the best swing."
  tab.key_up("space")
  tab.click("Guide")
  tab.reload()
  tab.key_down("space")
  wait(600ms)
  expect not has_gold_fan(tab) and advice_on(tab) == "Let go on the way up."
}

test "an upright phone draws Little One at the end of the longest line" {
  (width, height, top) = each((390, 800, 465), (360, 640, 330))
  tab = open_game()
  tab.resize(width, height)
  choose_family(tab, "Hainan")
  wait(200ms)

  // Its seat is about 20 pixels in from the edge.
  fur = coat_of(:hainan, :little_one).fur
  expect any y in top..top + 30 {
    color = tab.color_at(forest(), 18.0, F64(y))
    (F64(color.r), F64(color.g), F64(color.b)) == (fur.red, fur.green, fur.blue)
  }
}

// Nothing else in the first forest is the brown of Mother's coat.
fn has_mother_between(tab: BrowserTab, left: Int, right: Int, y: F64) -> Bool {
  any step in 0..(right - left) / 4 {
    color = tab.color_at(forest(), F64(left + step * 4), y)
    (color.r, color.g, color.b) == (0xa9, 0x6f, 0x3a)
  }
}

test "Mother is drawn under the near tip, then over the gap, and then on the far side" {
  tab = open_game()
  expect has_mother_between(tab, 230, 270, 350.0)
  hold_space(tab, good_hold)
  wait(300ms)
  expect not has_mother_between(tab, 200, 300, 350.0)
  expect any y in [260.0, 275.0, 290.0] { has_mother_between(tab, 350, 450, y) }
  wait(700ms)
  expect has_mother_between(tab, 540, 660, 330.0)
}

test "random clicks and keys never break the page" {
  set_time_limit(120s)
  open_game().run_random_steps(40)
}

// Whether anything dark is drawn in this column, near the height of the tips.
fn has_wood_at(tab: BrowserTab, x: F64) -> Bool {
  any y in 245..285 { tab.color_at(forest(), x, F64(y)).r < 70 }
}

test "a leap is seen to swing both boughs into the gap, past where they rested" {
  tab = open_game()
  tab.click("Guide")

  // The tips rest at about 246 and 543, and their leaves reach about 25 farther.
  expect has_wood_at(tab, 225.0) and has_wood_at(tab, 565.0)
  expect not has_wood_at(tab, 280.0) and not has_wood_at(tab, 505.0)
  hold_space(tab, good_hold)
  wait(1500ms)
  expect becomes_true(2s, () => has_wood_at(tab, 280.0))
  expect becomes_true(2s, () => has_wood_at(tab, 505.0))
}

test "a narrow window pans to the family once it's over" {
  tab = open_game()
  cross_first_family(tab)

  // Mother's seat is about 230 in from the far tip, which is past the window's edge.
  expect not has_mother_between(tab, 500, 640, 205.0)
  wait(3500ms)
  expect has_mother_between(tab, 500, 640, 205.0)
}
