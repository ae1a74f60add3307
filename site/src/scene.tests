import test_tabs { BrowserTab, becomes_true, wait }
import ./art/coat { coat_of }
import ./player {
  advice_on, choose_family, cross_first_family, forest, good_hold, hold_space, open_game,
}

with test_tabs

// At 760 by 720 a pixel is one unit, and the origin is at (380, 260). Under 10 kilograms, the near
// tip is at about (246, 268). This point is on the fan's rim, 157 from there and 0.6 radians
// forward.
fn has_gold_fan(tab: BrowserTab) -> Bool {
  any offset in -3..=3 {
    color = tab.color_at(forest(), 335.0 + F64(offset) * 2.0, 398.0 + F64(offset) * 2.0)
    color.r == 255 and color.g == 168 and color.b == 0
  }
}

test "the gold fan shows where to let go, unless the guide is turned off, which is remembered" {
  tab = open_game()
  expect not has_gold_fan(tab)
  tab.key_down("space")
  wait(600ms)
  expect has_gold_fan(tab) and advice_on(tab) == "Let go in the fan. Gold lends the best swing."
  tab.key_up("space")
  tab.click("Guide")
  tab.reload()
  tab.key_down("space")
  wait(600ms)
  expect not has_gold_fan(tab) and advice_on(tab) == "Let go on the way up."
}

test "an upright phone draws Little One at the end of the longest line" {
  (width, height, top) = each((390, 800, 465), (360, 640, 330))
  tab = open_game()
  tab.resize(width, height)
  choose_family(tab, "Hainan")
  wait(200ms)

  // Its seat is about 20 pixels in from the edge.
  fur = coat_of(:hainan, :little_one).fur
  expect any y in top..top + 30 {
    color = tab.color_at(forest(), 18.0, F64(y))
    (F64(color.r), F64(color.g), F64(color.b)) == (fur.red, fur.green, fur.blue)
  }
}

// Nothing else in the first forest is the brown of Mother's coat.
fn has_mother_between(tab: BrowserTab, left: Int, right: Int, y: F64) -> Bool {
  any step in 0..(right - left) / 4 {
    color = tab.color_at(forest(), F64(left + step * 4), y)
    (color.r, color.g, color.b) == (0xa9, 0x6f, 0x3a)
  }
}

test "Mother is drawn under the near tip, then over the gap, and then on the far side" {
  tab = open_game()
  expect has_mother_between(tab, 230, 270, 350.0)
  hold_space(tab, good_hold)
  wait(300ms)
  expect not has_mother_between(tab, 200, 300, 350.0)
  expect any y in [260.0, 275.0, 290.0] { has_mother_between(tab, 350, 450, y) }
  wait(700ms)
  expect has_mother_between(tab, 540, 660, 330.0)
}

test "a narrow window pans to the family once it's over" {
  tab = open_game()
  cross_first_family(tab)

  // Mother's seat is about 230 in from the far tip, which is past the window's edge.
  expect not has_mother_between(tab, 500, 640, 205.0)
  wait(3500ms)
  expect has_mother_between(tab, 500, 640, 205.0)
}

// Whether anything dark is drawn in this column, near the height of the tips.
fn has_wood_at(tab: BrowserTab, x: F64) -> Bool {
  any y in 245..285 { tab.color_at(forest(), x, F64(y)).r < 70 }
}

test "a leap is seen to swing both boughs into the gap, past where they rested" {
  tab = open_game()
  tab.click("Guide")

  // The tips rest at about 246 and 543, and their leaves reach about 25 farther.
  expect has_wood_at(tab, 225.0) and has_wood_at(tab, 565.0)
  expect not has_wood_at(tab, 280.0) and not has_wood_at(tab, 505.0)
  hold_space(tab, good_hold)
  wait(1500ms)
  expect becomes_true(2s, () => has_wood_at(tab, 280.0))
  expect becomes_true(2s, () => has_wood_at(tab, 505.0))
}
