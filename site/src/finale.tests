import test_tabs { BrowserTab, TestColor, becomes_true, css, wait }
import ./player {
  advice_on, choose_family, cross_by, cross_first_family, forest, open_game, tally_on, title_on,
  watch_demo,
}
import ./rules/families { FamilyId }

with test_tabs

fn open_study(is_motion_reduced: Bool = false) -> BrowserTab {
  tab = open_game()
  tab.set_reduced_motion(is_motion_reduced)
  cross_first_family(tab)
  expect becomes_true(6s, () => tab.count(css("#plate")) == 1)
  tab
}

fn is_gold(color: TestColor) -> Bool { (color.r, color.g, color.b) == (255, 200, 74) }

// Only Mother's arms are this bright and this pink. Her body is dimmer.
fn is_pink(color: TestColor) -> Bool {
  color.r > 130 and color.b > color.g + 10 and color.r > color.b + 35
}

// The colors at a grid of points on the plate, column by column from the left.
fn colors_on(tab: BrowserTab) -> List<TestColor> {
  box = tab.bounding_box(css("#plate"))
  var colors = List<TestColor>()
  for column in 0..40 {
    for row in 5..12 {
      (x, y) = (box.width * F64(column) / 40.0, box.height * F64(row) / 20.0)
      colors.push(tab.color_at(css("#plate"), x, y))
    }
  }

  colors
}

// How many of those points have such a color, on the plate's left and its right half.
fn count_points(tab: BrowserTab, matches: fn(TestColor) -> Bool) -> [Int; 2] {
  colors = colors_on(tab)
  half = colors.size / 2
  [colors[..half].count(matches), colors[half..].count(matches)]
}

test "a finished crossing is drawn as a study, with each gibbon on both sides of the gap" {
  set_time_limit(120s)
  tab = open_study()
  expect tab.attribute(css("#plate"), "aria-label")
    == "The Lar family. 2 gibbons over in 2 leaps, and not one wasted"
  expect count_points(tab, is_gold) == [0, 0]
  wait(3s)
  expect count_points(tab, is_gold).all(count => count > 0)
  expect count_points(tab, is_pink).all(count => count > 0)
}

test "the study is whole at once with reduced motion, and otherwise develops" {
  set_time_limit(120s)
  is_motion_reduced = each(true, false)
  tab = open_study(is_motion_reduced: is_motion_reduced)

  // It's first drawn at the next frame.
  wait(50ms)
  at_first = colors_on(tab)
  wait(3s)
  expect (colors_on(tab) == at_first) == is_motion_reduced
  expect count_points(tab, is_gold).all(count => count > 0)
}

test "the study can be saved, closed and seen again, and leads on to the next family" {
  set_time_limit(120s)
  tab = open_study()
  tab.press("space")
  tab.click("Save the picture")
  expect becomes_true(5s, () => tab.downloads().size == 1)
  picture = tab.downloads()[0]
  expect picture.name == "gibbons-lar.png" and picture.body[1..4] == "PNG".bytes

  tab.press("escape")
  wait(500ms)
  expect tab.count(css("#plate")) == 0 and advice_on(tab) == "Everyone is over."
  tab.click("See the motion study")
  tab.click("Next family")
  expect title_on(tab) == "The Agile family 2 of 7"
  expect tally_on(tab) == "0 of 3 over · 0 leaps" and tab.is_focused(forest())
}

test "Hainan leads on to the first wild family" {
  set_time_limit(120s)
  tab = open_game()
  choose_family(tab, "Hainan")
  cross_by(tab, FamilyId.hainan.checked().releases)
  tab.click("See the motion study")
  tab.click("Next family")
  expect title_on(tab) == "Wild family 1 1 of 60" and tab.address() == "/?wild=1"
  expect tally_on(tab) == "0 of 3 over · 0 leaps" and tab.is_focused(forest())
}

test "the last wild family earns its own score only when it's played, and leads to the list" {
  set_time_limit(240s)
  tab = open_game("/?wild=60")
  tab.resize(480, 360)
  tab.set_frame_rate(10)
  watch_demo(tab)
  expect becomes_true(40s, () => tab.is_visible("Your turn"))
  expect tab.attribute(css("#plate"), "aria-label")
    == "Wild family 60. 6 gibbons over in 6 leaps, and not one wasted"
  tab.click("Save the picture")
  expect becomes_true(5s, () => tab.downloads().size == 1)
  expect tab.downloads()[0].name == "gibbons-wild-60.png"
  for key in ["escape", "f"] { tab.press(key) }
  expect tab.texts(css(".wild p")) == ["0 of 60 crossed, 0 perfect"]

  tab.press("escape")
  cross_by(tab, FamilyId.wild_60.releases)
  tab.click("See the motion study")
  tab.click("All the families")
  expect tab.texts(css(".wild p")) == ["1 of 60 crossed, 1 perfect"]
  expect tab.texts(css(".album small")) == [2, 3, 4, 4, 5, 5, 6].map(size => "{size} to cross")
}

test "starting over before the study comes up cancels it" {
  set_time_limit(120s)
  tab = open_game()
  cross_first_family(tab)
  expect becomes_true(3s, () => advice_on(tab) == "Everyone is over.")
  tab.click("Start over")
  wait(8s)
  expect tab.count(css("#plate")) == 0
}

test "a study that's opened early and closed doesn't come up again by itself" {
  set_time_limit(120s)
  tab = open_game()
  cross_first_family(tab)
  expect becomes_true(3s, () => advice_on(tab) == "Everyone is over.")
  tab.click("See the motion study")
  expect tab.count(css("#plate")) == 1
  tab.press("escape")
  wait(5s)
  expect tab.count(css("#plate")) == 0
}
