import test_tabs { BrowserTab, becomes_true, css, role, wait }
import ./player {
  advice_on, backward_hold, choose_family, face, forest, good_hold, hold_space, is_climbing,
  open_game, release_at, roster_on, tally_on,
}

with test_tabs

fn is_dimmed(tab: BrowserTab) -> Bool { tab.attribute("Hurry", "aria-disabled") == "true" }

// A mouse can click it whether it's dimmed or not.
fn click_hurry(tab: BrowserTab) {
  tab.point_at("Hurry", 16.0, 16.0)
  tab.pointer_down()
  tab.pointer_up()
}

fn miss(tab: BrowserTab, hold: Duration = backward_hold) {
  hold_space(tab, hold)
  wait(200ms)
  expect is_dimmed(tab)
  expect becomes_true(2s, () => is_climbing(tab))
}

fn expect_back_after(tab: BrowserTab, time: Duration) {
  wait(time - 150ms)
  expect is_climbing(tab)
  wait(300ms)
  expect not is_climbing(tab)
}

test "Hurry is dimmed at first, and neither a click nor H does anything, then or later" {
  tab = open_game()
  expect is_dimmed(tab)
  tab.point_at("Hurry", 16.0, 16.0)
  tab.pointer_down()
  wait(good_hold)
  tab.pointer_up()
  tab.press("h")
  wait(500ms)
  expect advice_on(tab) == "Hold anywhere, or Space, to swing Mother."
  expect tally_on(tab) == "0 of 2 over · 0 leaps"
  miss(tab)
  expect_back_after(tab, 4s)
}

test "H has Mother back within a second of her miss, with the fan on or off" {
  tab = open_game()
  if each(true, false) { tab.press("g") }
  place = tab.bounding_box("Hurry")
  miss(tab)
  expect not is_dimmed(tab) and tab.bounding_box("Hurry") == place
  tab.press("h")
  wait(400ms)
  expect roster_on(tab) == ["Mother: climbing", "Little One: up"]
  wait(600ms)
  expect roster_on(tab) == ["Mother: up", "Little One: waiting"] and is_dimmed(tab)
  expect tally_on(tab) == "0 of 2 over · 1 leap"
}

test "a click hurries a helper, and Space swings afterward" {
  set_time_limit(120s)
  tab = open_game()
  release_at(tab, [136])
  expect becomes_true(10s, () => is_climbing(tab))
  click_hurry(tab)
  wait(1s)
  expect roster_on(tab) == ["Mother: up", "Little One: waiting"]
  expect tally_on(tab) == "0 of 2 over · 1 leap"
  hold_space(tab, good_hold)
  wait(200ms)
  expect advice_on(tab) == "Mother flies…"
}

test "while Mother swings, Hurry is dimmed, and neither speeds her up nor lets her go" {
  tab = open_game()
  choose_family(tab, "Agile")
  tab.press("g")
  miss(tab, hold: 500ms)
  tab.key_down("space")
  wait(1s)
  expect is_dimmed(tab)
  if each(true, false) { tab.press("h") } else { click_hurry(tab) }
  expect_back_after(tab, 3s)
  expect advice_on(tab) == "Let go on the way up." and tally_on(tab) == "0 of 3 over · 1 leap"
}

test "a crossing that a finger has hurried gets its study and its score" {
  set_time_limit(120s)
  tab = open_game("/?wild=26", is_touch: true)

  // These are the ticks 151, 405, 885 and 1100, since Little One's slow flight adds 59.
  release_at(tab, [151, 405, 944, 1159])
  expect becomes_true(2s, () => is_climbing(tab))
  expect roster_on(tab)[3] == "Mother: climbing" and tally_on(tab) == "3 of 4 over · 4 leaps"
  tab.tap("Hurry")
  wait(1s)
  expect roster_on(tab)[3] == "Mother: up" and tally_on(tab) == "3 of 4 over · 4 leaps"

  wait(500ms)
  hold_space(tab, good_hold)
  expect becomes_true(6s, () => tab.count(css("#plate")) == 1)
  expect tab.attribute(css("#plate"), "aria-label") == "Wild family 26. 4 gibbons over in 5 leaps"
  for key in ["escape", "f"] { tab.press(key) }
  expect tab.is_visible("Wild family 26. Best: 5 leaps for 4")
}

test "How to play lists Hurry, whose key does nothing there or in the pause that follows" {
  tab = open_game()
  miss(tab)
  tab.press("?")
  expect tab.texts(css(".shortcuts dt, .shortcuts dd"))[..2] == ["Hurry", "H"]
  tab.press("h")
  tab.click("Close")
  tab.press("h")
  click_hurry(tab)
  wait(1s)
  expect advice_on(tab) == "Paused. Hold to carry on." and is_climbing(tab) and is_dimmed(tab)

  // Little One hasn't reached the tip, so this tap would leave a hurry going.
  tab.press("space")
  expect_back_after(tab, 4s)
}

test "starting over or choosing a family ends a hurry" {
  tab = open_game()
  miss(tab)
  tab.press("h")
  if each(true, false) { tab.press("r") } else { choose_family(tab, "Lar") }

  miss(tab)
  expect_back_after(tab, 4s)
}

fn rest_on(tab: BrowserTab, target: Str) {
  tab.hover(target)
  wait(400ms)
  expect tab.count(role(:tooltip)) == 1
}

fn press_for(tab: BrowserTab, tool: Str, time: Duration) {
  tab.point_at(tool, 16.0, 16.0)
  tab.pointer_down()
  wait(time)
  tab.pointer_up()
}

test "a press reaches a tool that's under the tooltip of the one below it" {
  set_time_limit(120s)
  time = each(300ms, 80ms)
  tab = open_game()
  release_at(tab, [42])
  tab.resize(800, 360)
  expect becomes_true(2s, () => is_climbing(tab))
  rest_on(tab, "Sound")
  press_for(tab, "Hurry", time)
  wait(1s)
  expect not is_climbing(tab) and tally_on(tab) == "0 of 2 over · 1 leap"

  tab.press("g")
  rest_on(tab, "How to play")
  press_for(tab, "Guide", time)
  expect tab.attribute("Guide", "aria-pressed") == "false"
  rest_on(tab, "Start over")
  press_for(tab, "Families", time)
  expect tab.count(css(".album")) == 1 and tally_on(tab) == "0 of 2 over · 1 leap"
}

// There's a window for each place that the tools have beside the faces.
const windows = [(320, 400), (568, 320), (800, 360), (520, 500)]

// Brings up a tooltip afresh for each tool that it lies over, and goes to where they overlap.
fn reach_tools_under(tab: BrowserTab, show_tooltip: fn()) {
  show_tooltip()
  tip = tab.bounding_box(role(:tooltip))
  for index, box in tab.bounding_boxes(css("nav button")) {
    x = (box.x + box.width / 2.0).clamp(tip.x + 1.0, tip.x + tip.width - 1.0) - box.x
    y = (box.y + box.height / 2.0).clamp(tip.y + 1.0, tip.y + tip.height - 1.0) - box.y
    if (x - 16.0).hypot(y - 16.0) > 14.0 { continue }
    show_tooltip()

    // This step fails if anything but the tool is there to take a press.
    tab.point_at(commands[index].label, x, y)
  }
}

fn leave_tools(tab: BrowserTab) {
  tab.point_at(forest(), 5.0, 5.0)
  tab.focus(forest())
}

test "no tooltip, from the mouse or the keyboard, keeps the mouse from any tool" {
  set_time_limit(120s)
  (width, height) = each(windows)
  tab = open_game("/?wild=55")
  tab.resize(width, height)
  tab.set_frame_rate(2)
  faces = List.filled_by(6, place => face(place))
  for source in commands.map(command => command.label) + faces {
    reach_tools_under(tab, () => {
      leave_tools(tab)
      rest_on(tab, source)
    })
  }

  for index in 0..commands.size {
    reach_tools_under(tab, () => {
      leave_tools(tab)
      for _ in 0..=index { tab.press("tab") }
      wait(400ms)
    })
  }
}

test "a press that just misses a tool, or slides off it, does nothing, and Space still swings" {
  set_time_limit(120s)
  (width, height) = each(windows)
  tab = open_game()
  tab.resize(width, height)
  miss(tab)
  nav = tab.bounding_box(css("nav"))
  for box in tab.bounding_boxes(css("nav button")) {
    // A tool is round, so its corner is a miss.
    for inset in [1.0, 16.0] {
      tab.point_at(css("nav"), box.x - nav.x + inset, box.y - nav.y + inset)
      tab.pointer_down()
      wait(300ms)
      tab.point_at(forest(), 5.0, 5.0)
      tab.pointer_up()
      wait(100ms)
      expect tally_on(tab) == "0 of 2 over · 1 leap" and tab.is_focused(forest())
    }
  }

  hold_space(tab, good_hold)
  wait(100ms)
  expect tally_on(tab) == "0 of 2 over · 2 leaps"
}
