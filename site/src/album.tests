import test_tabs { BrowserTab, becomes_true, css, wait }
import ./player {
  advice_on, card, cross_by, cross_first_family, forest, open_game, roster_on, tally_on, title_on,
}

with test_tabs

fn scores_on(tab: BrowserTab) -> List<Text> {
  tab.click("Families")
  tab.texts(css(".album small"))
}

test "any family can be chosen, and its members line up" {
  tab = open_game()
  expect scores_on(tab) == [2, 3, 4, 4, 5, 5, 6].map(size => "{size} to cross")
  tab.click(card("Silvery"))
  expect title_on(tab) == "The Silvery family 4 of 7"
  expect roster_on(tab)
    == ["Grandmother: up", "Brother: waiting", "Mother: waiting", "Little One: waiting"]
}

test "a crossing is saved as it ends, and the next visit starts at the next family" {
  set_time_limit(120s)
  tab = open_game()
  tab.store(:local, "scores", `{"fewest_leaps":{"lar":7,"hainan":9}}`)
  expect scores_on(tab)[0] == "Best: 7 leaps for 2"
  tab.click(card("Lar"))
  cross_first_family(tab)
  expect becomes_true(3s, () => advice_on(tab) == "Everyone is over.")
  tab.reload()
  expect title_on(tab) == "The Agile family 2 of 7"
  scores = scores_on(tab)
  expect scores[0] == "Perfect: 2 leaps" and scores[1] == "3 to cross"
  expect scores[6] == "Best: 9 leaps for 6"
}

test "one who has crossed the seven goes on to the wild families, and keeps those scores" {
  set_time_limit(120s)
  tab = open_game()
  seven = `"lar":2,"agile":4,"yellow_cheeked":4,"silvery":9,"pileated":5,"hoolock":6,"hainan":7`
  tab.store(:local, "scores", "\{\"fewest_leaps\":\{{seven}}}")
  tab.visit("/")
  expect title_on(tab) == "Wild family 1 1 of 60" and tab.address() == "/?wild=1"
  expect tab.texts(css(".title p")) == [
    "The trees drift in and out of step. Little One goes last, on the swing that Sister leaves.",
  ]

  // Brother misses, and crosses last. Little One's slow flight has put the forest 43 ticks behind.
  cross_by(tab, [40, 326, 555, 1231 + 43])
  expect tally_on(tab) == "3 of 3 over · 4 leaps"
  tab.visit("/")
  expect title_on(tab) == "Wild family 2 2 of 60"
  expect tab.stored(:local, "scores") == "\{\"fewest_leaps\":\{{seven},\"wild_1\":4}}"
  expect scores_on(tab) == [
    "Perfect: 2 leaps", "Best: 4 leaps for 3", "Perfect: 4 leaps", "Best: 9 leaps for 4",
    "Perfect: 5 leaps", "Best: 6 leaps for 5", "Best: 7 leaps for 6",
  ]
  expect tab.texts(css(".wild p")) == ["1 of 60 crossed, 0 perfect"]
  expect tab.texts(tile(1)) == ["1 4 leaps"]
}

fn tile(number: Int) -> Text { css(".wild li:nth-child({number}) button") }

test "each wild family says in words whether it's uncrossed, crossed or perfect, and they're counted" {
  tab = open_game()
  tab.store(:local, "scores", `{"fewest_leaps":{"lar":2,"wild_2":3,"wild_9":12,"wild_60":7}}`)
  tab.press("f")
  expect tab.texts(css(".wild p")) == ["3 of 60 crossed, 1 perfect"]
  expect tab.count(css(".wild button")) == 60
  expect [1, 2, 9, 60].flat_map(number => tab.texts(tile(number)))
    == ["1 3 to cross", "2 Perfect", "9 12 leaps", "60 7 leaps"]

  tab.click("Wild family 9. Best: 12 leaps for 4")
  expect title_on(tab) == "Wild family 9 9 of 60" and tab.address() == "/?wild=9"
}

const lar = "#family-0"

fn open_on_phone(number: Int) -> BrowserTab {
  tab = open_game("/?wild={number}", size: (360, 640), is_touch: true)
  tab.set_frame_rate(10)
  tab
}

// Whether all of it shows, below the dialog's heading.
fn is_in_view(tab: BrowserTab, target: Str) -> Bool {
  (box, heading) = (tab.bounding_box(target), tab.bounding_box(css(".album > header")))
  dialog = tab.bounding_box(css(".album"))
  heading.y + heading.height <= box.y and box.y + box.height <= min(dialog.y + dialog.height, 640.0)
}

test "on a phone, the list opens at the current family, and nothing scrolls sideways" {
  number = each(1, 30, 55)
  tab = open_on_phone(number)
  tab.tap("Families")
  wait(1s)
  expect is_in_view(tab, tile(number)) and tab.attribute(tile(number), "aria-current") == "true"
  expect tab.count(css("[aria-current=true]")) == 1
  expect not tab.overflows_horizontally(css(".album"))
    and not tab.overflows_horizontally(css("html"))
}

fn swipe(tab: BrowserTab, from: F64, to: F64) {
  tab.finger_down(css(".album"), 170.0, from)
  tab.finger_move(css(".album"), 170.0, to)
  tab.finger_up()
  wait(1s)
}

test "a finger can scroll to Lar and to 60, and choose either" {
  tab = open_on_phone(55)
  tab.tap("Families")
  wait(1s)
  expect not is_in_view(tab, css(lar))
  for _ in 0..3 { swipe(tab, 100.0, 550.0) }
  expect is_in_view(tab, css(lar)) and not is_in_view(tab, tile(60))
  tab.tap(css(lar))
  expect title_on(tab) == "The Lar family 1 of 7"

  wait(1s)
  tab.tap("Families")
  wait(1s)
  for _ in 0..3 { swipe(tab, 550.0, 100.0) }
  expect is_in_view(tab, tile(60))
  tab.tap(tile(60))
  expect title_on(tab) == "Wild family 60 60 of 60"
}

test "the keys can reach Lar and wild family 60, and choose either" {
  tab = open_on_phone(55)
  tab.press("f")
  expect tab.is_focused(tile(55))
  for key in ["tab", "tab", "right", "left", "right", "tab", "tab"] { tab.press(key) }
  expect tab.is_focused(tile(60)) and is_in_view(tab, tile(60))
  tab.press("home")
  expect tab.is_focused(css(lar)) and is_in_view(tab, css(lar))
  tab.press("enter")
  expect title_on(tab) == "The Lar family 1 of 7"

  wait(1s)
  for key in ["f", "end", "enter"] { tab.press(key) }
  expect title_on(tab) == "Wild family 60 60 of 60" and tab.is_focused(forest())
}

test "the arrows go round from Lar to 60 and on from Hainan to 1, and choose nobody" {
  tab = open_game()
  tab.click("Families")
  expect tab.is_focused(css(lar))
  tab.press("left")
  expect tab.is_focused(tile(60))
  tab.press("right")
  expect tab.is_focused(css(lar))
  for _ in 0..6 { tab.press("right") }
  expect tab.texts(css(":focus strong")) == ["Hainan"]
  tab.press("right")
  expect tab.is_focused(tile(1))
  expect tab.count(css(".album")) == 1 and title_on(tab) == "The Lar family 1 of 7"
  expect tab.texts(css("[aria-current=true] strong")) == ["Lar"]
}

test "scores that can't be read don't stop the game" {
  tab = open_game()
  tab.store(:local, "scores", "[oops")
  tab.reload()
  expect tally_on(tab) == "0 of 2 over · 0 leaps"
}
