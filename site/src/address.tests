import test_tabs { BrowserTab, wait }
import ./player {
  advice_on, choose_family, forest, good_hold, hold_space, open_game, roster_on, tally_on, title_on,
}

with test_tabs

// Where the wood and the leaves are, down a few columns of the forest.
fn trees_on(tab: BrowserTab) -> List<Bool> {
  List.filled_by(120, i => {
    tab.color_at(forest(), F64(i / 20) * 120.0 + 60.0, F64(i % 20) * 10.0 + 160.0).r < 70
  })
}

test "an address starts its wild family, the same at each visit, until one of the seven is chosen" {
  tab = open_game("/?wild=17")
  expect title_on(tab) == "Wild family 17 17 of 60" and tab.address() == "/?wild=17"
  faces: List<Text> = ["Mother: up", "Father: waiting", "Brother: waiting", "Little One: waiting"]
  expect roster_on(tab) == faces
  trees = trees_on(tab)

  tab.reload()
  tab.set_frame_rate(20)
  wait(100ms)
  expect title_on(tab) == "Wild family 17 17 of 60" and roster_on(tab) == faces
  expect trees_on(tab) == trees

  choose_family(tab, "Lar")
  wait(100ms)
  expect tab.address() == "/" and trees_on(tab) != trees
  tab.reload()
  expect title_on(tab) == "The Lar family 1 of 7"
}

test "an address with anything but a whole number from 1 to 60 is ignored" {
  tab = open_game()
  for text in ["0", "61", "-3", "2.5", "abc", "", "%2B3", "1e1", "17x", "99999999999999999999"] {
    tab.visit("/?wild={text}")
    expect title_on(tab) == "The Lar family 1 of 7" and tab.address() == "/"
    expect advice_on(tab) == "Hold anywhere, or Space, to swing Mother."
  }
}

test "the first and the last wild family can be opened by address, and Space swings at once" {
  number = each(1, 60)
  tab = open_game("/?from=a-friend&wild={number}")
  expect title_on(tab) == "Wild family {number} {number} of 60"
  expect tab.address() == "/?wild={number}" and tab.is_focused(forest())
  hold_space(tab, good_hold)
  wait(100ms)
  expect tally_on(tab).ends_with(" 1 leap")
}

test "an address whose number has a leading zero starts that family, and loses the zero" {
  tab = open_game("/?wild=017")
  expect title_on(tab) == "Wild family 17 17 of 60" and tab.address() == "/?wild=17"
}
