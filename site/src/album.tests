import test_tabs { BrowserTab, becomes_true, css, wait }
import ./player { advice_on, backward_hold, cross_by, cross_first_family, open_game, tally_on }

with test_tabs

fn scores_on(tab: BrowserTab) -> List<Text> {
  tab.click("Families")
  tab.texts(css(".album small"))
}

test "any family can be chosen, and its members line up" {
  tab = open_game()
  expect scores_on(tab) == [2, 3, 4, 4, 5, 5, 6].map(size => "{size} to cross")
  tab.click(css(".album strong", text: "Silvery"))
  expect tab.texts(css(".title h2")) == ["The Silvery family 4 of 7"]
  expect tab.texts(css(".roster li"))
    == ["Grandmother: up", "Brother: waiting", "Mother: waiting", "Little One: waiting"]
}

test "a crossing is saved as it ends, and the next visit starts at the next family" {
  set_time_limit(120s)
  tab = open_game()
  tab.store(:local, "scores", `{"fewest_leaps":{"lar":7,"hainan":9}}`)
  expect scores_on(tab)[0] == "Best: 7 leaps for 2"
  tab.click(css(".album strong", text: "Lar"))
  cross_first_family(tab)
  expect becomes_true(3s, () => advice_on(tab) == "Everyone is over.")
  tab.reload()
  expect tab.texts(css(".title h2")) == ["The Agile family 2 of 7"]
  scores = scores_on(tab)
  expect scores[0] == "Perfect: 2 leaps" and scores[1] == "3 to cross"
  expect scores[6] == "Best: 9 leaps for 6"
}

test "one who has crossed the seven goes on to the wild families, and keeps those scores" {
  set_time_limit(120s)
  tab = open_game()
  seven = `"lar":2,"agile":4,"yellow_cheeked":4,"silvery":9,"pileated":5,"hoolock":6,"hainan":7`
  tab.store(:local, "scores", "\{\"fewest_leaps\":\{{seven}}}")
  tab.visit("/")
  expect tab.texts(css(".title h2")) == ["Wild family 1 1 of 60"] and tab.address() == "/?wild=1"
  expect tab.texts(css(".title p")) == [
    "The trees drift in and out of step. Little One goes last, on the swing that Sister leaves.",
  ]

  // Brother misses, and crosses last. Little One's slow flight has put the forest 43 ticks behind.
  cross_by(tab, [40, 326, 555, 1231 + 43])
  expect tally_on(tab) == "3 of 3 over · 4 leaps"
  tab.visit("/")
  expect tab.texts(css(".title h2")) == ["Wild family 2 2 of 60"]
  expect tab.stored(:local, "scores") == "\{\"fewest_leaps\":\{{seven},\"wild_1\":4}}"
}

test "scores that can't be read don't stop the game" {
  tab = open_game()
  tab.store(:local, "scores", "[oops")
  tab.reload()
  expect tally_on(tab) == "0 of 2 over · 0 leaps"
}

test "opening the list in the middle of a swing drops nobody" {
  tab = open_game()
  tab.key_down("space")
  wait(backward_hold)
  tab.click("Families")
  wait(500ms)
  tab.click("Close")
  tab.key_up("space")
  wait(500ms)
  expect advice_on(tab) == "Paused. Hold to carry on." and tally_on(tab) == "0 of 2 over · 0 leaps"
}
