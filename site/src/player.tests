// Steps that the page tests share.
import test_tabs { BrowserTab, becomes_true, css, open_blank_tab, role, wait }

// Every frame has to be painted, so the window is small and the frames are few.
pub fn open_game(
  address: Str = "/",
  size: (Int, Int) = (760, 720),
  is_touch: Bool = false,
) -> BrowserTab {
  tab = open_blank_tab()
  if is_touch { tab.add_touch_screen() }
  tab.resize(size.0, size.1)
  tab.visit(address)
  tab.set_frame_rate(20)
  wait(100ms)
  tab
}

pub fn forest() -> Text { css("#stage") }
pub fn face(place: Int) -> Text { css(".roster li:nth-child({place + 1})") }

// The card in Families of one of the seven.
pub fn card(title: Str) -> Text { css(".album strong", text: title) }

pub fn title_on(tab: BrowserTab) -> Text { tab.texts(css(".title h2")).join("") }
pub fn advice_on(tab: BrowserTab) -> Text { tab.texts(css(".advice")).join("") }
pub fn roster_on(tab: BrowserTab) -> List<Text> { tab.texts(css(".roster li")) }
pub fn tally_on(tab: BrowserTab) -> Text { tab.texts(css(".roster p")).join("") }

pub fn gauge_on(tab: BrowserTab) -> F64 {
  tab.attribute(css("[role=meter]"), "aria-valuenow")?.to_float() else panic("there's no gauge")
}

pub fn is_climbing(tab: BrowserTab) -> Bool { tab.count(css(".roster .is-climbing")) > 0 }

// Rests the mouse on `target`, and reads its tooltip.
pub fn tip_at(tab: BrowserTab, target: Str) -> Text {
  tab.hover(target)
  wait(600ms)
  tab.texts(role(:tooltip)).join("")
}

pub fn choose_family(tab: BrowserTab, title: Str) {
  tab.press("f")
  tab.click(card(title))
}

pub fn watch_demo(tab: BrowserTab) {
  tab.press("?")
  tab.click("Watch this family cross")
}

pub fn hold_space(tab: BrowserTab, time: Duration) {
  tab.key_down("space")
  wait(time)
  tab.key_up("space")
}

// Mother first comes forward through the bottom of her swing after 975 ms.
pub const good_hold = 1100ms
pub const backward_hold = 350ms

// Both leaps of the first family. Little One's first opening comes 1.85 s after Mother's leap.
pub fn cross_first_family(tab: BrowserTab) {
  hold_space(tab, good_hold)
  wait(950ms)
  hold_space(tab, 900ms)
}

// Starts over, and holds up to the last of `releases`, but for each of them. The guide would slow
// time, so it's turned off. Little One's flight still does.
pub fn release_at(tab: BrowserTab, releases: [Int]) {
  tab.resize(480, 360)
  tab.press("g")
  tab.set_frame_rate(120)
  wait(200ms)
  tab.press("r")
  var last = 0
  for release in releases {
    tab.key_down("space")

    // Frames are few until the release is near, and then there's one for each tick.
    tab.set_frame_rate(12)
    wait(1s * (release - 20 - last) / 120)
    tab.set_frame_rate(120)
    wait(1s * 20 / 120)
    tab.key_up("space")
    last = release
  }

  tab.set_frame_rate(12)
}

pub fn cross_by(tab: BrowserTab, releases: [Int]) {
  release_at(tab, releases)
  expect becomes_true(3s, () => advice_on(tab) == "Everyone is over.")
}
