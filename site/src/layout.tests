import random
import test_tabs { BoundingBox, BrowserTab, becomes_true, css, wait }
import ./art/camera { Camera }
import ./art/cast { Cast }
import ./player { advice_on, card, open_game, release_at, roster_on }
import ./rules/crossing { Crossing, Family }
import ./rules/families { FamilyId }
import ./rules/vector { Vector }

// In the rules' units, the gibbon on the tip hangs no lower than this while the boughs are at rest.
const lowest_on_tip = 170.0

test "whoever is on the tip hangs no lower than the layout allows, with the whole family behind" {
  set_time_limit(120s)
  for id in FamilyId.all {
    family = id.family()
    for first in family.members {
      members = [first] + family.members.filter(gibbon => gibbon != first)
      for moment in 0..20 {
        pose = Cast(Crossing(Family { ..family, members }, now: moment * 97)).actors[0].pose

        // A limb is at most 5.45 thick, each way from its middle.
        expect [pose.lead_foot, pose.trail_foot, pose.trail_hand].all(
          end => end.y + 5.45 <= lowest_on_tip
        )
      }
    }
  }
}

// Each part is whole, in view, and clear of the others, of the title and of the gibbon on the tip.
fn expect_all_fits(tab: BrowserTab, width: Int, height: Int, is_touch: Bool) {
  tab.resize(width, height)
  (right, bottom) = (F64(width), F64(height))
  top = Camera(right, bottom).to_pixels(Vector { y: lowest_on_tip }).y
  tools = tab.bounding_boxes(css("nav button"))

  // Each face is raised in its turn, so there has to be room for that.
  faces = tab.bounding_boxes(css(".roster li:not(.is-up)"))
    .map(box => BoundingBox { ..box, y: box.y - 6.4, height: box.height + 6.4 })

  parts = tools + faces + tab.bounding_boxes(css(".is-up, .roster p, .advice, .track, .gauge span"))
  expect tools.size == 6 and parts.size == 10 + tab.count(css(".roster li"))
  expect tools.all(box => min(box.width, box.height) >= if is_touch { 44.0 } else { 32.0 })
  expect not tab.overflows_horizontally(css(".roster p, .advice, .gauge span"))

  gauge = tab.bounding_box(css(".gauge"))
  expect not tools.any(box => box.overlaps(gauge))

  title = tab.bounding_box(css(".title"))
  expect 0.0 <= title.x <= right - title.width

  var taken: List<BoundingBox> = [title]
  for box in parts {
    expect 0.0 <= box.x <= right - box.width and top <= box.y <= bottom - box.height
    expect not taken.any(other => other.overlaps(box))
    taken.push(box)
  }
}

test "a small phone shows everything for Hainan, the largest of the seven" with test_tabs {
  tab = open_game(size: (340, 640), is_touch: true)
  tab.tap("Families")

  // A second tap in the same place and the same instant would be ignored as a double press.
  wait(1s)
  tab.tap(card("Hainan"))
  expect roster_on(tab).size == 6
  expect_all_fits(tab, 340, 640, true)
}

test "common windows show everything for a family of six, by mouse or by finger" with test_tabs {
  set_time_limit(120s)
  is_touch = each(false, true)
  tab = open_game("/?wild=55", is_touch: is_touch)
  expect roster_on(tab).size == 6

  // After the first three come the narrowest window of each layout that has the tools in a row.
  for (width, height) in [(360, 640), (800, 360), (1280, 720), (513, 640), (865, 360), (961, 720)] {
    expect_all_fits(tab, width, height, is_touch)
  }
}

// Holds Little One until it has no chance left, and `helper` is behind it.
fn reach_longest_advice(tab: BrowserTab, releases: [Int], helper: Str) {
  release_at(tab, releases)
  tab.key_down("space")
  longest = "There's no good chance on this swing. Let go, so that {helper} can lend another."
  expect becomes_true(20s, () => advice_on(tab) == longest)
}

// Grandmother misses first, and so ends up behind Little One.
const wild_55_releases = [40, 232, 429, 632, 940]

test "a small window shows everything, at the start and under the longest advice" with test_tabs {
  set_time_limit(120s)
  (is_touch, is_wild) = (each(true, false), each(true, false))
  sizes = [(320, 400), (412, 440), (375, 480), (568, 320), (640, 360), (667, 320)]
  tab = open_game(if is_wild { "/?wild=55" } else { "/" }, is_touch: is_touch)
  for (width, height) in sizes { expect_all_fits(tab, width, height, is_touch) }
  if is_wild {
    reach_longest_advice(tab, wild_55_releases, "Grandmother")
  } else {
    reach_longest_advice(tab, [106], "Mother")
  }

  for (width, height) in sizes { expect_all_fits(tab, width, height, is_touch) }
}

// The style sheet changes its layout at these, so each is tried with the pixel after it.
const widths = [320, 352, 353, 422, 512, 513, 568, 720, 721, 864, 865, 960, 961]
const heights = [320, 400, 480, 481, 560]

// No family has more faces than wild family 55, a higher mark or longer advice, and a finger's
// tools are the largest.
test "any window of at least 320 by 400, or 568 by 320, shows everything" with test_tabs {
  set_time_limit(240s)
  expect FamilyId.all.all(id => id.family().members.size <= 6 and id.family().mark <= 62.0)
  tab = open_game("/?wild=55", is_touch: true)
  reach_longest_advice(tab, wild_55_releases, "Grandmother")

  var sizes = widths.flat_map(width => heights.map(height => (width, height)))
  var dice = random.new(1)
  for _ in 0..60 { sizes.push((320 + dice.below(700), 320 + dice.below(350))) }
  for (width, height) in sizes {
    if width >= 568 or height >= 400 { expect_all_fits(tab, width, height, true) }
  }
}
