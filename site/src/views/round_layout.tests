// What's in the window while a round is acted out. These run in Chromium.
import random
import test_tabs { BoundingBox, BrowserTab, css, open_tab, role, wait }
import ./playing { begin_day, deed, store_save }
import ../rules/feud { Feud }
import ../rules/places { all_avenues, all_streets }
import ../rules/round { Incident }
import ../rules/saves { save_of }
import ../rules/sides { Side }

with test_tabs

const windows = [(360, 640), (390, 664), (844, 390), (1024, 768), (1366, 650)]

fn is_inside(box: BoundingBox, frame: BoundingBox) -> Bool {
  frame.x <= box.x
    and box.x + box.width <= frame.x + frame.width
    and frame.y <= box.y
    and box.y + box.height <= frame.y + frame.height
}

// Looks at every beat of the round that has just begun, and returns how many times it looked.
fn expect_round_in_view(tab: BrowserTab, width: Int, height: Int) -> Int {
  window = BoundingBox { x: 0.0, y: 0.0, width: F64(width), height: F64(height) }
  skip = tab.bounding_box("Skip ahead")
  var looks = 0
  while tab.count(css(".skip")) > 0 {
    desk = tab.bounding_box(css(".desk"))
    figures = tab.bounding_boxes(css(".picture .sum"))
    expect figures.size == 2
    expect figures.all(figure => is_inside(figure, window) and not figure.overlaps(desk))

    parts = tab.bounding_boxes(css(".desk > *"))
    for i, part in parts {
      expect is_inside(part, window) and is_inside(part, desk)
      expect not parts[..i].any(earlier => earlier.overlaps(part))
    }

    // This fails if anything lies over the button.
    tab.point_at("Skip ahead", 8.0, 8.0)
    looks += 1
    wait(1050ms)
  }

  // A press that's a moment too late mustn't throw the week away.
  expect not skip.overlaps(tab.bounding_box("Start over"))
  looks
}

const weathervane: Str = `{"avenue":"weathervane"}`

test "both figures, the commentary and Skip ahead are in the window until the round is over" {
  set_time_limit(120s)
  (width, height) = windows[each(0..windows.size)]
  (save, move): (Str, Incident?) =
    each((weathervane, none), (weathervane, deed(:pipe, :east)), (`{}`, none))
  tab = open_tab("/")
  tab.resize(width, height)
  store_save(tab, save)
  begin_day(tab, move)
  expect expect_round_in_view(tab, width, height) == 3

  tab.click("Undo")
  begin_day(tab, move)
  tab.double_click("Skip ahead")
  expect tab.texts(css(".desk h2")) == ["Tuesday morning"]
  expect tab.count(css(".deed[aria-pressed=true]")) == 0
}

test "a move that's made by a key is in view, wherever the page has been scrolled to" {
  set_time_limit(120s)
  (width, height) = each((360, 640), (844, 390), (1180, 390))
  tab = open_tab("/")
  tab.resize(width, height)
  store_save(tab, weathervane)
  tab.focus("Just sweep the yard today")
  tab.scroll_by("Just sweep the yard today", 0.0, each(-5000.0, 5000.0))
  tab.press("enter")
  expect expect_round_in_view(tab, width, height) == 3
}

test "the notice of a save that failed covers no part of a round" {
  set_time_limit(120s)
  (width, height) = each((360, 640), (844, 390))
  tab = open_tab("/")
  tab.resize(width, height)
  tab.set_storage_full(true)
  begin_day(tab, none)
  notice = tab.bounding_box(role(:alert))
  expect not tab.bounding_boxes(css(".picture .sum, .desk")).any(part => part.overlaps(notice))
  expect expect_round_in_view(tab, width, height) == 3
}

// These are the least that the page promises, and the two sides of each change in its layout.
const widths = [360, 679, 680, 843, 844, 1179, 1180, 1920]
const heights = [390, 460, 540, 640, 768, 1080]

test "on every street and avenue, a drawn move's round is in view in a drawn window" {
  set_time_limit(4m)
  tab = open_tab("/")
  tab.set_frame_rate(4)
  batch = each(0..8)
  var rng = random.new(batch)
  for i, place in all_avenues() + all_streets() {
    if i % 8 != batch { continue }
    width = widths[rng.below(widths.size)]
    height = max(heights[rng.below(heights.size)], if width < 844 { 640 } else { 390 })
    feud = Feud(place.puzzle().setup)
    card = deed(feud.hand[rng.below(feud.hand.size)], Side.all[rng.below(2)])
    move = if feud.refusal(card) is none { card } else { none }

    tab.resize(width, height)
    store_save(tab, save_of(place))
    begin_day(tab, move)
    expect expect_round_in_view(tab, width, height) >= 3
  }
}
