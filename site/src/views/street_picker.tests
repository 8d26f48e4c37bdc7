// What Streets shows, and where its postcards, tiles and numbers lead.
import test_tabs { css, open_tab }
import ./playing { go_to, open_save, store_save }
import ../rules/city { StreetNumber, street_at }
import ../rules/places { Place }
import ../rules/saves { save_of, visit_of }

with test_tabs

fn tile(number: Int) -> Text { css(".tile:nth-child({number - 6})") }

test "in a new game every street is still feuding, and a tile goes to its street" {
  tab = open_tab("/")
  tab.click("Streets")
  expect tab.texts(css(".streets .record")) == List.filled(6, Text("Still feuding"))
  expect tab.texts(css(".tile")) == List.filled_by(94, i => "{i + 7}")
  expect tab.count(css(".tile.feuding")) == 94
  expect tab.texts(css(".tally")) == ["0 of 100 streets at peace, 0 with a star."]

  tab.click("42nd Street: Still feuding")
  expect tab.count(css("dialog")) == 0 and tab.is_visible("42nd Street")
  expect tab.attribute(css(".yard"), "aria-label")
    == "Juniper says it is owed 16. Marigold says it is owed 13."
}

test "a street can be reached by its number, if there is one" {
  tab = open_tab("/")
  tab.click("Streets")
  tab.type("Street number", "8")
  tab.type("Street number", each("", "0", "101", "ten"))
  expect tab.is_disabled("Go")
  tab.type("Street number", "42")
  tab.click("Go")
  expect tab.is_visible("42nd Street") and tab.count(css(".deed")) == 8
}

test "each postcard has its own street's grudges, record and target" {
  tab = open_tab("/")
  store_save(tab, `{"visits":[[2,{"best":3}],[3,{"best":4}],[6,{"best":6}]]}`)
  tab.click("Streets")
  expect tab.texts(css(".streets .record")) == [
    "Still feuding",
    "★ Peace in 3 days",
    "Peace in 4 days. Try for 3.",
    "Still feuding",
    "Still feuding",
    "★ Peace in 6 days",
  ]
  expect tab.texts(css(".postcard .sum"))[..4] == ["12", "9", "14", "14"]
}

type Slack = Int where 0 <= it <= 5

// Each street that's given was settled in so many days more than it needs, or else on Sunday.
fn expect_shown(current: StreetNumber, wins: [(StreetNumber, Slack)]) {
  var saved = List<(Place, Text)>(), stars = 0
  var wordings = List.filled(100, Text("Still feuding"))
  var faces = List.filled(100, Text(""))
  for number, slack in Map.of(wins, win => win) {
    fewest = street_at(number).fewest_days
    days = min(fewest + slack, 7)
    saved.push((:street(number), visit_of(best: "{days}")))
    if slack == 0 {
      stars += 1
      wordings[number - 1] = "★ Peace in {days} days"
      faces[number - 1] = "★ {days} days"
    } else {
      wordings[number - 1] = "Peace in {days} days. Try for {fewest}."
      faces[number - 1] = "{days} days"
    }
  }

  tab = open_save(save_of(:street(current), saved))
  expect tab.count(css(".warning")) == 0
  tab.click("Streets")
  expect tab.texts(css(".streets .record")) == wordings[..6]
  expect tab.texts(css(".tile b")) == List.filled_by(94, i => "{i + 7}")
  expect tab.texts(css(".tile small")) == faces[6..].filter(face => face != "")
  for (number, _) in wins.filter(win => win.0 > 6) {
    expect tab.name_of(tile(number)) == "{street_at(number).name}: {wordings[number - 1]}"
  }

  expect tab.texts(css(".tally")) == ["{saved.size} of 100 streets at peace, {stars} with a star."]
  expect tab.name_of(css("dialog [aria-current=true]")).starts_with(street_at(current).name)
}

test "Streets shows every record in a save, and no other" (
  current: StreetNumber,
  wins: List<(StreetNumber, Slack)>,
) {
  expect_shown(current, wins)
}

test "Streets shows a record for each of the 100 streets at once" {
  set_time_limit(120s)
  var wins = List<(StreetNumber, Slack)>()
  for number in 1..=100 { wins.push((number, number % 3)) }
  expect_shown(100, wins)
}

test "on a phone, the tiles fit, and are large enough to tap" {
  tab = open_tab("/")
  tab.resize(each(320, 390), 640)
  store_save(tab, `{"street":100,"visits":[[100,{"best":5}]]}`)
  tab.click("Streets")
  expect not tab.overflows_horizontally(css("dialog")) and not tab.overflows_horizontally(tile(100))
  expect tab.bounding_boxes(css(".tile")).all(box => box.width >= 44.0 and box.height >= 44.0)
  tab.click(tile(99))
  expect tab.is_visible("99th Street")
}

test "a screen reader hears each postcard's record" {
  tab = open_tab("/")
  store_save(tab, `{"visits":[[2,{"best":3}],[3,{"best":4}]]}`)
  tab.click("Streets")
  expect [1, 2, 3].map(number => tab.name_of(css(".streets > :nth-child({number})"))) == [
    "Peg Lane: Still feuding",
    "Mangle Row: ★ Peace in 3 days",
    "Starch Street: Peace in 4 days. Try for 3.",
  ]
}

test "on a phone, Close is beside the heading" {
  tab = open_tab("/")
  tab.resize(each(320, 390), 640)
  tab.click("Streets")
  (heading, close) = (tab.bounding_box(css("dialog h2")), tab.bounding_box("Close"))
  expect close.x >= heading.x + heading.width and close.y < heading.y + heading.height
}

test "in a new game every avenue is open, and still feuding" {
  tab = open_tab("/")
  tab.click("Streets")
  expect tab.texts(css(".avenues .record")) == List.filled(12, Text("Still feuding"))
  expect tab.is_visible("0 of 12 avenues at peace, 0 with a star.")
  tab.click("Rainbow Avenue: Still feuding")
  expect tab.texts(css(".street, .dossier h2")) == ["Rainbow Avenue", "Primrose", "Heather"]
}

test "the avenues have their own records and their own line, apart from the streets'" {
  tab = open_tab("/")
  store_save(
    tab,
    `{"visits":[[2,{"best":4}]],"avenue_visits":[["conjurer",{"best":3}],["weathervane",{"best":7}],["rainbow",{"best":7}]]}`,
  )
  go_to(tab, "Weathervane Avenue")
  tab.click("Streets")
  var records = List.filled(12, Text("Still feuding"))
  records[0] = "★ Peace in 3 days"
  records[4] = "Peace in 7 days. Try for 5."
  records[11] = "★ Peace in 7 days"
  expect tab.texts(css(".avenues .record")) == records
  expect tab.is_visible("3 of 12 avenues at peace, 2 with a star.")
  expect tab.is_visible("1 of 100 streets at peace, 0 with a star.")
  expect tab.name_of(css("dialog [aria-current=true]"))
    == "Weathervane Avenue: Peace in 7 days. Try for 5."
}
