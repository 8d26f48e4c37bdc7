import test_tabs { BrowserTab, css, open_tab }
import ./playing { open_place, play_days, spend_day, sunday_peace }

with test_tabs

fn follow_the_cat_for_six_days(tab: BrowserTab) {
  for days in ["6 days", "5 days", "4 days", "3 days", "2 days", "1 day"] {
    tab.click("Ask the cat")
    expect tab.is_visible("Peace is {days} away.")
    tab.click("What should I do?")
    parts = tab.texts(css(".secret"))[0].split(':').list().map(part => "{part.trim()}")
    tab.click("Thanks, cat")
    tab.click(parts[0])
    spend_day(tab, parts[1].replace(".", ""))
  }
}

test "doing as the cat says settles the hardest street in six days" {
  tab = open_place("Line's End")
  follow_the_cat_for_six_days(tab)
  expect tab.is_visible("Both accounts are closed.") and tab.is_disabled("Ask the cat")
}

test "the cat saves a week whose only peace is on Sunday" {
  tab = open_place("Wringer Road")
  play_days(tab, [none])
  follow_the_cat_for_six_days(tab)
  expect tab.texts(css(".score")) == ["Peace took 7 days. It can be made in 5."]
}

test "the cat says to sweep when the last card has to wait" {
  tab = open_tab("/")
  play_days(tab, sunday_peace[..5])
  tab.click("Ask the cat")
  tab.click("What should I do?")
  expect tab.texts(css(".hint h2, .secret"))
    == ["Peace is 2 days away.", "Just sweep the yard today."]
}

test "the cat says when a week can't be saved, and then offers no move" {
  tab = open_place(each("Peg Lane", "Weathervane Avenue"))
  for _ in 0..7 { spend_day(tab, "Just sweep the yard today") }
  tab.click("Ask the cat")
  expect tab.texts(css(".hint h2, .hint p"))
    == ["There's no way to peace from here.", "Undo a day, or start over. You'll keep your notes."]
  expect tab.texts(css(".hint button")) == ["Check my notes", "Thanks, cat"]
}

test "the cat corrects the first note that's wrong" {
  tab = open_place("Mangle Row")
  tab.click("Damson: food is worth 1")
  tab.click("Damson: laundry is worth 4")
  tab.click("Ask the cat")
  tab.click("Check my notes")
  expect tab.texts(css(".secret")) == ["To Damson, laundry is worth 1."]
}

test "the cat gives away one note at a time, until both towers' are right" {
  tab = open_place("Mangle Row")
  for (tower, concern, weight) in [
    ("Damson", "food", 1), ("Damson", "laundry", 1), ("Quince", "food", 3),
    ("Quince", "laundry", 3),
  ] {
    tab.click("Ask the cat")
    expect tab.count(css(".secret")) == 0
    tab.click("Check my notes")
    expect tab.texts(css(".secret")) == ["To {tower}, {concern} is worth {weight}."]
    tab.click("Thanks, cat")
    tab.click("{tower}: {concern} is worth {weight}")
  }

  tab.click("Ask the cat")
  tab.click("Check my notes")
  expect tab.texts(css(".secret")) == ["Your notes are right."]
}
