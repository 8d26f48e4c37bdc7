import ./fairness { can_end_within, expect_fair }

test "every numbered street is fair, and can be settled in the days that it says and no sooner" {
  set_time_limit(120s)
  for number in 7..=last_street {
    street = street_at(number)
    expect_fair(street)

    var feud = Feud(street.setup)
    expect not can_end_within(feud, street.fewest_days - 1)
    for deed in quickest_peace(feud) else [] { feud.play(deed) }
    expect feud.is_at_peace() and feud.days_used() == street.fewest_days
  }
}

test "streets are numbered in good English" {
  expect [7, 11, 13, 21, 42, 93, 100].map(ordinal).join(" ") == "7th 11th 13th 21st 42nd 93rd 100th"
}
