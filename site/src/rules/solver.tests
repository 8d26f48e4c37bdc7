import ./city { StreetNumber, street_at }
import ./fairness { can_end_within }
import ./feud { Setup }
import ./streets { named_streets }

test "the solver agrees with trying everything, from any position" (picks: List<u8>, which: u8) {
  var feud = Feud(named_streets[which % 3].setup)
  for pick in picks[..min(picks.size, 5)] {
    if feud.is_over() { break }
    choices = Position(feud).choices(feud.today().day.weather)
    feud.play(choices[Int(pick) % choices.size])
  }

  plan = quickest_peace(feud, most_days: 3) else {
    expect not can_end_within(feud, 3)
    return
  }

  expect plan.is_empty() or not can_end_within(feud, plan.size - 1)
  for deed in plan { feud.play(deed) }
  expect feud.is_at_peace()
}

test "the solver finds a peace that takes the whole week" {
  // No street needs seven days, but Pulley Passage would with these cards alone.
  var feud =
    Feud(Setup { ..named_streets[3].setup, hand: [:soup, :ironing, :washer, :hush, :sign] })
  expect not can_end_within(feud, 6)
  for deed in quickest_peace(feud) else [] { feud.play(deed) }
  expect feud.is_at_peace() and feud.days_used() == 7
}

test "the solver looks to the end of the week and no further, on any street" (
  number: StreetNumber,
  picks: [u8; 3],
) {
  set_time_limit(120s)
  var feud = Feud(street_at(number).setup)
  for pick in picks {
    if feud.is_over() { return }
    choices = Position(feud).choices(feud.today().day.weather)
    feud.play(choices[Int(pick) % choices.size])
  }

  plan = quickest_peace(feud) else {
    expect not can_end_within(feud, 7)
    return
  }

  expect plan.is_empty() or not can_end_within(feud, plan.size - 1)
  for deed in plan { feud.play(deed) }
  expect feud.is_at_peace()
}
