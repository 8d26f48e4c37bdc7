import ./fairness { can_end_within }
import ./streets { named_streets }

test "the solver agrees with trying everything, from any position" (picks: List<u8>, which: u8) {
  var feud = Feud(named_streets[which % 3].setup)
  for pick in picks[..min(picks.size, 5)] {
    if feud.is_over() { break }
    choices = Position { owed: feud.owed, hand: feud.hand }.choices()
    feud.play(choices[Int(pick) % choices.size])
  }

  plan = quickest_peace(feud, most_days: 3) else {
    expect not can_end_within(feud, 3)
    return
  }

  expect plan.is_empty() or not can_end_within(feud, plan.size - 1)
  for deed in plan { feud.play(deed) }
  expect feud.is_at_peace()
}
