import ./fairness { can_end_within, expect_fair }
import ./feud { Feud }
import ./solver { quickest_peace }

test "every named street is fair" { expect_fair(named_streets[each(0..6)]) }

test "every named street can be settled in the days that it says, and no sooner" {
  set_time_limit(120s)
  street = named_streets[each(0..6)]
  var feud = Feud(street.setup)
  expect not can_end_within(feud, street.fewest_days - 1)

  for deed in quickest_peace(feud) else [] { feud.play(deed) }
  expect feud.is_at_peace() and feud.days_used() == street.fewest_days
}
