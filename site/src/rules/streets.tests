import ./fairness { can_end_within, expect_fair }
import ./feud { Feud }
import ./plans { expect_settled_in_fewest_days }

test "every named street is fair" { expect_fair(named_streets[each(0..6)]) }

test "every named street can be settled in the days that it says, and no sooner" {
  set_time_limit(120s)
  street = named_streets[each(0..6)]
  expect not can_end_within(Feud(street.setup), street.fewest_days - 1)
  expect_settled_in_fewest_days(street)
}
