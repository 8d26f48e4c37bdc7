// The solver's plans, for the tests that follow one.
import ./feud { Feud }
import ./puzzle { Puzzle }
import ./solver { Plan, quickest_peace }

pub fn plan_for(puzzle: Puzzle) -> Plan {
  quickest_peace(Feud(puzzle.setup)) else panic("every puzzle can be settled")
}

pub fn expect_settled_in_fewest_days(puzzle: Puzzle) {
  var feud = Feud(puzzle.setup)
  for deed in plan_for(puzzle) { feud.play(deed) }
  expect feud.is_at_peace() and feud.days_used() == puzzle.fewest_days
}
