import ./almanac { Day }
import ./tower { Standards }

// The west values its revenges at 6, 7, 9, 11 and 16, and the east its own at 6, 7, 11, 13 and 16.
const setup = Setup {
  towers: Both {
    west: Tower {
      standards: Standards(3, 4, 1, 5),
      revenges: [:doorbell, :kippers, :beets, :pigeons, :rooster],
    },
    east: Tower {
      standards: Standards(4, 3, 4, 1),
      revenges: [:bloomers, :pie, :review, :tuba, :goat],
    },
  },
  accident: Incident { act: :fridge, loser: :west },
  hand: [:rosette, :quilt, :alarm, :washer],
}

fn deed(act: Act, loser: Side) -> Incident { Incident { act, loser } }

test "sixty years of fair revenge leave both towers owed" {
  feud = Feud(setup)
  expect feud.account(:west).map(entry => entry.incident.act)
    == [:fridge, :rooster, :bloomers, :beets, :doorbell, :goat]
  expect feud.account(:west).map(entry => entry.points) == [15, -16, 11, -9, -6, 17]
  expect feud.account(:east).map(entry => entry.points) == [-13, 19, -6, 17, 8, -16]
  expect feud.owed == Both { west: 12, east: 9 }
}

test "satisfying one tower isn't peace, and only the other strikes" {
  var feud = Feud(setup)
  feud.play(deed(:rosette, :east))
  round = feud.rounds[past_rounds]
  expect round.dusk == Both { west: -8, east: 13 }
  expect round.revenge.west is none and round.revenge.east == some(:tuba)
  expect feud.owed == Both { west: 6, east: 0 }
  expect not feud.is_at_peace()
}

test "a mishap keeps its victim from striking, though it's owed" {
  var feud = Feud(setup)
  feud.play(deed(:alarm, :west))
  expect feud.rounds[past_rounds].incidents() == [deed(:alarm, :west)]
  expect feud.owed == Both { west: 21, east: -3 }
}

test "only a tower that doesn't feel owed will repay" {
  var feud = Feud(setup)
  feud.play(deed(:rosette, :east))
  expect feud.play(deed(:washer, :west)) fails Refusal.unwilling
  expect feud.refusal(deed(:washer, :east)) is none
}

test "a deed can be done only once, and the caretaker takes no revenge" {
  var feud = Feud(setup)
  feud.play(deed(:quilt, :west))
  expect feud.play(deed(:quilt, :east)) fails Refusal.not_in_hand
  expect feud.play(deed(:goat, :east)) fails Refusal.not_in_hand
}

test "the week runs out after seven days" {
  var feud = Feud(setup)
  for _ in 0..7 { feud.play(none) }
  expect feud.is_over() and not feud.is_at_peace()
  expect feud.play(none) fails Refusal.out_of_time
}

test "playing a card leaves the others in hand, and sweeping leaves them all" {
  var feud = Feud(setup)
  feud.play(deed(:quilt, :west))
  expect feud.hand == [:rosette, :alarm, :washer]
  feud.play(none)
  expect feud.hand == [:rosette, :alarm, :washer]
}

test "a mishap doesn't stop the other tower, nor its victim on the next night" {
  var feud = Feud(setup)
  feud.play(deed(:alarm, :east))
  expect feud.rounds[past_rounds].dusk == Both { west: 3, east: 21 }
  expect feud.rounds[past_rounds].incidents() == [deed(:alarm, :east), deed(:doorbell, :east)]
  feud.play(none)
  expect feud.rounds[past_rounds + 1].incidents() == [deed(:goat, :west)]
}

test "no day can be played after peace" {
  var feud = Feud(setup)
  feud.play(deed(:rosette, :east))
  feud.play(deed(:quilt, :west))
  expect feud.owed == Both { west: -1, east: -1 }
  expect feud.play(each(none, some(deed(:alarm, :west)))) fails Refusal.at_peace
}

fn avenue(monday: Day) -> Feud {
  var almanac: Almanac = [Day {}; 7]
  almanac[0] = monday
  Feud(Setup { ..setup, almanac })
}

test "the sixty years have no almanac, and spend nothing" {
  feud = avenue(Day { weather: :rain, out: :west })
  expect feud.rounds == Feud(setup).rounds and feud.spent == Both { west: [], east: [] }
}

test "a revenge is spent on an avenue, even if its almanac is blank, and never on a street" {
  var street = Feud(setup), blank = avenue(Day {})
  for _ in 0..3 {
    street.play(none)
    blank.play(none)
  }

  expect street.rounds[past_rounds..].filter_map(round => round.revenge.west)
    == [:pigeons, :rooster, :rooster]
  expect street.spent == Both { west: [], east: [] }
  expect blank.rounds[past_rounds..].filter_map(round => round.revenge.west)
    == [:pigeons, :rooster, :beets]
  expect blank.spent.west == [:beets, :pigeons, :rooster]
}

test "rain stops every favor, and wind those that go against it, for that day only" {
  (weather, senders): (Weather, List<Side>) =
    each((:rain, []), (:wind(:west), [:west]), (:wind(:east), [:east]))
  var feud = avenue(Day { weather })
  for side in Side.all {
    expect feud.refusal(deed(:quilt, side)) == if senders.has(side) { none } else { some(:weather) }
    expect feud.refusal(deed(:alarm, side)) is none
  }

  feud.play(none)
  expect Side.all.all(side => feud.refusal(deed(:quilt, side)) is none)
}

test "a tower that's out stays owed and spends nothing, and can still be struck" {
  var feud = avenue(Day { out: :west })
  feud.play(none)
  expect feud.rounds[past_rounds].incidents() == [deed(:pie, :west)]
  expect feud.owed == Both { west: 25, east: 2 } and feud.spent == Both { west: [], east: [:pie] }
}
