// To this tower, its revenges are worth 21, 4 and 10. They're out of order on purpose.
const light_sleepers = Tower {
  standards: Standards(5, 1, 2, 3),
  revenges: [:rooster, :socks, :doorbell],
}

test "an act is worth each amount times the tower's weight for it" {
  expect light_sleepers.worth(:tuba) == 18
  expect light_sleepers.worth(:kippers) == 7
}

test "a tower that isn't owed takes no revenge" {
  expect light_sleepers.revenge_for(each(0, -1, -30)) is none
}

test "the nearest revenge may fall short or go too far" {
  expect light_sleepers.revenge_for(1) == some(:socks)
  expect light_sleepers.revenge_for(15) == some(:doorbell)
  expect light_sleepers.revenge_for(16) == some(:rooster)
  expect light_sleepers.revenge_for(900) == some(:rooster)
}

test "of two revenges that are equally near, a tower takes the one that it values less" {
  expect light_sleepers.revenge_for(7) == some(:socks)
  expect Tower { ..light_sleepers, revenges: [:doorbell, :socks] }.revenge_for(7) == some(:socks)
}

test "of two revenges that are worth the same, a tower takes the one that it lists first" {
  // These are each worth 2 to it.
  revenges: Revenges = each([:salt, :socks], [:socks, :salt])
  expect Tower { standards: Standards(5, 1, 1, 3), revenges }.revenge_for(9) == some(revenges[0])
}

test "a tower takes the nearest of the revenges that it has left, or else none" {
  expect light_sleepers.revenge_for(11, spent: [:doorbell]) == some(:socks)
  expect light_sleepers.revenge_for(1, spent: [:doorbell, :socks]) == some(:rooster)
  expect light_sleepers.revenge_for(9, spent: [:rooster, :doorbell, :socks]) is none
}
