// The numbered streets. Each is drawn from its number, so it's the same for every player.
import random { Rng }
import ./acts { Act, Kind }
import ./feud { Feud, Setup }
import ./puzzle { Puzzle }
import ./round { Incident }
import ./sides { Both, Side }
import ./solver { quickest_peace }
import ./streets { named_streets }
import ./tower { Standards, Tower, Weight, max_weight }

// The city stops here so that the tests can try every street.
pub const last_street = 100
pub type StreetNumber = Int where 1 <= it <= last_street, "Choose a street from 1 to 100."

const least_grudge = 5
const shortest_puzzle = 3
const longest_puzzle = 5

pub fn street_at(number: StreetNumber) -> Puzzle {
  if named_streets.get(number - 1) is some(named) { return named }

  var rng = random.new(number)
  loop {
    setup = draw_setup(edit rng) else continue
    fewest_days = days_to_settle(Feud(setup)) else continue
    houses = named_streets[number % named_streets.size].houses
    return Puzzle {
      place: :street(number),
      name: street_name(number),
      houses: Both { west: houses.east, east: houses.west },
      setup,
      fewest_days,
    }
  }
}

pub fn street_name(number: StreetNumber) -> Text {
  if named_streets.get(number - 1) is some(named) { named.name } else { "{ordinal(number)} Street" }
}

// Drawing every street takes too long for a page, so these are written out, and tested against the
// streets. They decide which saved records are believed.
const all_fewest_days = [
  2, 3, 3, 4, 5, 6, 5, 3, 4, 4,
  4, 3, 5, 3, 4, 5, 5, 4, 4, 4,
  5, 3, 5, 4, 5, 5, 3, 3, 5, 3,
  3, 3, 4, 5, 3, 3, 3, 4, 4, 4,
  3, 5, 5, 5, 3, 3, 4, 4, 4, 4,
  4, 5, 5, 3, 3, 3, 5, 4, 3, 4,
  5, 4, 4, 3, 4, 4, 5, 5, 4, 5,
  4, 4, 5, 5, 4, 4, 4, 3, 4, 4,
  4, 5, 5, 4, 5, 5, 5, 5, 4, 5,
  4, 3, 5, 4, 4, 5, 4, 5, 4, 5,
]

pub fn fewest_days_on(number: StreetNumber) -> Int { all_fewest_days[number - 1] }

fn ordinal(number: Int) -> Text {
  match (number / 10 % 10, number % 10) {
    (1, _) => "{number}th"
    (_, 1) => "{number}st"
    (_, 2) => "{number}nd"
    (_, 3) => "{number}rd"
    else => "{number}th"
  }
}

fn draw_setup(edit rng: Rng) -> Setup? {
  west = draw_standards(edit rng)
  east = draw_standards(edit rng)
  towers = Both {
    west: try draw_tower(edit rng, west, east),
    east: try draw_tower(edit rng, east, west),
  }

  mishaps = draw_acts(edit rng, :mishap, 3)
  favors = draw_acts(edit rng, :favor, 4)
  repayments = draw_acts(edit rng, :repayment, 2)
  accident = Incident { act: mishaps[0], loser: Side.all[rng.below(2)] }
  Setup { towers, accident, hand: favors + repayments + mishaps[1..] }
}

fn draw_standards(edit rng: Rng) -> Standards { all_standards[rng.below(all_standards.size)] }

// In sixty years, a tower has learned which revenges its neighbor minds more than it does.
fn draw_tower(edit rng: Rng, standards: Standards, neighbor: Standards) -> Tower? {
  outrages =
    Act.all.filter(act => act.kind == :revenge and neighbor.worth(act) > standards.worth(act))
  if outrages.size < 5 { return none }
  Tower { standards, revenges: rng.sample(outrages, 5) }
}

fn draw_acts(edit rng: Rng, kind: Kind, count: Size) -> List<Act> {
  rng.sample(Act.all.filter(act => act.kind == kind), count)
}

// This is none if the feud wouldn't make a good puzzle.
fn days_to_settle(feud: Feud) -> Int? {
  if Side.all.any(side => feud.owed.at(side) < least_grudge) { return none }

  history = feud.account(:west).map(entry => entry.incident.act)
  is_repetitive = Set.of(history).size < history.size - 1
  if is_repetitive { return none }

  days = (try quickest_peace(feud, most_days: longest_puzzle)).size
  if days < shortest_puzzle { return none }
  if Side.all.all(side => gives_away(history, feud.towers.at(side))) { days } else { none }
}

// Whether a tower's values for these acts are enough to work out its standards.
fn gives_away(history: [Act], tower: Tower) -> Bool {
  all_standards.count(guess => history.all(act => guess.worth(act) == tower.worth(act))) == 1
}

const all_standards = list_standards()

fn list_standards() -> List<Standards> {
  var all = List<Standards>()
  for sleep in 1..=max_weight {
    for food in 1..=max_weight {
      for laundry in 1..=max_weight {
        for pride in 1..=max_weight { all.push(Standards { sleep, food, laundry, pride }) }
      }
    }
  }

  all
}
