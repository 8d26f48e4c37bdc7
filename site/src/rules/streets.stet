// Each street has its own two towers. These are the ones that teach the game, in order.
import ./feud { Setup }
import ./puzzle { Puzzle }
import ./round { Incident }
import ./sides { Both }
import ./tower { Standards, Tower }

pub const named_streets: List<Puzzle> = [
  Puzzle {
    place: :street(1),
    name: "Peg Lane",
    houses: Both { west: :marigold, east: :juniper },
    setup: Setup {
      towers: Both {
        west: Tower(Standards(3, 4, 1, 5), [:doorbell, :kippers, :beets, :pigeons, :rooster]),
        east: Tower(Standards(4, 3, 4, 1), [:bloomers, :pie, :review, :tuba, :goat]),
      },
      accident: Incident { act: :fridge, loser: :west },
      hand: [:rosette, :cocoa, :quilt, :ironing],
    },
    known: [:sleep, :food, :laundry, :pride],
    fewest_days: 2,
  },
  Puzzle {
    place: :street(2),
    name: "Mangle Row",
    houses: Both { west: :damson, east: :quince },
    setup: Setup {
      towers: Both {
        west: Tower(Standards(3, 1, 1, 5), [:salt, :kippers, :goat, :beets, :mice]),
        east: Tower(Standards(2, 3, 3, 1), [:mustache, :bloomers, :limerick, :tuba, :rooster]),
      },
      accident: Incident { act: :alarm, loser: :west },
      hand: [:cocoa, :rosette, :soup, :fridge, :sign],
    },
    known: [:sleep, :pride],
    fewest_days: 3,
  },
  Puzzle {
    place: :street(3),
    name: "Starch Street",
    houses: Both { west: :bluebell, east: :rosehip },
    setup: Setup {
      towers: Both {
        west: Tower(Standards(3, 1, 4, 4), [:salt, :pie, :mice, :tuba, :fireworks]),
        east: Tower(Standards(5, 5, 3, 1), [:mustache, :socks, :beets, :review, :pigeons]),
      },
      accident: Incident { act: :pipe, loser: :west },
      hand: [:soup, :rosette, :quilt, :apology, :breakfast, :fridge],
    },
    fewest_days: 3,
  },
  Puzzle {
    place: :street(4),
    name: "Pulley Passage",
    houses: Both { west: :laurel, east: :foxglove },
    setup: Setup {
      towers: Both {
        west: Tower(Standards(5, 1, 3, 3), [:salt, :socks, :goat, :kippers, :mice]),
        east: Tower(Standards(1, 3, 4, 2), [:doorbell, :mustache, :bloomers, :review, :pigeons]),
      },
      accident: Incident { act: :fridge, loser: :east },
      hand: [:soup, :ironing, :rosette, :scarves, :washer, :hush, :souffle, :sign],
    },
    fewest_days: 4,
  },
  Puzzle {
    place: :street(5),
    name: "Wringer Road",
    houses: Both { west: :saffron, east: :thistle },
    setup: Setup {
      towers: Both {
        west: Tower(Standards(5, 2, 3, 4), [:socks, :goat, :beets, :mice, :pigeons]),
        east: Tower(Standards(3, 5, 4, 1), [:bloomers, :limerick, :tuba, :review, :fireworks]),
      },
      accident: Incident { act: :pipe, loser: :east },
      hand: [:slippers, :cake, :soup, :cocoa, :feast, :apology, :alarm, :fridge],
    },
    fewest_days: 5,
  },
  Puzzle {
    place: :street(6),
    name: "Line's End",
    houses: Both { west: :poppy, east: :indigo },
    setup: Setup {
      towers: Both {
        west: Tower(Standards(3, 1, 2, 4), [:socks, :kippers, :mice, :beets, :fireworks]),
        east: Tower(Standards(2, 4, 5, 3), [:doorbell, :mustache, :tuba, :rooster, :limerick]),
      },
      accident: Incident { act: :souffle, loser: :east },
      hand: [:cocoa, :cake, :quilt, :scarves, :apology, :hush, :pipe, :alarm],
    },
    fewest_days: 6,
  },
]
