// Each street has its own two towers. These are the ones that teach the game, in order.
import ./acts { Act, Concern }
import ./feud { Setup }
import ./round { Incident }
import ./sides { Both }
import ./tower { Revenges, Standards, Tower }

pub table House | title: Str  | color: Literal {
  marigold      | "Marigold"  | "#e08a2e"
  juniper       | "Juniper"   | "#3f948b"
  damson        | "Damson"    | "#96609c"
  quince        | "Quince"    | "#c9a227"
  bluebell      | "Bluebell"  | "#5f86cc"
  rosehip       | "Rosehip"   | "#d9644f"
  laurel        | "Laurel"    | "#659a52"
  foxglove      | "Foxglove"  | "#cf6a9b"
  saffron       | "Saffron"   | "#e29b1f"
  thistle       | "Thistle"   | "#8673c2"
  poppy         | "Poppy"     | "#d9534a"
  indigo        | "Indigo"    | "#5470b8"
  aster         | "Aster"     | "#8a74c9"
  tansy         | "Tansy"     | "#d2a024"
  sorrel        | "Sorrel"    | "#c9674a"
  lupin         | "Lupin"     | "#5c7fc4"
  teasel        | "Teasel"    | "#5f9c7a"
  campion       | "Campion"   | "#d4688f"
  dahlia        | "Dahlia"    | "#d45a62"
  fennel        | "Fennel"    | "#879f45"
  hollyhock     | "Hollyhock" | "#d26a8c"
  larkspur      | "Larkspur"  | "#5b7ccb"
  myrtle        | "Myrtle"    | "#4c9a86"
  zinnia        | "Zinnia"    | "#e07f3c"
  clover        | "Clover"    | "#6aa356"
  peony         | "Peony"     | "#d9738a"
  yarrow        | "Yarrow"    | "#cfa433"
  iris          | "Iris"      | "#776bc0"
  orchid        | "Orchid"    | "#b567b0"
  nettle        | "Nettle"    | "#5c9a5e"
  hazel         | "Hazel"     | "#bd8248"
  gentian       | "Gentian"   | "#4a86c5"
  bramble       | "Bramble"   | "#9a5f8e"
  willow        | "Willow"    | "#8aa653"
  primrose      | "Primrose"  | "#d9a92f"
  heather       | "Heather"   | "#a06cb8"
}

pub data Street {
  name: Text,
  houses: Both<House>,
  setup: Setup,
  // The last caretaker has already noted what the towers think of these.
  known: List<Concern> = [],
  fewest_days: Int,
}

fn tower(standards: Standards, revenges: Revenges) -> Tower { Tower { standards, revenges } }

pub const named_streets: List<Street> = [
  Street {
    name: "Peg Lane",
    houses: Both { west: :marigold, east: :juniper },
    setup: Setup {
      towers: Both {
        west: tower(Standards(3, 4, 1, 5), [:doorbell, :kippers, :beets, :pigeons, :rooster]),
        east: tower(Standards(4, 3, 4, 1), [:bloomers, :pie, :review, :tuba, :goat]),
      },
      accident: Incident { act: :fridge, loser: :west },
      hand: [:rosette, :cocoa, :quilt, :ironing],
    },
    known: [:sleep, :food, :laundry, :pride],
    fewest_days: 2,
  },
  Street {
    name: "Mangle Row",
    houses: Both { west: :damson, east: :quince },
    setup: Setup {
      towers: Both {
        west: tower(Standards(3, 1, 1, 5), [:salt, :kippers, :goat, :beets, :mice]),
        east: tower(Standards(2, 3, 3, 1), [:mustache, :bloomers, :limerick, :tuba, :rooster]),
      },
      accident: Incident { act: :alarm, loser: :west },
      hand: [:cocoa, :rosette, :soup, :fridge, :sign],
    },
    known: [:sleep, :pride],
    fewest_days: 3,
  },
  Street {
    name: "Starch Street",
    houses: Both { west: :bluebell, east: :rosehip },
    setup: Setup {
      towers: Both {
        west: tower(Standards(3, 1, 4, 4), [:salt, :pie, :mice, :tuba, :fireworks]),
        east: tower(Standards(5, 5, 3, 1), [:mustache, :socks, :beets, :review, :pigeons]),
      },
      accident: Incident { act: :pipe, loser: :west },
      hand: [:soup, :rosette, :quilt, :apology, :breakfast, :fridge],
    },
    fewest_days: 3,
  },
  Street {
    name: "Pulley Passage",
    houses: Both { west: :laurel, east: :foxglove },
    setup: Setup {
      towers: Both {
        west: tower(Standards(5, 1, 3, 3), [:salt, :socks, :goat, :kippers, :mice]),
        east: tower(Standards(1, 3, 4, 2), [:doorbell, :mustache, :bloomers, :review, :pigeons]),
      },
      accident: Incident { act: :fridge, loser: :east },
      hand: [:soup, :ironing, :rosette, :scarves, :washer, :hush, :souffle, :sign],
    },
    fewest_days: 4,
  },
  Street {
    name: "Wringer Road",
    houses: Both { west: :saffron, east: :thistle },
    setup: Setup {
      towers: Both {
        west: tower(Standards(5, 2, 3, 4), [:socks, :goat, :beets, :mice, :pigeons]),
        east: tower(Standards(3, 5, 4, 1), [:bloomers, :limerick, :tuba, :review, :fireworks]),
      },
      accident: Incident { act: :pipe, loser: :east },
      hand: [:slippers, :cake, :soup, :cocoa, :feast, :apology, :alarm, :fridge],
    },
    fewest_days: 5,
  },
  Street {
    name: "Line's End",
    houses: Both { west: :poppy, east: :indigo },
    setup: Setup {
      towers: Both {
        west: tower(Standards(3, 1, 2, 4), [:socks, :kippers, :mice, :beets, :fireworks]),
        east: tower(Standards(2, 4, 5, 3), [:doorbell, :mustache, :tuba, :rooster, :limerick]),
      },
      accident: Incident { act: :souffle, loser: :east },
      hand: [:cocoa, :cake, :quilt, :scarves, :apology, :hush, :pipe, :alarm],
    },
    fewest_days: 6,
  },
]
