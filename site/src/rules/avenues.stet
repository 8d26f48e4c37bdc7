// The twelve avenues, in order. On these, revenges are spent and the week has an almanac.
import json { Json }
import ./almanac { Day }
import ./feud { Setup }
import ./puzzle { House, Puzzle }
import ./round { Incident }
import ./sides { Both }
import ./tower { Standards, Tower }

// Saves hold the names in the first column.
pub table Avenue | title: Str           | west: House | east: House | fewest_days: Int {
  conjurer       | "Conjurer Avenue"    | :aster      | :tansy      | 3
  umbrella       | "Umbrella Avenue"    | :sorrel     | :lupin      | 3
  windmill       | "Windmill Avenue"    | :teasel     | :campion    | 4
  playhouse      | "Playhouse Avenue"   | :dahlia     | :fennel     | 4
  weathervane    | "Weathervane Avenue" | :hollyhock  | :larkspur   | 5
  barometer      | "Barometer Avenue"   | :myrtle     | :zinnia     | 5
  puddle         | "Puddle Avenue"      | :clover     | :peony      | 5
  kite           | "Kite Avenue"        | :yarrow     | :iris       | 6
  bandstand      | "Bandstand Avenue"   | :orchid     | :nettle     | 6
  chimney        | "Chimney Avenue"     | :hazel      | :gentian    | 6
  thunder        | "Thunder Avenue"     | :bramble    | :willow     | 7
  rainbow        | "Rainbow Avenue"     | :primrose   | :heather    | 7
}

pub Avenue is Json

pub fn Avenue.puzzle(self) -> Puzzle {
  Puzzle {
    place: :avenue(self),
    name: @title,
    houses: Both { west: @west, east: @east },
    setup: @setup(),
    fewest_days: @fewest_days,
  }
}

fn Avenue.setup(self) -> Setup {
  match self {
    :conjurer => Setup {
      towers: Both {
        west: Tower(Standards(3, 1, 1, 3), [:goat, :pigeons, :bloomers, :pie, :socks]),
        east: Tower(Standards(1, 2, 4, 3), [:limerick, :doorbell, :rooster, :tuba, :fireworks]),
      },
      accident: Incident { act: :pink, loser: :west },
      hand: [:ironing, :scarves, :cocoa, :washer, :alarm, :sign],
      almanac: [Day {}; 7],
    }
    :umbrella => Setup {
      towers: Both {
        west: Tower(Standards(1, 3, 3, 4), [:tuba, :rooster, :fireworks, :limerick, :beets]),
        east: Tower(Standards(5, 1, 4, 4), [:pie, :review, :mice, :salt, :goat]),
      },
      accident: Incident { act: :sign, loser: :east },
      hand: [:slippers, :cocoa, :quilt, :hush, :pipe, :alarm],
      almanac: [
        Day {},
        Day { weather: :rain },
        Day {},
        Day {},
        Day {},
        Day {},
        Day { weather: :rain },
      ],
    }
    :windmill => Setup {
      towers: Both {
        west: Tower(Standards(4, 1, 5, 5), [:mice, :goat, :rooster, :kippers, :salt]),
        east: Tower(Standards(4, 3, 5, 1), [:bloomers, :beets, :limerick, :review, :tuba]),
      },
      accident: Incident { act: :souffle, loser: :east },
      hand: [:cocoa, :rosette, :slippers, :soup, :hush, :apology, :pink, :sign],
      almanac: [
        Day { weather: :wind(:west) },
        Day {},
        Day { weather: :wind(:west) },
        Day { weather: :wind(:east) },
        Day {},
        Day {},
        Day {},
      ],
    }
    :playhouse => Setup {
      towers: Both {
        west: Tower(Standards(1, 1, 3, 5), [:fireworks, :doorbell, :tuba, :rooster, :mice]),
        east: Tower(Standards(3, 1, 2, 5), [:goat, :beets, :pigeons, :socks, :bloomers]),
      },
      accident: Incident { act: :sign, loser: :east },
      hand: [:ironing, :soup, :rosette, :scarves, :hush, :feast, :souffle, :pipe],
      almanac: [
        Day { out: :east },
        Day {},
        Day { out: :east },
        Day {},
        Day {},
        Day {},
        Day { out: :west },
      ],
    }
    :weathervane => Setup {
      towers: Both {
        west: Tower(Standards(3, 1, 4, 3), [:goat, :salt, :mice, :rooster, :pie]),
        east: Tower(Standards(3, 3, 1, 2), [:fireworks, :kippers, :limerick, :review, :bloomers]),
      },
      accident: Incident { act: :sign, loser: :east },
      hand: [:ironing, :rosette, :soup, :cake, :breakfast, :hush, :pipe, :alarm],
      almanac: [
        Day {},
        Day { out: :east },
        Day { out: :west },
        Day { weather: :rain },
        Day { weather: :wind(:east) },
        Day { weather: :rain },
        Day {},
      ],
    }
    :barometer => Setup {
      towers: Both {
        west: Tower(Standards(4, 2, 3, 4), [:socks, :pigeons, :goat, :beets, :kippers]),
        east: Tower(Standards(2, 2, 4, 1), [:pie, :mustache, :rooster, :mice, :review]),
      },
      accident: Incident { act: :fridge, loser: :east },
      hand: [:cocoa, :scarves, :cake, :slippers, :washer, :feast, :sign, :alarm],
      almanac: [
        Day { weather: :wind(:east), out: :east },
        Day { weather: :rain },
        Day { weather: :wind(:west) },
        Day {},
        Day {},
        Day {},
        Day {},
      ],
    }
    :puddle => Setup {
      towers: Both {
        west: Tower(Standards(2, 3, 4, 5), [:rooster, :doorbell, :goat, :tuba, :fireworks]),
        east: Tower(Standards(4, 4, 3, 1), [:socks, :beets, :bloomers, :pigeons, :pie]),
      },
      accident: Incident { act: :alarm, loser: :east },
      hand: [:ironing, :quilt, :rosette, :cocoa, :apology, :breakfast, :pink, :sign],
      almanac: [
        Day { out: :west },
        Day {},
        Day { weather: :rain },
        Day { weather: :wind(:east) },
        Day {},
        Day { weather: :rain },
        Day { weather: :rain, out: :east },
      ],
    }
    :kite => Setup {
      towers: Both {
        west: Tower(Standards(1, 4, 4, 2), [:doorbell, :bloomers, :rooster, :pigeons, :mustache]),
        east: Tower(Standards(4, 1, 3, 5), [:beets, :pie, :mice, :goat, :salt]),
      },
      accident: Incident { act: :pink, loser: :east },
      hand: [:rosette, :quilt, :ironing, :scarves, :apology, :washer, :sign, :alarm],
      almanac: [
        Day {},
        Day { weather: :wind(:west), out: :east },
        Day { weather: :wind(:east) },
        Day {},
        Day { weather: :wind(:west) },
        Day { weather: :rain },
        Day { out: :west },
      ],
    }
    :bandstand => Setup {
      towers: Both {
        west: Tower(Standards(5, 4, 3, 4), [:fireworks, :pigeons, :socks, :kippers, :beets]),
        east: Tower(Standards(5, 2, 4, 1), [:goat, :limerick, :pie, :mice, :bloomers]),
      },
      accident: Incident { act: :souffle, loser: :west },
      hand: [:quilt, :ironing, :rosette, :slippers, :breakfast, :apology, :pipe, :fridge],
      almanac: [
        Day { weather: :rain },
        Day { weather: :rain },
        Day { out: :east },
        Day { weather: :wind(:east), out: :west },
        Day { out: :east },
        Day {},
        Day {},
      ],
    }
    :chimney => Setup {
      towers: Both {
        west: Tower(Standards(3, 3, 2, 1), [:limerick, :bloomers, :tuba, :pie, :review]),
        east: Tower(Standards(2, 3, 1, 5), [:rooster, :goat, :doorbell, :kippers, :mice]),
      },
      accident: Incident { act: :alarm, loser: :west },
      hand: [:ironing, :rosette, :cocoa, :quilt, :breakfast, :apology, :souffle, :sign],
      almanac: [
        Day {},
        Day { weather: :wind(:east) },
        Day {},
        Day { weather: :rain, out: :east },
        Day { weather: :rain, out: :west },
        Day { weather: :wind(:west) },
        Day {},
      ],
    }
    :thunder => Setup {
      towers: Both {
        west: Tower(Standards(4, 1, 2, 4), [:beets, :mice, :salt, :review, :kippers]),
        east: Tower(Standards(1, 4, 3, 3), [:fireworks, :bloomers, :tuba, :doorbell, :pigeons]),
      },
      accident: Incident { act: :souffle, loser: :east },
      hand: [:scarves, :slippers, :cocoa, :rosette, :feast, :breakfast, :fridge, :sign],
      almanac: [
        Day { weather: :wind(:west), out: :east },
        Day { weather: :wind(:east), out: :east },
        Day {},
        Day {},
        Day {},
        Day { weather: :rain, out: :west },
        Day {},
      ],
    }
    :rainbow => Setup {
      towers: Both {
        west: Tower(Standards(2, 3, 5, 2), [:kippers, :salt, :fireworks, :goat, :pie]),
        east: Tower(Standards(3, 5, 5, 1), [:limerick, :mustache, :beets, :bloomers, :review]),
      },
      accident: Incident { act: :pipe, loser: :west },
      hand: [:cake, :cocoa, :quilt, :ironing, :feast, :apology, :sign, :souffle],
      almanac: [
        Day { weather: :wind(:west) },
        Day { weather: :rain },
        Day {},
        Day { weather: :wind(:east), out: :east },
        Day { weather: :wind(:east), out: :west },
        Day {},
        Day { weather: :rain, out: :west },
      ],
    }
  }
}
