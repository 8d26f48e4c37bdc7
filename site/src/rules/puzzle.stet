// What there is to solve on a street or an avenue.
import ./acts { Concern }
import ./feud { Setup }
import ./places { Place }
import ./sides { Both }

pub data Puzzle {
  place: Place,
  name: Text,
  houses: Both<House>,
  setup: Setup,
  // The last caretaker has already noted what the towers think of these.
  known: List<Concern> = [],
  fewest_days: Int,
}

pub table House | title: Str  | color: Literal {
  marigold      | "Marigold"  | "#e08a2e"
  juniper       | "Juniper"   | "#3f948b"
  damson        | "Damson"    | "#96609c"
  quince        | "Quince"    | "#c9a227"
  bluebell      | "Bluebell"  | "#5f86cc"
  rosehip       | "Rosehip"   | "#d9644f"
  laurel        | "Laurel"    | "#659a52"
  foxglove      | "Foxglove"  | "#cf6a9b"
  saffron       | "Saffron"   | "#e29b1f"
  thistle       | "Thistle"   | "#8673c2"
  poppy         | "Poppy"     | "#d9534a"
  indigo        | "Indigo"    | "#5470b8"
  aster         | "Aster"     | "#8a74c9"
  tansy         | "Tansy"     | "#d2a024"
  sorrel        | "Sorrel"    | "#c9674a"
  lupin         | "Lupin"     | "#5c7fc4"
  teasel        | "Teasel"    | "#5f9c7a"
  campion       | "Campion"   | "#d4688f"
  dahlia        | "Dahlia"    | "#d45a62"
  fennel        | "Fennel"    | "#879f45"
  hollyhock     | "Hollyhock" | "#d26a8c"
  larkspur      | "Larkspur"  | "#5b7ccb"
  myrtle        | "Myrtle"    | "#4c9a86"
  zinnia        | "Zinnia"    | "#e07f3c"
  clover        | "Clover"    | "#6aa356"
  peony         | "Peony"     | "#d9738a"
  yarrow        | "Yarrow"    | "#cfa433"
  iris          | "Iris"      | "#776bc0"
  orchid        | "Orchid"    | "#b567b0"
  nettle        | "Nettle"    | "#5c9a5e"
  hazel         | "Hazel"     | "#bd8248"
  gentian       | "Gentian"   | "#4a86c5"
  bramble       | "Bramble"   | "#9a5f8e"
  willow        | "Willow"    | "#8aa653"
  primrose      | "Primrose"  | "#d9a92f"
  heather       | "Heather"   | "#a06cb8"
}
