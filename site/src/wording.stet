// How the page puts the game into words. Each act's own name and story are in stories.stet.
import ./rules/acts { Concern, Kind }
import ./rules/feud { past_rounds }
import ./rules/places { Place }
import ./rules/puzzle { House }
import ./rules/round { Incident, Owed }
import ./rules/sides { Both }
import ./stories { story }

pub table concern_title(concern: Concern) -> Str {
  :sleep   => "Sleep"
  :food    => "Food"
  :laundry => "Laundry"
  :pride   => "Pride"
}

pub table rule_of(kind: Kind) -> Str {
  :favor     => "Either tower will send a favor if you ask."
  :repayment => "A tower will only repay if it doesn't feel owed."
  :mishap    => "The victim blames the other tower, but is too busy to strike tonight."
  :revenge   => "A tower that feels owed at dusk picks the revenge nearest that amount. Of two that are equally near, it takes the one that it values less. Of two that it values the same, it always takes the same one, and the forecast shows which."
}

pub const weekdays: List<Text> = [
  "Monday", "Tuesday", "Wednesday", "Thursday", "Friday", "Saturday", "Sunday",
]

const years: List<Text> = ["1967", "1979", "1994", "2011", "2026"]

pub fn date_of(round: Int) -> Str {
  if round < past_rounds { years[round] } else { weekdays[round - past_rounds] }
}

pub fn signed(points: Int) -> Text {
  if points < 0 { "−{-points}" } else { "+{points}" }
}

// How a tower sees its own account, in words that follow its name.
pub fn standing(owed: Int) -> Text {
  if owed > 0 { "is owed {owed}" } else if owed == 0 { "is even" } else { "owes {-owed}" }
}

// An act has no price while a note that it needs is blank.
pub fn price_tag(worth: Int?) -> Text {
  if worth is some(points) { "{points}" } else { "?" }
}

// A deed, as something to do.
pub fn order(houses: Both<House>, deed: Incident) -> Text {
  (loser, gainer) = (houses.at(deed.loser).title, houses.at(deed.loser.other()).title)
  match deed.act.kind {
    :favor => "Send from {loser} to {gainer}"
    :repayment => "Ask {loser} to repay {gainer}"
    :mishap | :revenge => "Stage it at {loser}"
  }
}

// A day's deed, as something that was done.
pub fn news(houses: Both<House>, deed: Incident?) -> Text {
  done = deed else return "You swept the yard, and said nothing."
  title = story(done.act).title
  (loser, gainer) = (houses.at(done.loser).title, houses.at(done.loser.other()).title)
  match done.act.kind {
    :favor => "{title}, sent from {loser} to {gainer}."
    :repayment => "{title}, paid by {loser} to {gainer}."
    :mishap => "{title}, at {loser}. {gainer} gets the blame."
    :revenge => "{title}, inflicted by {gainer} on {loser}."
  }
}

// What the towers make of a peace.
pub fn verdict(houses: Both<House>, owed: Owed) -> Text {
  (west, east) = (houses.west.title, houses.east.title)
  match (-owed.west, -owed.east) {
    (0, 0) => "For once, both call it a draw."
    (lead, 0) => "{west} thinks it came out {lead} ahead, and {east} calls it a draw."
    (0, lead) => "{east} thinks it came out {lead} ahead, and {west} calls it a draw."
    (west_lead, east_lead) =>
      "Each is sure it came out ahead, {west} by {west_lead} and {east} by {east_lead}."
  }
}

pub table invitation(here: Place, next: Place) -> Str {
  _          | :street(_) => "On to the next street"
  :street(_) | :avenue(_) => "On to the first avenue"
  :avenue(_) | :avenue(_) => "On to the next avenue"
}

// What the desk says on Monday morning.
pub table advice(place: Place) -> Str {
  :street(1)          => "You're the caretaker, and you have a week to leave neither tower feeling owed. Each card shows what the two towers think it's worth. Pick one that's cheap for the sender and precious to the receiver, and mind the night: a tower that still feels owed will get even."
  :street(2)          => "Nobody has noted what these two think of food or laundry. Work it out from their chronicles: if 2 food came to 6 points, then food is worth 3. You can stage mishaps here too, which keep a tower busy for a night."
  :street(3)          => "Your notes are blank, so start with the simplest entry in each chronicle. Repayments are the largest deeds of all, but a tower will only make one when it doesn't feel owed."
  :street(4)          => "Some revenges do much more harm than they settle. Look at what each tower has up its sleeve, and leave it owed an amount that steers it to a gentler one."
  :street(5)          => "The best bargain isn't always the best first move. Think about which day you'll need each card, and who will be in a mood to repay."
  :street(6)          => "Three caretakers have resigned from this yard. There is a way, but it has very little to spare."
  :street(_)          => "Word of your work has spread. The names over these doors may be familiar, but the people behind them have standards and grudges all their own."
  :avenue(:conjurer)  => "On the avenues, no trick works twice. A revenge that a tower takes this week is spent, and next time it has to choose from what's left. Watch what's crossed out up their sleeves, since the gentle ones run out too."
  :avenue(:umbrella)  => "The almanac under the picture tells the whole week's weather, and it's never wrong. No favor can be sent in the rain, so save a mishap or a repayment for a wet day."
  :avenue(:windmill)  => "On a windy day, favors go only with the wind. Work out which way you want each one sent, and then look in the almanac for a day that will carry it."
  :avenue(:playhouse) => "A tower that's out for the night takes no revenge, however much it's owed, though it can still suffer one. So that's the day to leave it with a grievance, and to win the other one over."
  :avenue(_)          => "Rain, wind and outings are all in the almanac here, and no trick works twice. The move that looks best each morning won't get you to peace, so plan the week before you begin it."
}
