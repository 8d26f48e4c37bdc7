// What each act is called, and how the two chronicles tell it.
import ./rules/acts { Act }

// A chronicle tells an act as a `grievance` if its tower was the loser, and otherwise as an
// `excuse`.
pub data Story { title: Str, noise: Str, grievance: Str, excuse: Str }

fn Story.new(title: Str, noise: Str, grievance: Str, excuse: Str) -> Story {
  Story { title, noise, grievance, excuse }
}

pub fn story(act: Act) -> Story {
  match act {
    :slippers => Story(
      "Felt slippers",
      "Shh!",
      "We crept about in felt for their sake.",
      "They have learned to walk like people.",
    )
    :soup => Story(
      "Dumpling soup",
      "Slurp!",
      "We sent our soup, and the good ladle.",
      "Soup arrived. We had thirds, to be polite.",
    )
    :ironing => Story(
      "Ironed shirts",
      "Crisp!",
      "We ironed their shirts. Even the cuffs.",
      "They did our ironing. It was about time.",
    )
    :rosette => Story(
      "A prize rosette",
      "Ooh!",
      "We voted them Best Stairwell. We lied.",
      "Best Stairwell! Even they admit it.",
    )
    :cocoa => Story(
      "Bedtime cocoa",
      "Zzz…",
      "We sat up late, stirring their cocoa.",
      "We tested it for poison, then slept well.",
    )
    :cake => Story(
      "Cherry cake",
      "Mmm!",
      "Our last cherries went across the yard.",
      "A cake came. A confession, with icing.",
    )
    :quilt => Story(
      "Patchwork quilt",
      "Snug!",
      "Our best shirts, cut up to warm them.",
      "A quilt. We're sure that patch was ours.",
    )
    :scarves => Story(
      "Team scarves",
      "Hooray!",
      "We knitted in their colors. Our eyes hurt.",
      "They have finally knitted something tasteful.",
    )
    :hush => Story(
      "A month of quiet",
      "Ahh…",
      "We swore to whisper for thirty nights.",
      "Silence at last. There are birds here.",
    )
    :feast => Story(
      "A roast dinner",
      "Seconds!",
      "We cooked for eighty. They brought tubs.",
      "Dinner was served, sixty years late.",
    )
    :washer => Story(
      "A new washer",
      "Whirr!",
      "We gave up the machine that we'd saved for.",
      "One washer, received on account.",
    )
    :apology => Story(
      "A public apology",
      "At last!",
      "We said the word. Out loud. In the yard.",
      "They apologized. We've had it framed.",
    )
    :breakfast => Story(
      "Breakfast in bed",
      "Eggs!",
      "Up at five, to butter their toast.",
      "We lay in while they carried the trays.",
    )
    :alarm => Story(
      "The 4 a.m. alarm",
      "Brrring!",
      "A clock in our air shaft. We know whose.",
      "They woke early. We call that justice.",
    )
    :fridge => Story(
      "The warm fridge",
      "Phew!",
      "Fridges do not unplug themselves.",
      "Not our doing, but we'll count it.",
    )
    :pipe => Story(
      "The burst pipe",
      "Sploosh!",
      "Rusty water on all our linen. Sabotage!",
      "Even their plumbing is sick of them.",
    )
    :sign => Story(
      "The fallen sign",
      "Clang!",
      "Our name fell off as the mayor went by.",
      "Their sign fell. We only clapped.",
    )
    :souffle => Story(
      "The sunk soufflé",
      "Pfft!",
      "Someone slammed a door. It was murder.",
      "It would have sunk anyway.",
    )
    :pink => Story(
      "The red sock",
      "Pink!",
      "One red sock, and we are all in pink.",
      "It wasn't our sock. Pink suits them.",
    )
    :doorbell => Story(
      "Ring and run",
      "Ding!",
      "Forty bells at midnight, and nobody there.",
      "We called on them. They were slow to answer.",
    )
    :salt => Story(
      "Salted sugar",
      "Bleh!",
      "Salt in the sugar. Grandmother took two.",
      "We seasoned their tea.",
    )
    :socks => Story(
      "The odd socks",
      "Yoink!",
      "They took one sock from every pair.",
      "We left them fully half of their socks.",
    )
    :mustache => Story(
      "The mustache",
      "Gasp!",
      "Our foundress, defaced in boot polish.",
      "We improved the likeness.",
    )
    :tuba => Story(
      "Midnight tuba",
      "Parp!",
      "Three hours of tuba. He knows one note.",
      "We gave a free concert.",
    )
    :pie => Story(
      "The stolen pie",
      "Chomp!",
      "Our prize pie, snatched from the sill.",
      "We rescued a pie from a ledge.",
    )
    :kippers => Story(
      "Smoked kippers",
      "Pong!",
      "They smoked fish under our wedding linen.",
      "We had lunch. The wind did the rest.",
    )
    :bloomers => Story(
      "Hoisted bloomers",
      "Eek!",
      "The chairwoman's bloomers, up a flagpole.",
      "We helped them air their washing.",
    )
    :rooster => Story(
      "The rooster",
      "Squawk!",
      "It crows at three, and it eats our beans.",
      "We adopted a songbird.",
    )
    :goat => Story(
      "The hungry goat",
      "Baa!",
      "It ate the larder, and then the tablecloth.",
      "Our goat paid a neighborly visit.",
    )
    :beets => Story(
      "Beet balloons",
      "Splat!",
      "Every sheet we own, the color of borscht.",
      "We added a splash of color.",
    )
    :limerick => Story(
      "The limerick",
      "Haw haw!",
      "Nineteen verses about us, by megaphone.",
      "We brought poetry to the yard.",
    )
    :fireworks => Story(
      "Fireworks",
      "Boom!",
      "Rockets till dawn. The pajamas caught fire.",
      "A modest birthday candle or two.",
    )
    :mice => Story(
      "A box of mice",
      "Squeak!",
      "Two hundred mice, in a box marked Cheese.",
      "We found good homes for some pets.",
    )
    :pigeons => Story(
      "Trained pigeons",
      "Plop!",
      "They were trained. They waited for washday.",
      "We fed the birds.",
    )
    :review => Story(
      "A one-star review",
      "Scandal!",
      "Our cooking, libeled in the evening paper.",
      "We offered some honest advice.",
    )
  }
}
