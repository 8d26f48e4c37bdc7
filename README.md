# Both Towers Are Owed

This is a puzzle about ending a feud. Two apartment towers have been getting even for sixty years. Each keeps its own illustrated account, and they never agree on what anything was worth. You're their caretaker, and you have a week to leave neither one feeling owed.

It's a page of HTML and SVG, written in Stet. Stet's pages are experimental, and this one has only been tried in Chromium.

    stet run                             # serves it at http://127.0.0.1:8080, and needs Node 22.15 or later
    stet test --scripts && stet prove    # checks it, and needs Chromium and Python 3

## A first game

A new game opens on Peg Lane, where the bedsheets say that Marigold is owed 12 and Juniper is owed 9. Look for a card that one tower gives cheaply and the other prizes.

1. Press **A prize rosette**, which is worth 20 to Marigold and only 4 to Juniper. Then press **Send from Juniper to Marigold**. At dusk Marigold owes 8, but Juniper is owed 13, and gets even with Midnight tuba. Marigold counts that as 14, so on Tuesday morning it's owed 6, and Juniper is even.
2. Press **Patchwork quilt**, which is worth 9 to Marigold and 20 to Juniper. Then press **Send from Marigold to Juniper**. At dusk Juniper owes 20, but Marigold is owed 15, and answers with The rooster. That's worth 16 to Marigold and 19 to Juniper, so at dawn each owes 1.

The page now says "Both accounts are closed." and "Peace took 2 days. Nobody could do it sooner."

Peg Lane tells you what both towers care about. Elsewhere you work that out from their chronicles and pencil in your guesses, and each chronicle ticks the entries that they fit. Later hands have repayments and mishaps as well as favors. If you're stuck, ask the cat.

## The rules

### The feud

Every act is made of sleep, food, laundry and pride. A tower's *standards* give each of those from 1 to 5 points a unit, and never change. So an act is worth a whole number of points to it, at least 1, whoever does it and whenever. Both accounts list the same incidents in the same order. What a tower feels owed is the sum of its entries: plus for what it gave or suffered, and minus for the rest. A mishap is blamed on the other tower, which counts it as its own doing.

Each day you may sweep the yard, or play any card in your hand either way round, except that a tower that feels owed won't repay. Any other move is refused, and changes nothing. The card that you play leaves your hand, and the others stay.

At dusk the towers make up their minds together, so both may strike. A tower takes revenge on the other just when it feels owed, unless it suffered that day's mishap. Of the revenges that it knows, it takes the one nearest that amount by its own standards. Of two that are equally near, it takes the one that it values less. Of two that it values the same, it takes the first in its own hidden list, even if its victim would mind the other less. The sixty years of history follow this rule too.

There's peace on the first morning when neither tower feels owed. The week ends then, or else after seven days, and no more can be played.

### The avenues

An avenue has two more rules, and neither applies to a street or to the sixty years.

**No trick works twice.** A revenge that a tower takes during your week is spent, until that day is taken back. The tower chooses from those that it has left. With none left it does nothing, and stays owed.

**Each avenue has a fixed almanac.** In rain no favor can be sent, and in wind favors go only with the wind. Weather stops nothing else. A tower that's out takes no revenge that night, spends none and stays owed, but can still suffer one.

When an owed tower doesn't strike, the reason given is the first that applies of "too busy", "out tonight" and "nothing left".

### Notes and forecasts

Your notes hold what you penciled, and no true standard but those that the puzzle gives as known. Penciling one changes no other note, and no week or record. Your price for an act is its amounts times your notes, and there's none while a note that it needs is blank.

A move that you may play, including sweeping, has a forecast just when all eight notes are filled in. It uses your notes in place of the true standards, so with right notes it's just what will happen. However wrong they are, it has no spent revenge, and none by a tower that's out.

"Up their sleeve" lists a tower's revenges by your prices, with the unpriced first. Ties are in the same order everywhere, so the order gives nothing away.

A revenge there has a line just when it's unspent and all its tower's unspent revenges have a price. The line gives a range, as in "Picked when owed 4", "Picked when owed 4 to 6" or "Picked when owed 13 or more". Every amount from 1 up is in exactly one range, and no range is empty or starts below 1. Of revenges that have one price, the first in the hidden list gets the range, and the others say "Passed over for" it. The lines come only from your notes on that tower, its list and what's spent, since true ranges would give its standards away. If your prices are right, they tell just what it would choose at dusk.

### The cat and your records

The cat's plan makes peace within the week. No plan is quicker, and it gives up only if there's none.

Your record for a street or an avenue is the fewest days in which you've made peace there, and has a star just when it's the fewest that the puzzle states. Only a first or a quicker peace changes it, so penciling, playing, undoing and going elsewhere never worsen or erase it. Playing and undoing also leave your notes and every other place alone.

### The city

Six named streets teach the game, and 94 more are generated from their numbers, each with its own pair of towers. Streets shows your record on each, on a postcard or a tile, and marks where you are. It totals the 100 streets and the twelve avenues separately.

The avenues are all open from the start. The first introduces spent revenges, the next three rain, wind and outings, and the rest mix them. Their fewest days never fall, from three to seven. None gives any standard as known, or has both towers out on one night. Peace on Line's End or 100th Street offers the first avenue, and each but the last leads to the next.

In every puzzle both towers start out owed, every revenge is worth more to its victim than to its taker, no card is dealt twice, and the chronicles allow just one set of standards. Each can be settled in the days that it states, and no sooner. From the fifth avenue on, you always lose by taking the best forecast each morning, which means peace if it's offered, and otherwise any move whose dawn figures add up to least, with a debt as less than nothing.

### The page

A round is acted out a step at a time. The deed is entered when it lands, and then the revenges are entered and spent when they do. At every moment both chronicles have the same incidents, and each adds up to its tower's figure.

Nothing tells of a peace before the picture has shown it. Until the round is over, both bedsheets' figures, the whole commentary and Skip ahead are in the window, with none covering another. The commentary may lie over the cards and the almanac, and in a short window the picture shrinks.

Undo is free, and takes back a day. Start over takes back the week, and can't be undone. Sweeping takes one press, and a double click or tap on a move or on Skip ahead acts once and presses nothing else.

On an avenue, all seven days of the almanac always show, and spent revenges are crossed out. In rain or wind, a favor's heading says which tower will send one, if any. A lost week there ends with Sunday's report.

### Saving

Your progress is saved in the browser, and survives a reload, or a browser that's killed a few seconds later. A sound save opens as it was, with no warning, and a game that an earlier version saved is carried on. A saved week is replayed in order from its puzzle's own accident, cards and almanac, up to the first move that the rules refuse.

**A saved week that ends in peace** counts as a record, unless a quicker one is saved and sound. It counts as soon as its street or avenue is open, and until then Streets shows only the saved record. From then on it outlasts a move, Undo, Start over, leaving and reloading.

**All tabs follow one game.** When another tab changes the place or the week, this one follows, puts back its card and drops the cat's advice. A tab that's behind never erases another's records or other notes. Its move, Undo or Start over is taken just when the saved week is still the one that it shows, and otherwise only brings it up to date, so you never lose a day that you haven't seen. Penciling or changing a week leaves you where you are, wherever another tab had gone.

**A damaged save** loses only its damaged parts. The parts are the current place, which falls back to Peg Lane, and each place's week, notes and record. The page warns until it next saves, and keeps the damaged text in the browser if there's room for a copy. These count as damage:

- a value that can't be read, such as a note outside 1 to 5, a street outside 1 to 100 or an avenue that doesn't exist, which takes whatever is under it too
- a record below its puzzle's fewest days or above seven, though any other is believed
- a name that the game never writes in that place, at any depth, whose meaning the page doesn't guess
- `null` where the game keeps a list
- a street that's saved twice, which keeps the quicker record, and the first week and notes that aren't blank

It isn't damage for a part or a note to be left out, for a saved move to be refused, or for a record to be slower than its week. Nor is `null` for a sweep, a record, a note or the current avenue. A save is set aside whole if it isn't JSON, or if it has a damaged value and no part that can be read. If only its names or null lists are damaged, the page says that the rest has been kept, even if nothing is left.

## What's proved

The compiler proves the first four sections of the rules, from "The feud" to "The cat and your records". Its claims, which are nearly all in site/src/rules, cover every week, whether it's played, replayed from a save or planned by the cat. They also prove that the chronicles, the figures and what's spent keep in step while a round is acted out.

Of "Saving", three things are proved. A saved week is replayed as it says. A move, Undo or Start over never replaces a peace without leaving a record that's at least as quick. And however far behind a tab is, its move is taken and it stays in its place just as described.

The proofs stop in these places:

- They cover the rules, and not the page. That the page asks about the right puzzle, notes and move, and shows the answer rightly, is only tested.
- That no plan is quicker than the cat's rests on two things that are only tested: the cat looks as far as Sunday, and no revenge is worth less to its victim than to its taker.
- The fewest days come from a table, which is only tested against the puzzles. That no record is below them or above seven is checked whenever a week changes or a save is read.
- They say nothing of a call that panics or never ends. Indexes and sums that the compiler hasn't proved safe are checked at run time, and that the generator finds each street is only tested.

## What's only tested

All the other rules are only tested, including saving, loading and what's kept of a damaged save.

What "The city" says of every puzzle is tried on all 112. They and the acts are compared with site/src/rules/published.txt, so that saved games keep their meaning. Each tower's ranges, with right notes and nothing spent, are compared with what it chooses when it's owed 1 to 40. The avenues' weeks and the cat's plans there agree with a plain model, rules/model.tests, which also shows that the best forecast loses.

Page tests read back the bedsheets, chronicles, cards, commentary and reports through whole weeks on nine streets and four avenues. They also read each ending, the almanac, the weather and moods in the picture, and the forecasts, prices and sleeves with right, wrong and blank notes. A round is watched on every puzzle, in windows from 360 by 640 and from 844 by 390. The drawings themselves were only looked at.

In Chromium, the cat answers within a second on every avenue, on Monday and after each of Monday's moves, which is when it has furthest to look. A save with a week on every puzzle opens within a second.

## Limits

- A record, a note or a day can be lost if a save is damaged, or if two tabs save within milliseconds.
- Play in a tab that was left open from a much older version is lost, with no warning, once today's page has saved. Those versions saved somewhere else, which is only read until then, so reload such a tab before you play in it.
- On the six named streets, each tower's hidden list runs from its truly cheapest revenge. So where your notes make two tie, a forecast or a "Passed over" line can hint at the true standards.

## The code

A *place* is a street or an avenue, and a *puzzle* is what there is to solve at one. The page's code is in site/src.

| Where | What it has |
|-|-|
| rules/ | The game, with no vars or views. salvage.stet reads a save's text, and proofs/ has the solver's lemmas. |
| game.stet | The state of play, and the timing of a round. |
| saving.stet | Keeps progress in the browser, chooses between the old save and the new, and counts a saved peace. |
| stories.stet, wording.stet | Each act's story, and the other words that the game is told in. |
| views/, art/ | The controls and the drawings. A round's layout is in app.css. |

Most tests are beside the file that they test. The rest are named for their subject, such as tabs.tests and views/whole_weeks.tests. Their shared helpers are in views/playing.tests, rules/saves.tests and rules/plans.tests. The scripts in test/ drive a real browser, to kill it, to press twice, and to time the cat and a full save.

The page uses Stet's look, icons and widgets. It leaves out extra/data_table, since a forecast is six values and the almanac is the strip of weekdays, with nothing to sort or filter, and extra/undo, since a feud is replayed from its list of deeds and Undo just drops the last. It leaves out widgets/list_keys, which moves along one row or column, since the tiles wrap and a street's number can be typed. It has no toasts or tooltips, so that whatever it has to say stays in view, on a phone too.
