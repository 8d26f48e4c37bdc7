# Both Towers Are Owed

A puzzle about ending a feud. Two apartment towers have been getting even for sixty years, and each keeps its own illustrated account. You're their caretaker, and you have a week to leave neither one feeling owed.

It's a page of HTML and SVG, written in Stet. Stet's pages are experimental, and this one has only been tried in Chromium.

    stet run                             # serves it on port 8080, and needs Node 22.15 or later
    stet test --scripts && stet prove    # needs Chromium and Python 3

## How to play

1. **Read the chronicles.** Every act is made of sleep, food, laundry and pride, and each tower gives each of those from 1 to 5 points a unit. Pencil in your guesses, and the chronicle ticks the entries that they fit.
2. **Spend a day.** Pick a card, and choose which way round to do it. Look for what one tower gives cheaply and the other prizes. The forecast comes from your notes, so it's only as good as they are.
3. **Mind the night.** A tower that feels owed at dusk gets even. There's peace on the first morning when neither feels owed.

Six named streets teach the game, and 94 more are generated from their numbers, each with its own pair of towers. Streets shows your record on all 100, with a star where nobody could do it sooner. Undo is free, but Start over can't be undone. The cat gives hints, and your progress is saved in the browser, where all tabs follow one street.

Once all eight notes are filled in, sweeping has a forecast too. It still takes one press.

"Up their sleeve" has a line under each revenge that gives the amounts owed at dusk for which its tower picks it: "Picked when owed 4 to 6", "Picked when owed 4" or "Picked when owed 13 or more". The ranges cover every amount from 1 up, with no gap and no overlap. Of revenges that the tower values the same, those that it doesn't take say "Passed over for" the one that it does. A spent revenge has no line, and the others close over its amounts. The lines come from your notes on that tower, and don't depend on what it's owed now, the card that you've picked or its night out.

### The avenues

Twelve avenues, all open from the start, have the streets' rules and two more.

- **No trick works twice.** A revenge that a tower takes during your week is spent, and is crossed out in "Up their sleeve". The tower chooses the nearest of those it has left, with ties as before. With none left it does nothing, and stays owed. Undo and Start over give them back.
- **The almanac** is fixed for each avenue, and all seven days of it are always shown. In rain, no favor can be sent. In wind, favors go only with the wind. A tower that's out takes no revenge that night, spends none and stays owed, but can still suffer one. Weather never stops a repayment, a mishap, sweeping or a revenge. In rain or wind, a favor's heading says which tower will send one, if any.

When an owed tower doesn't strike, forecasts and reports give the first reason that applies: "too busy", "out tonight" or "nothing left". The sixty years of history have no almanac, may repeat a revenge, and spend none.

The first avenue introduces spent revenges, the next three rain, wind and outings, and the rest mix them. Their fewest days never fall, from three to seven. From the fifth on, taking the best forecast each morning always loses. Peace on Line's End or 100th Street offers the first avenue, and each but the last leads to the next. Notes, records, saving, salvage and tabs work as on streets, and Streets totals the avenues on a line of their own.

## The rules that it keeps

### Proved

These are claims in site/src/rules. What they say of a street holds of an avenue too, unless they tell the two apart.

**The accounts**

- Both accounts list the same incidents, in the same order.
- An entry is worth a whole number of points, at least 1, which depends only on the act and on that tower's standards. Playing a day never changes the standards.
- What a tower feels owed is the sum of its entries: plus for what it gave or suffered, and minus for the rest.
- While a round is acted out, the deed is entered when it lands, and then the revenges when they do. At every moment, both chronicles have the same incidents, and each adds up to its tower's figure.

**The night**

- A tower retaliates only if it feels owed at dusk. It then always does, unless it suffered that day's mishap, or on an avenue, it's out or has nothing left. The reason that's given is the first of those that's true. The sixty years of history follow this rule too.
- Of the revenges that it knows and hasn't spent, it takes the one nearest that amount by its own standards. The revenge falls on the other tower.
- Of two that are equally near, it takes the one that it values less. Of two that it values the same, it takes the first in its own hidden list, even if its victim would mind the other less.

**The avenues**

- What a tower has spent is just what it has taken earlier in that week on an avenue. Nothing is spent on a street or in the sixty years, and those have no weather or outings.
- No tower takes the same revenge twice in a week, or any on its night out, and no favor is sent in the rain or against the wind. That holds of every week, whether it's played, replayed from a save or planned by the cat.
- While a round is acted out, a revenge counts as spent once it lands.

**The week**

- There's peace exactly when neither account adds up to more than zero. The week ends then, or else after seven days, and no day can be played after that.
- Until then you may sweep, or play any card in your hand either way round, except that a tower that feels owed won't repay, and that day's rain or wind may stop a favor. Nothing else is allowed, and a move that's refused changes nothing.
- A card that's played leaves your hand, and every different card stays.
- A saved week is replayed in order, from that street's own accident, cards and almanac, up to the first move that the rules refuse.

**Your notes**

- They hold what you penciled, and no true standard but those that the street gives as known. Penciling one note changes no other, and no week or record.
- Your price for an act is its amounts times your notes. There's none just when a note that it needs is blank.
- "Up their sleeve" lists revenges by those prices, unpriced first. Ties are in the same order on every street, so the order gives nothing away.
- A revenge has a "Picked when owed" or "Passed over" line just when it's unspent and all its tower's unspent revenges have a price. The line comes only from your notes, the tower's hidden list and what's spent.
- However wrong your notes are, if a tower has any line, every amount from 1 up is in exactly one of its ranges, and no range is empty or starts below 1.
- If your prices are right, an amount is in a revenge's range just when the tower would choose that revenge for it. One that's passed over names another that the tower values the same, and does choose.
- A move that you may play has a forecast just when all eight notes are filled in. It uses your notes in place of the towers' true standards.
- If your notes are right, the forecast is the round that will be played. However wrong they are, it has no revenge that's spent, and none by a tower that's out.

**Your records**

- A street's record changes just when its week, played or saved, ends in peace for the first time, or sooner than before. It's then the number of days that the week took. Playing and undoing leave your notes and the other streets alone.
- A move, an Undo or Start over never replaces a week that has ended in peace without leaving a record that's at least as quick.
- A record has a star just when it's the fewest days that its street states. No record is below that, or above seven, which is checked whenever a week changes or a save is read.
- Penciling, playing, undoing and changing streets never worsen or erase a record.
- A move, an Undo or Start over is taken just when the saved week is still the one that your tab has, so it never drops a day that you haven't seen.
- Penciling or changing a week leaves you on that street, wherever another tab had gone.

**The cat**

- Its plan can be played, and makes peace within the week.
- No plan is quicker, and it gives up only if there's none. That rests on two things that are only tested: the cat looks as far as Sunday, and no revenge is worth less to its victim than to its taker.

### Where the proofs stop

- They cover the rules, and not the page. That the page asks about the right street, notes and move, and shows the answer rightly, is only tested.
- Saving and loading are only tested, and so is what salvage keeps. A record, a note or a day can still be lost if a save is damaged, or if two tabs save within milliseconds.
- Play in a tab that was left open from a much older version is lost, with no warning, once today's page has saved. Those versions saved somewhere else, which is only read until then, so reload such a tab before you play in it.
- Forecasts and "Passed over" lines break ties by the tower's hidden list. On the six named streets that runs from the truly cheapest, so a tie there can hint at the true standards.
- They say nothing of a call that panics or never ends. Indexes and sums that the compiler hasn't proved safe are checked at run time, and that the generator finds each street is only tested.
- A save is checked as it's read, for streets from 1 to 100, avenues that exist, notes from 1 to 5 and records that their streets allow. Any such record is believed.
- The fewest days that a street or an avenue states come from a table, which is only tested against the puzzles.

### Only tested

- On all 100 streets and 12 avenues, both towers start out owed, every revenge is worth more to its victim than to its taker, no card is dealt twice, and the chronicles allow just one set of standards.
- Each street and avenue can be settled in the number of days that it says, and no sooner.
- On every street and avenue, with right notes and nothing spent, the ranges are the amounts found by asking each tower what it would choose at 1 to 40.
- The avenues' weeks and the cat's plans there agree with a plain model, rules/model.tests. By that model, from the fifth avenue on, a player who takes peace when it's offered, and otherwise any move whose dawn figures add up to least, always loses. A debt counts there as less than nothing.
- Every act, street and avenue is the one that players have saved games for. They're compared with site/src/rules/published.txt.
- The cat looks as far as Sunday. In Chromium it answers within a second on every avenue, on Monday and after each of Monday's moves, which is when it has furthest to look.
- Streets shows every street's record and star, on a postcard or a tile, marks the current street, and totals all 100. It does the same for the avenues, apart from the streets.
- Progress survives a reload, and a browser that's killed a few seconds later. A game that an earlier version saved is carried on. A tab that's behind doesn't erase another tab's records or other notes. If that street's week has changed, a move or an Undo in it only brings it up to date. A browser can still lose one of two saves that are made within milliseconds.
- A damaged save loses only its damaged parts, then and after the next move. The parts are the current street or avenue, which falls back to Peg Lane, and each one's week, notes and record. A record that its street or avenue doesn't allow is dropped, and so is whatever is under a number that's no street or a name that's no avenue. The page warns until it next saves, and the damaged text is kept in the browser, if there's room for a copy. A sound save opens as it was, with no warning, and within a second with a week on every street and avenue, and a move that the rules refuse isn't damage.
- A name that the game never writes in that place is damage too, at any depth, and so is `null` where it keeps a list. The page opens with what it can still read, and doesn't guess what a name meant. A part or a note that's simply left out isn't damage, and nor is `null` for a sweep, a record, a note or the current avenue.
- Where a saved week ends in peace, the record is the quicker of that week and any sound record that's saved. It comes back as soon as that street or avenue is open, whether the page starts there or you go there, and until then Streets shows only the saved record. From then on it outlasts Undo, Start over, leaving and reloading. A damaged record still brings the warning, and one that's only missing or slower doesn't.
- When another tab changes the street or the week, this one follows, puts back its card and drops the cat's advice.
- After a move, and until its round is over, both bedsheets' figures, the whole commentary and Skip ahead are in the window, with none covering another. That's tried on every street and avenue, in windows from 360 by 640 and from 844 by 390. The commentary may lie over the cards and the almanac meanwhile, and in a short window the picture shrinks. A double click or double tap on a move or on Skip ahead acts once, and presses nothing else.
- Nothing on the page tells of a peace before the picture has shown it.
- What the page shows and does. Page tests read back the bedsheets, chronicles, cards, commentary and reports through whole weeks on nine streets and four avenues, and also each ending, the almanac, what's crossed out, which weather is drawn, a favor's heading in each weather, and the forecasts, prices and "Picked when owed" lines with right, wrong and blank notes. The drawings themselves were only looked at.

## What the brief left open

- The towers make up their minds together at dusk, so both may strike in one night.
- A mishap is blamed on the other tower, which counts it as if it had done it.
- A favor or a repayment adds to what its giver feels owed, and takes from what its receiver does.
- On an avenue, a week that's lost ends with Sunday's report, since there's no morning to give it.
- No avenue gives any standards as known, or has both towers out on one night.
- The "Picked when owed" lines follow your notes, right or wrong, since true ranges would give the standards away. A tower has none until all its unspent revenges have a price, since one without could fall anywhere among the rest. A blank note that none of those needs doesn't matter.
- Where wrong notes make two revenges tie, "Passed over" goes by the street's own list, as a forecast does. The six named streets' lists run from the truly cheapest, so there it can hint at which of the two that is.
- A save is set aside whole if it isn't JSON, or if it has a damaged value and no part that can be read. If only its names or null lists are damaged, the page always says that the rest has been kept, even if nothing is left.
- A street that's saved twice counts as damage. It keeps the quicker record, and the first week and notes that aren't blank.

## The code

In site/src, rules/ has the game with no vars or views, rules/proofs/ has the solver's lemmas, game.stet has the state, saving.stet keeps it in the browser, stories.stet has the chronicles' words, art/ has the drawings and views/ has the controls. test/ has scripts that drive a real browser, to kill it, to double-click and double-tap, and to time the cat and a full save.

The page uses Stet's look, icons and widgets. It leaves out extra/data_table, since a forecast is six values and the almanac is the strip of weekdays, with nothing to sort or filter, and extra/undo, since a feud is replayed from its list of deeds and Undo just drops the last. It leaves out widgets/list_keys, which moves along one row or column, since the tiles wrap and a street's number can be typed. It has no toasts or tooltips, so that whatever it has to say stays in view, on a phone too.
