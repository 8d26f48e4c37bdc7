# Both Towers Are Owed

A puzzle about ending a feud. Two apartment towers have been getting even for sixty years, and each keeps its own illustrated account. You're their caretaker, and you have a week to leave neither one feeling owed.

It's a page of HTML and SVG, written in Stet. Stet's pages are experimental, and this one has only been tried in Chromium.

    stet run                 # serves it on port 8080, and needs Node 22.15 or later
    stet test && stet prove

## How to play

1. **Read the chronicles.** Every act is made of sleep, food, laundry and pride, and each tower gives each of those from 1 to 5 points a unit. Pencil in your guesses, and the chronicle ticks the entries that they fit.
2. **Spend a day.** Pick a card, and choose which way round to do it. Look for what one tower gives cheaply and the other prizes. The forecast comes from your notes, so it's only as good as they are.
3. **Mind the night.** A tower that feels owed at dusk gets even. There's peace on the first morning when neither feels owed.

Six named streets teach the game, and 94 more are generated from their numbers, each with its own pair of towers. Undo is free, the cat gives hints, and your progress is saved in the browser.

## The rules that it keeps

These are proved, in site/src/rules:

- Both accounts list the same incidents, in the same order.
- An entry is worth a whole number of points, at least 1, which depends only on the act and on that tower's standards. Playing a day never changes the standards. What a tower feels owed is the sum of its entries.
- A tower retaliates only if it feels owed at dusk. It then always does, unless it's busy. The sixty years of history follow this rule too.
- Of the revenges that it knows, it takes the one nearest that amount by its own standards, and the milder if two are equally near.
- There's peace exactly when neither account adds up to more than zero, and no day can be played after that.
- A card can only be played from your hand, and then leaves it. A move that's refused changes nothing.
- If your notes are right, the forecast is the round that will be played.
- Changing a week's moves never worsens that street's record or alters its notes. Saving them is only tested.
These are only tested:

- A tower is busy on just the night after a mishap, and refuses to make a repayment while it feels owed. Other moves are allowed until the week ends, after seven days.
- On all 100 streets, both towers start out owed, every revenge is worth more to its victim than to its taker, and the chronicles allow just one set of standards.
- Each street can be settled in the number of days that it says, and no sooner.
- The cat's way to peace is the quickest. It's compared with trying every move, from the start of every street and from random positions on the first three.
- What the page shows and does. Page tests read back the bedsheets, chronicles, cards and forecasts. The drawings themselves were only looked at.

## What the brief left open

- The towers make up their minds together at dusk, so both may strike in one night.
- A mishap is blamed on the other tower, which counts it as if it had done it.
- A favor or a repayment adds to what its giver feels owed, and takes from what its receiver does.

## The code

In site/src, rules/ has the game with no vars or views, game.stet has the state, stories.stet has the chronicles' words, art/ has the drawings and views/ has the controls.

The page uses Stet's look, icons and widgets. It leaves out extra/data_table, since a forecast is six values with nothing to sort or filter, and extra/undo, since a feud is replayed from its list of deeds and Undo just drops the last. It has no toasts or tooltips, so that whatever it has to say stays in view, on a phone too.
