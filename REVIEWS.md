# Reviews

## 2027-01-09, at 0723fe4

One bug, which takes a damaged save to meet. None was found in play.

### Bug: a save with a damaged field name loses work with no warning

- **Input.** Put this under the localStorage key `stet-account/:unsent/both-towers`, and reload. It's a sound save but for the last letter of `visits`.

      {"street":2,"visit":[[1,{"best":2}],[2,{"deeds":[null],"best":4}]]}

- **The right answer.** The page warns that part of the save couldn't be read. README.md says of a damaged save that "The page warns until it next saves", and the page does warn of a damaged value, such as `"best":"2"`.
- **What it did.** Mangle Row opened on Monday with no warning, and Streets said "0 of 100 streets at peace, 0 with a star." With the letter back, it's Tuesday and 2 of 100. The next sweep saved the game without the two records and the week. The damaged text was kept, but under `.replaced` and not `.unread`.
- **Likewise,** in a save that the page wrote, `"bust"` for `"best"` lost a star, `"deed"` for `"deeds"` a week, and `"fod"` for `"food"` a note, each with no warning.

### For the owner to decide

README.md allows each of these, and each was seen.

- **Ties can give a standard away on the six named streets.** On Starch Street, pencil 1 for all four of Rosehip's notes. The odd socks is "Passed over for The mustache", which tells that Rosehip values pride no more than laundry. No other street or avenue has both lists in order of true worth.
- **A dropped record isn't restored from the winning week beside it.** With Peg Lane's two-day peace saved and `"best":"x"`, the page warns and says "Both accounts are closed.", while Streets counts 0 of 100 at peace. Start over then drops the week too.
- **A save that's cut short loses every record,** even if only its last five characters are gone. The page warns and keeps the text, but can't bring it back. You've already let this stand.
- **Two tabs that save at the same instant lose one change,** with no warning. A note was lost in 10 of 10 tries, and in none with the presses 2 ms or more apart, so a person is unlikely to meet it.

### What was tried

All of it was on the built page, in Chromium.

- On all 100 streets and 12 avenues, a random week with Undo and reloads, and then Start over and the cat's plan, with about three notes in ten penciled at random. The chronicles, bedsheets, forecasts, reports, allowed moves, "Picked when owed" lines and the cat's days agreed with a separate model in Python, and every place ended with a star.
- In that model, the best forecast each morning loses from the fifth avenue on, and no place that says five days or fewer can be settled sooner.
- Saves that were cut short, had repeated or misspelled names, held refused moves, or had 200,000 days. Storage that was full and then freed, or blocked. A browser killed 0.3 to 3 seconds after a peace. Two tabs, with one changing the street or the week while the other showed a round or the cat.
- Double clicks on cards, moves, Skip ahead and the cat's dialog at 11 window sizes, a day by keyboard, odd street numbers, dark mode, and widths from 320 to 1920.
- The cat's Monday answer took under 0.2 seconds on every street and avenue.

## 2027-01-09, at 90af0b2

A second review of the same code, which looked where the first didn't. It found no new bug. The bug above is still there, and its input gave the same result.

### For the owner to decide

Each of these was seen.

- **A list that's been replaced by `null` brings no warning.** `{"street":2,"visits":null}` opens as a sound save with no records, where `"visits":0` warns. So it is with `"avenue_visits"` and `"deeds"`. The page never writes these, and drops nothing that it could have read, so this isn't counted as a bug. Whoever fixes the bug above should try them too.
- **Play in a tab that was left open from a much older version is lost, with no warning.** Open a build of 32d757c, and then sweep once in today's page in a second tab. Make peace on Peg Lane in the old tab, and reload it. It's Tuesday, and Streets counts 0 of 100 at peace. README.md promises only that an earlier version's game is carried on, which it is until today's page first saves. Old tabs of 49f2307 and 190c425 say that they can't save, and one of 5878180 saves as usual.
- **On a small screen, a round's commentary and Skip ahead are out of sight.** A move scrolls to the picture. On Weathervane Avenue at 360 by 640, 390 by 664 or 844 by 390, the whole desk is then below the window, so the player has to scroll down to read it or to skip.

### What was tried

All of it was on the built page, in Chromium.

- Saves written by real builds of five earlier commits, from a705dc9 to 5878180. Each opened with its street, week, notes and record, and no old tab erased the new page's work.
- About 1,670 random mouse clicks at changing speeds, 360 of them during a round. At 83 stops, the page was the same as after a reload. There was no error, and no record got worse.
- Double clicks and double taps on a postcard that lies over Start over, Undo or sweeping. None got through. Enter or Space held down acts once. Street numbers in other scripts' digits, and one that's typed past 100.
- A tab brought back by the Back button, or thawed, after another had played on. Site data cleared during play. Plain HTTP, and IndexedDB that fails or never answers.
- A browser killed eight times running, after a move, an Undo, a note, Start over and a peace, beginning with an old version's save. A move made just after a crash, before the save had come back, gave way to the save and cost no record.
- 172 saves with one value replaced by `null`, `{}`, `[]`, `"x"`, `0` or `true`. None lost a part but the one that was changed. A damaged save in storage with too little room for a copy wasn't overwritten, and the page said that it couldn't save.
- High contrast, forced dark mode, a phone on its side, a short window, and names for every control in the accessibility tree of an avenue and of Streets.
- With the processor slowed six times, Streets and each numbered street opened in under a second. 400 sweeps and Undos left no nodes or listeners behind.
