# Reviews

## 2027-01-08, of 2c5965d

**No bug found.**

### What was tried

All of it was on the built page, in Chromium.

- **The assay.** Some 550 tries of 69 to 1,000 coins, with no range and with 22 ranges from `0` to `1` up to `000000` to `999999`. They were random, skewed, sorted, cyclic or all one number. Every count, chance range, verdict, habit and displayed odds matched a separate model in 40-digit arithmetic. So did the habits' order, apart from exact ties, and some 270 lines on habits broken.
- **The box and the fields.** Spreadsheet columns, numbered lists, brackets, markup, other scripts' digits, invisible marks, and a paste of 200,000 numbers.
- **The logbook.** Minting a try twice, editing an earlier one, redrawing or changing the sorting as the coins roll, reloading, two tabs, an erase in the other tab, and storage that's full or blocked.
- **Damage.** 2,684 ways of damaging a logbook of three tries. None cost a try that it hadn't touched. The 22 that got no notice all left valid tries, as README.md allows.
- **The largest input.** 1,000 coins took up to 1.4 s from minting to the finished card, with motion off. A logbook of 25 tries, 18 of them that large, reloaded in 5 s. The page and the line fit 320 pixels.

### For the owner to decide

These follow the rules as they're written, but could mislead or hurt a user. The likeliest come first.

1. **A shorter try "breaks" habits that the class still has.** From `000` to `999`, mint the example's numbers followed by `372`, and then just the first 70 of them. The card reads "Habits broken since Try 1: 12 of 15". One of the 12 is "Avoids ending on 0", though none of the 70 ends on 0: that tray's chance range is now 0 to 16, so no count could be too few. With the fields blank, the example and then its first 70 give "7 of 11". Should the line be left out, or carry a caution, when the later try is much shorter?
2. **With a range, 70 coins aren't quite enough to catch a missing digit.** From `000` to `999`, 70 or 72 random numbers that never end on 0 passed, and 73 were caught. Without a range, 70 are enough. Should a range need 73?
3. **Some pastes become other coins with no warning.** With the fields blank, 200 spreadsheet rows with their row numbers are 400 coins. `1,234,567 4 721` is five coins, and `3,14 2,71` is four. `12`, `34` and `56` with only zero-width spaces between them are the one coin `123456`. The count beside the box is the only sign.
4. **Honest numbers can be accused, and the card doesn't say why.** From `1` to `100`, 200 random numbers typed as `001` to `100` were counterfeit for "Avoids all-different digits", and the model accused 200 such batches of 200. The only warning is beside the box. With the fields blank, 1,000 random numbers from 1 to 10 were counterfeit too, and 200 confined to 100 to 199 passed.
5. **The logbook's two accepted limits are real.** A browser that was killed a second after minting lost that try and the box, and said nothing on reopening. Two tabs that minted in the same millisecond lost one try, 10 times of 10, though that tab's card said "Unsaved try" and its box kept the numbers.
6. **A tab whose save has failed can stay cut off.** Fill the storage, mint in one tab, free the storage, and mint or erase in a second tab. The first goes on listing its old tries, even erased ones, and can't save new ones though there's room. It says that it couldn't save, and asks before a reload, which drops its unsaved tries.
7. **Minting a try again replaces the page's batch that was saved with it,** as "Redraw the page's batch" does. README.md doesn't say so.

## 2027-01-08, a second review, of 7dd1829

**No bug found.**

### What was tried

The code is the same as at the first review, so this one looked elsewhere. All of it was on the built page, in Chromium.

- **The buttons, in any order.** Some 2,800 random steps of typing, minting, editing, choosing a try, changing the sorting, resizing, reloading and erasing, with motion on and off. No button replaced unminted work without a yes. At some 1,450 stops, the ledger's counts for the class matched a separate model, both canvases' plates matched the ledger, and the tabs, the card and the logbook had as many tarnished trays as each other.
- **The loupe.** 464 coins were tapped or pointed at where they're drawn, in all five sortings, at six widths from 320 to 2,560 pixels. Each showed its own digits.
- **The fairness trial.** It gave 181 false alarms in 7,400 batches, most of them from `1` to `999999`, and the rest with five other settings.
- **An update.** Eight tries that were saved by the build from before ranges, 32ef61e, kept their verdicts, habits in full and ledgers. A tab that still ran that build said that it couldn't save, and left a newer try's range alone.
- **The browser.** The link to the card, Back and Forward, coming back after another tab's erase, a frozen tab, Undo, an input method, and control characters. Neither a held Enter nor a double click confirmed an erase. Print and forced colors are legible.
- **Long use and a slow machine.** A logbook of 150 tries of 200 coins reloaded in 3 s, and minting then took 0.3 s. With the processor slowed six times, 1,000 coins took 26 s from minting to the verdict.

### For the owner to decide

These are besides the seven above. The likeliest come first.

1. **A grid with a column for each student hides the habits that go by order.** Put the example's numbers down 20 spreadsheet columns of 10, and paste them from `000` to `999`. They're read across the rows, so each coin's neighbor is another student's. All 9 habits of Steps and Jumps vanish, and 6 of the 15 are left. The box's hint asks for the order they were invented in, but nothing warns of the grid. Should a paste with several rows and columns get a warning?
2. **One early mint costs the next try its line.** Enter in From or To mints the box. With the fields blank, mint the example's numbers, put the first 40 of their reverse in the box, and press Enter in From. Then mint all 200 of the reverse. That's Try 3, and it has no line, since Try 2 is too small to judge. Without the slip it reads "4 of 11". A single try can't be removed. Should the line look past a try that has no verdict?
3. **Without a range, shorter numbers "break" habits that the class still has.** Mint the example's numbers, and then the last two digits of each. The card reads: Habits broken since Try 1: 1 of 11. It was “Avoids split repeats, like 474”. Yet Try 2 has no split repeat, and two digits can't make one. With just the last digits it's 3 of 11, and the strongest is “Favors all-different digits”, though all 200 coins are in No repeat. This is like the first review's item 1, but both tries have 200 coins.
4. **After a reload, the tab can close without asking.** Put 200 numbers in the box, reload, and close the tab without clicking or typing. Nothing asks, and the box goes with its tab. After one click on the page, it does ask. That's the browser's rule for a page that hasn't been touched, but README.md says that it asks, with no exception.
5. **Two things are hard to read on a phone.** At 360 pixels, with 1,000 coins from `1` to `6`, the Steps plates squeeze a chance range such as 104–176 to 42% of its width. The ledger has the same figures. And with the browser's text size at 24 pixels and a six-digit range, the page scrolls sideways at 400 pixels or less, by 58 at 360.
