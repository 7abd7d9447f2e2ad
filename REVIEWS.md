# Reviews

## 2027-01-07, of 16ab27c
No bug was found.

### What was tried
- **The built game, by keys in real time.** The three practice orders and a win of shift 9999, with
  safe deliveries, eruptions with and without the show, and the minute running out on the doorstep.
  The receipts and the summary added up. The records outlived a kill, and a worse second try.
- **The records file.** Cut short, empty, doubled, deeply nested, with a repeated key, with a
  byte-order mark, with huge tips and with every shift. Reached by a link, a dangling link and a
  loop. A pipe, a folder, a device, odd names and no home folder. Deleted, replaced and damaged
  during a shift, and shared by twelve games at once. Each was saved with nothing lost, or left
  alone with a warning. A read-only file wasn't checked, since the review ran as root.
- **The terminal.** Sizes from 0 by 0 to 480 by 135, Ctrl-Z, a hangup, a flood of keys, function
  keys, pasted text, bad UTF-8, no color, and the game piped into itself.
- **The rules, by tests that aren't committed.** Every practice sign, from the start of its strip to
  the latest take-off, with each amount of soda and up to 30 psi over. Mashing the jump key. 900
  trips with stray controls, and 2,000 clean runs whose take-offs were each 0 to 4 columns early.
  None of those 2,000 fell. 32 were under par, by 18 cents at most, and one met a yellow sign.

### For the owner to decide
These follow README.md or NOTES.md, but could cost a player something.
1. **The show can pay less than the dollar that the ticket asked for.** 3 sips, at 60 psi, with 20
   seconds left, earn $0.90. This is the open question in NOTES.md.
2. **Erupting can still beat waiting,** although that limit is there to keep rule 6. The same bottle
   earns $0.84 if the courier waits until it's safe. 6 sips at 80 psi with 12 seconds left earn
   $1.00 at once, and $0.84 when they're safe, 8 seconds later.
3. **One stray R or T throws a shift away.** From a pause on order 5, either key acts without
   asking, and nothing is recorded. The two keys are side by side, and close to D.
4. **An empty or damaged records file stops all saving until the player removes it.** The warning
   doesn't say which file, or why. Quitting doesn't try again: with an empty file, finish a shift,
   remove the file and press Q, and that shift's total is lost.
5. **A short terminal cuts off the bottom of a card, where that warning is.** At 80 by 15, a shift's
   first card shows neither its goal nor "Records aren't being saved."

### Gaps in the proofs
The program is right in both cases. Each slip was made in a copy, and `stet prove` still passed.
- Letting a press of jump on the way down restore the courier's footing, so that a second press
  jumps in mid-air. `stet test` passed too.
- Recording more than was earned, for a practice tip and for a shift's total. A test failed.

## 2027-01-07, second review, of ba0e3cd
One small bug was found.

### Bug: a clean run with every take-off at the last column can earn less than par
**Input.** `--shift 214`, order 1. Set off with D, and press each key after this many ticks of 25 ms:

    W 81, 155, 225   B 289   W 382, 485, 572, 636, 697, 787, 838, 909, 978, 1036, 1097
    S 1190   Enter 1280

The courier spends one or two ticks in a column. This run leaves each roof from its last column, on
the last tick there. It never stops before the doorstep or falls, finds the sign green, and rings on
the first tick under 50 psi.

**The right answer** is par, $8.19. NOTES.md says that a clean run "earns par whether its take-offs
are all at the last column or all up to four early".

**The program** pays $7.98, on a receipt that shows a par of $8.19. Leaving from the same columns on
the first tick in each does earn $8.19. Both were seen in a `Session`, and in the built game.

**How often.** Of the 49,995 orders, 798 pay under par when played this way. Counting runs that are
all 1, 2, 3 or 4 columns early too, it's 850 orders, in 832 shifts. The worst is 30 cents short:
order 3 of shift 6316 pays $3.60 against $3.90, also seen in the built game. Nine such runs miss "30
to 50 seconds", by 5 ticks at most. Par can still be earned on every order, so rule 8 holds. Whoever
fixes this should mind that NOTES.md also says a shift's pars mustn't change.

### What was tried
- **Timing within a column.** Clean runs of every order of all 9,999 shifts, 0 to 4 columns early,
  on the first and on the last tick in the column. None fell or was held up. For each of the 1,543
  shapes of alley, jumps and boosts from starts a hundredth of a pixel apart, with each amount of
  soda. The signs and the plain alleys kept their promises. No shift took over 4 ms to draw.
- **Failed saves in the built game,** by injecting errors and kills into its system calls: a refused
  open, a failed write, sync or rename, a full disk and a limit on a file's size. Each time, the
  record was saved, or the old file was whole and a game that lived gave its warning. The next game
  saved as usual, and cleared what a kill had left.
- **The default records file.** As a link into another folder, and with a second hard link. A home
  folder that's a link, relative, empty or not UTF-8. A private file stayed private. A real
  read-only file is still unchecked, since this review ran as root too.
- **Keys and terminals.** Arrows with modifiers and in other terminals' forms, arrows that arrive in
  two parts, mouse and focus reports, and control keys. With 16 colors, signs still turn green.
- **Real time.** With a key held down, the minute took 60.0 seconds at 80 by 24 and at 240 by 67.
  Four minutes of random keys and resizes caused no panic.

### For the owner to decide
The first review's five still stand.
1. **Q quits at once in the middle of a shift's trip, and it's next to W and A.** A slip on order 5
   loses the whole shift. R, T and N are all ignored while that clock runs.
2. **A second N skips a shift's summary for good.** Two presses on the fifth receipt open practice.
   The record is saved, but the table of five orders can't be brought back.
3. **On a laggy link, ↓ can fire a boost.** If the arrow's bytes arrive 80 ms apart, its last byte is
   read as B, which costs 3 sips. At 40 ms it's read rightly.
4. **A run that never stops or falls can meet a yellow sign.** Played as in the bug above, order 5
   of shift 1319 reaches a sign for 45 psi with 44. One sign on order 5 of shift 1725 stays
   yellow too. Both boosts still get across.
