# Reviews

## 2027-01-07, of 16ab27c
No bug was found.

### What was tried
- **The built game, by keys in real time.** The three practice orders and a win of shift 9999, with
  safe deliveries, eruptions with and without the show, and the minute running out on the doorstep.
  The receipts and the summary added up. The records outlived a kill, and a worse second try.
- **The records file.** Cut short, empty, doubled, deeply nested, with a repeated key, with a
  byte-order mark, with huge tips and with every shift. Reached by a link, a dangling link and a
  loop. A pipe, a folder, a device, odd names and no home folder. Deleted, replaced and damaged
  during a shift, and shared by twelve games at once. Each was saved with nothing lost, or left
  alone with a warning. A read-only file wasn't checked, since the review ran as root.
- **The terminal.** Sizes from 0 by 0 to 480 by 135, Ctrl-Z, a hangup, a flood of keys, function
  keys, pasted text, bad UTF-8, no color, and the game piped into itself.
- **The rules, by tests that aren't committed.** Every practice sign, from the start of its strip to
  the latest take-off, with each amount of soda and up to 30 psi over. Mashing the jump key. 900
  trips with stray controls, and 2,000 clean runs whose take-offs were each 0 to 4 columns early.
  None of those 2,000 fell. 32 were under par, by 18 cents at most, and one met a yellow sign.

### For the owner to decide
These follow README.md or NOTES.md, but could cost a player something.
1. **The show can pay less than the dollar that the ticket asked for.** 3 sips, at 60 psi, with 20
   seconds left, earn $0.90. This is the open question in NOTES.md.
2. **Erupting can still beat waiting,** although that limit is there to keep rule 6. The same bottle
   earns $0.84 if the courier waits until it's safe. 6 sips at 80 psi with 12 seconds left earn
   $1.00 at once, and $0.84 when they're safe, 8 seconds later.
3. **One stray R or T throws a shift away.** From a pause on order 5, either key acts without
   asking, and nothing is recorded. The two keys are side by side, and close to D.
4. **An empty or damaged records file stops all saving until the player removes it.** The warning
   doesn't say which file, or why. Quitting doesn't try again: with an empty file, finish a shift,
   remove the file and press Q, and that shift's total is lost.
5. **A short terminal cuts off the bottom of a card, where that warning is.** At 80 by 15, a shift's
   first card shows neither its goal nor "Records aren't being saved."

### Gaps in the proofs
The program is right in both cases. Each slip was made in a copy, and `stet prove` still passed.
- Letting a press of jump on the way down restore the courier's footing, so that a second press
  jumps in mid-air. `stet test` passed too.
- Recording more than was earned, for a practice tip and for a shift's total. A test failed.
