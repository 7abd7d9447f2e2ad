# Notes

## Open questions about the spec
None.

## Rules that must always hold
1. Every sip is accounted for: what I deliver plus what I spray is what I started with.
2. The gauge doesn't lie about a boost: the same reading gives the same push, and a higher reading
   gives a stronger one.
3. The gauge doesn't lie about the door: the bottle erupts if it reads in the red, and only then.
4. An empty bottle gives me no thrust.
5. Running and hard landings raise the pressure, and standing still lets it settle.
6. Being quicker, bringing more soda or avoiding an eruption never lowers my tip.
7. I get one minute, and every route can be delivered in it without an eruption.
8. Every shift can be won: on each of its routes, the keys can really earn par.
9. A shift's total is exactly the tips of its five receipts, each counted once.
10. A saved record is never lost or lowered, even if the game is killed.
11. The lines on a receipt add up to its tip.
12. Only a bottle that erupts at the door earns anything for the show, and it never pays more than
    the same bottle would have without erupting.
13. No single key, except Ctrl-C, throws away a shift that's under way.
14. A question that I back out of changes nothing.
15. Every shift keeps its routes, pars and goal.
16. Clean runs that all take off on a column's last tick, 0 to 4 columns early, win every shift.

## Other rules
- The clock starts when the player sets off with →, D, Space or Enter. It counts the game's 40 ticks
  a second, so on a terminal that can't keep up, the whole game slows down with it. The seconds left
  are rounded up, on the screen and in the tip.
- When the minute runs out, a courier who is on the doorstep still delivers. Anywhere else the
  bottle is dropped, and all that's in it counts as sprayed.
- A lighter bottle makes the courier run a little faster and jump a little higher.
- The gauge starts at 10 psi and stops at 100. The bottle never bursts on the way.
- Running adds 1.2 psi a second. Standing, even when held up by a wall, takes off 4. A plain
  jump that ends no lower than it began is a soft landing, and adds nothing.
- A boost lets out a quarter of the pressure. It pushes up and the way the courier is facing, and
  can be used in the air, at most once each half second. At 0 psi it does nothing and costs nothing.
- A boost just before a landing fires at once. If it doesn't stop the fall, the landing ends the
  push.
- A BOOST sign doesn't warn of too much pressure. Up to 30 psi over its reading still lands on a
  roof, but with more, a courier who keeps running can fly into the alley after it.
- An empty bottle has no pressure, so it can't erupt. It earns no tip.
- An eruption's loss is rounded up to a whole sip, and the halved tip down to a cent.
- Rule 6 compares trips that are otherwise the same. The seconds spent waiting for the gauge still
  cost their cents, so with just a few sips, ringing at once for the show can pay more than waiting.
- A hard landing adds at least 1 psi, and more the faster it is.
- A fall into an alley is a hard landing, however low the roof. After 1.5 seconds the courier is
  back at the start of the roof before that alley, standing still. No soda is lost.
- The courier scrambles onto a ledge that was missed by up to 1.5 pixels, and lands there at the
  speed at which it was caught.
- A jump counts up to a tenth of a second after the edge of a roof or before a landing.
- Alt and an arrow counts as that arrow, since it can't be told from a stray Esc just before one.
- A key that the terminal library doesn't know, such as the keypad's 5 without Num Lock, never
  reaches the game, so it doesn't count as a key between an arrow's bytes.

### Shifts
- No two shifts are the same. Friends compare totals and records are kept by number, so a number's
  routes, customers and pars mustn't change from one version to the next.
- An alley has a sign just when no plain jump can cross it, even a late one with an empty bottle.
  Any other alley is cleared by a running jump with either foot on the roof's last six columns.
- Par is set by taking off on the first tick in a column. Such a clean run earns par whether its
  take-offs are all at the last column or all up to four early. It takes 30 to 50 seconds, which
  includes standing on the doorstep until the gauge is out of the red.
- A tick later can earn a little less than par, take just over 50 seconds or find a sign yellow. It
  can also earn a little more, or take just under 30 seconds.
- Giving up an order drops the bottle, even on the doorstep. It still counts as one of the five, so
  giving up the fifth ends the shift, which may yet be won.
- N does nothing between the end of a shift's trip and its receipt, so no receipt is skipped.
- A shift that's left while it's under way records nothing.

### Records
- A record is saved when the trip that earns it ends, before its receipt shows. A shift's tips never
  count as practice.
- A finished shift has a best total, even if that's $0.00. A practice tip of $0.00 isn't a record.
- A game sees another's records when it starts, and whenever it saves.
- The file isn't made until there's a record to put in it, and its folder is never made. An empty
  file, or one with anything in it that this version doesn't know, isn't understood.
- Records that can't be saved last until the game ends. It tries again after each practice trip and
  each shift, and the warning goes once that works.
- A game that's ended by a signal, as when its window is closed, makes the last try to save too, but
  prints nothing if that fails.
