# Notes

## Open questions about the spec
None.

## Rules that must always hold
1. Every sip is accounted for: what I deliver plus what I spray is what I started with.
2. The gauge doesn't lie about a boost: the same reading gives the same push, and a higher reading
   gives a stronger one.
3. The gauge doesn't lie about the door: the bottle erupts if it reads in the red, and only then.
4. An empty bottle gives me no thrust.
5. Running and hard landings raise the pressure, and standing still lets it settle.
6. With all else equal, being quicker, bringing more soda or avoiding an eruption never lowers my
   tip. So the show, which only a bottle that erupts at the door earns, never pays more than the
   same bottle would have without erupting.
7. I get one minute, and every route can be delivered in it without an eruption.
8. Every shift can be won with the keys, by clean runs whose take-offs are all the same number of
   columns early, from 0 to 4. On a column's first tick, such a run earns par in 30 to 50 seconds,
   counting the wait on the doorstep. On its last tick, the tip and the time can be a little over or
   under, but five such runs still win.
9. A shift's total is exactly the tips of its five receipts, each counted once.
10. A saved record is never lost or lowered, even if the game is killed.
11. The lines on a receipt add up to its tip.
12. No single key, except Ctrl-C, throws away a shift that's under way, and a question that I back
    out of changes nothing.
13. No two shifts are the same, and each keeps its routes, customers, pars and goal from one version
    to the next, since friends compare totals and records are kept by number.

## Other rules
### A trip
- The seconds left are rounded up, on the screen and in the tip. A halved tip is rounded down to a
  cent.
- When the minute runs out, a courier who is on the doorstep still delivers. Anywhere else the
  bottle is dropped, and all that's in it counts as sprayed.
- A lighter bottle makes the courier run a little faster and jump a little higher.
- The gauge starts at 10 psi and stops at 100. The bottle never bursts on the way.
- A courier who is held up by a wall counts as standing.
- The faster a hard landing is, the more pressure it adds.
- A boost can be used in the air. Just before a landing it fires at once, and if it doesn't stop the
  fall, the landing ends the push.
- Up to 30 psi over a BOOST sign's reading still lands on a roof. With more, a courier who keeps
  running can fly into the alley after it, and the sign gives no warning.
- After 1.5 seconds in an alley, the courier is back at the start of the roof before it, standing
  still.
- The courier scrambles onto a ledge that was missed by up to 1.5 pixels, and lands there at the
  speed at which it was caught.
- A jump counts up to a tenth of a second after the edge of a roof or before a landing.

### Keys
- D, Space and Enter set off from an order's card, just as → does.
- Alt and an arrow counts as that arrow, since it can't be told from a stray Esc just before one.
- A key that the terminal library doesn't know, such as the keypad's 5 without Num Lock, never
  reaches the game, so it doesn't count as a key between an arrow's bytes.

### Shifts
- Even a late jump with an empty bottle can't cross an alley that has a sign. Any other alley is
  cleared by a running jump with either foot on the roof's last six columns.
- An order that's given up still counts as one of the five, so giving up the fifth ends the shift,
  which may yet be won.
- N does nothing between the end of a shift's trip and its receipt, so no receipt is skipped.

### Records
- A finished shift has a best total, even if that's $0.00. A practice tip of $0.00 isn't a record.
- A game sees another's records when it starts, and whenever it saves.
- The file isn't made until there's a record to put in it, and its folder is never made. An empty
  file, or one with anything in it that this version doesn't know, isn't understood.
- Records that can't be saved last until the game ends. It tries again after each practice trip and
  each shift, and the warning goes once that works.
- A game that's ended by a signal, as when its window is closed, makes the last try to save too, but
  prints nothing if that fails.
