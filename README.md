# Shaken Soda Delivery

A game for the terminal. Carry 24 sips of soda over the rooftops in one minute. Running and hard
landings build pressure, and standing still lets it settle. Loosen the cap to blast across a gap, at
the cost of some of the customer's drink. The game opens on three practice orders, each harder than
the last. After those, work a shift.

    stet build
    tmp/main [--shift N] [--records FILE]

It looks best with 256 colors, at 80 by 24 or larger. It has three limits: signs need color to turn
green, a slow terminal slows the clock, and a slow link can break up an arrow that's in an unusual
form.

Most terminals send an arrow as Esc, `[` and a capital A, B, C or D. With no other key between them,
those are one arrow, however far apart they come. In any other form, such as Esc `O` `B`, or with
Shift or Ctrl held, an arrow's bytes have to come within 50 ms of each other. Otherwise its last
letter may be read as a key of its own, and a B boosts.

| Key | What it does |
|-|-|
| → or D, ← or A | Run. You keep running without holding the key |
| ↓ or S | Stand still |
| Space, ↑ or W | Jump |
| B | Boost: 3 sips for a push that's as strong as the gauge is high. From a roof, it jumps too |
| Enter | Ring the bell, on the doorstep |
| P, R, Q | Pause, restart, quit. Ctrl-C always quits at once |
| N | Take the next order. To give up a trip for it, pause first |
| T | Take a shift that's picked by chance, unless the clock is running |

A BOOST sign gives a reading that will get you across, if you run and press B with a foot on the
orange strip. It turns from yellow to green once the gauge reads that much. Far more can carry you
past the next roof.

Each sip that you deliver earns 10 cents, plus a cent for each second left. If the gauge reads 50
psi or more when the bottle is opened, it erupts: that many percent of the soda is lost, and the tip
is halved. So at the door, it can pay to wait.

If the halved tip is under $1.00, the soaked customer makes it up to $1.00 "for the show", even with
no soda left to drink. But if the same bottle would have earned less than $1.00 at that moment
without erupting, the tip is made up to just that. What's added is part of the tip, in shifts and
records too. A dropped bottle hasn't erupted, and earns nothing.

## Shifts
A shift has five orders, with one BOOST sign on the first and five on the last. Shifts are numbered
1 to 9999, and a number always gives the same routes, so friends can compare totals. `--shift N`
opens on one.

Each order has a par, which is the tip for a clean run: one that never stops before the doorstep,
finds every sign green, boosts just at the signs, never falls, and rings as soon as it's safe. The
goal is nine tenths of the five pars, rounded down to a cent, and a total that reaches it wins.

The courier spends one or two ticks of 25 ms in each column, and par is set by taking off on the
first tick in a column. A tick later can earn a little less, take just over 50 seconds or find a
sign yellow. Clean runs that all take off on a column's last tick, 0 to 4 columns early, still win
every shift.

You get one try at each order. N on a receipt moves on, and N from a pause gives the order up, which
drops the bottle. R starts the whole shift again, unless the clock is running. From the summary, N
returns to practice.

A shift is under way from setting off on its first order until its fifth trip ends. During that
time, Q, R and T ask before they throw it away. Y goes ahead, and P goes back to just where you
were. Other keys do nothing, and the clock and the gauge wait.

## Records
The game keeps the best tip for each practice order, the best total for each shift, and which shifts
you've won. They're saved as each trip ends, in `~/.shaken-soda-records.json`, or in the file that
`--records` names. Several games can share it. If it can't be read, understood or written, it's left
alone, and the cards say that records aren't being saved. The game then tries once more as it ends.
If that fails after Q or Ctrl-C, a line on standard error names the file and says why, or says that
there's no home folder. The exit code is the same either way.

## What's proved
These hold for the game's state. No proof covers the keys or the screen.

- **Soda.** Sips in the bottle plus sips sprayed is always 24, and so is delivered plus sprayed at
  the end. Only a boost, an eruption, giving up or running out of time costs any.
- **A boost's push** depends only on the gauge's reading, and a higher reading pushes harder. All of
  it is added to the courier's speed, forward and up, and from a roof it's on top of a plain jump.
  An empty bottle gives no push, and no other control gives more than a plain jump. That the speed
  carries the courier forward, and how far, is only tested.
- **A jump** can't be repeated in the air. That's proved for the way up. On the way down, it's only
  tested, and just for a single press of the key.
- **A boost's cost** is 3 sips and a quarter of the gauge's reading, and the last sips take all the
  pressure with them. The next boost has to wait for half a second. One that gives no push is free.
- **The door.** The bottle erupts just when the gauge reads 50 or more, and loses that many percent
  of its soda, rounded up to a sip. Otherwise the customer gets all that's left in it.
- **Pressure.** Running adds 1.2 psi a second, a hard landing adds at least 1, and standing takes
  off 4 a second, as far as the ends of the gauge. Flying, soft landings and the climb out of an
  alley change nothing, and an empty bottle stays at 0. The controls to run, stop and jump don't
  themselves touch the bottle.
- **Movement.** The pressure follows what the courier really did: stand, run, fly, or land at some
  speed. A landing in the street is always hard. A plain jump that ends no lower than it began lands
  softly, but that's only tested.
- **The tip** follows the rules above, including what's added for the show. Only an eruption earns
  that, and a dropped bottle earns nothing. With all else equal, more soda, more time, less pressure
  or no eruption never lowers the tip. But waiting for the gauge costs time, so with just a few
  sips, erupting at once can pay more. The tip can't change once the trip is over.
- **The minute.** A trip starts with 2,400 ticks, at 40 a second. Each tick takes off one, and
  running, stopping, jumping, boosting and ringing leave the clock alone. The trip ends when none
  are left, or earlier by the bell on the doorstep, or by giving up, which always drops the bottle.
  That the ticks keep real time, and stop for a pause, is only tested.
- **The roofs.** The courier stays between the shop and the door, and is never inside a building or
  standing on air. That the roofs' heights match each route's plan is only tested.
- **A shift's total** is the sum of its receipts' tips. Moving on never drops a receipt or counts
  one twice, and a restart clears them all. The goal follows the rule above, and par on every order
  wins.
- **Records** are never lost or lowered by ending a trip or reading the file. When a practice trip
  or a shift ends, its record is at least what you earned, and a win is noted. That the record is no
  more than you earned is only tested. A shift's tips never count as practice, and its first four
  orders record nothing.
- **Saving.** What the game sends to the file has all of its own records, and all that were already
  there. That this gets to the disk, and survives a kill, is only tested.

## What's only tested
- The height and length of jumps, the grace for an early or late one, and which roof a fall leads
  back to.
- That every route can be delivered without an eruption.
- All 9,999 shifts, by test/every_shift.stet: that no two routes are the same, that each has its
  number of signs, that a clean run on first ticks earns its par in 30 to 50 seconds, and that clean
  runs on last ticks win, if they're all the same number of columns early. For each shape of alley,
  it tries the jumps and boosts where there's least room. Earning par by real keys is tested on
  shift 42, and on order 1 of shift 214.
- The BOOST signs, as read from the picture: their readings, their colors and their orange strips,
  and that a boost with either foot on a strip gets across at the lowest reading that's green.
- That the roofs are drawn where they are, and that the meters and the receipt show the true gauge,
  soda, time and tip.
- That the lines on a receipt add up to its tip, and that the longest receipt fits 80 by 24.
- The keys, the pause, the cards and the summary, and that a shift which is lost isn't counted as
  won.
- That no single key but Ctrl-C throws away a shift that's under way, and that backing out of the
  question changes nothing.
- That an arrow which comes in pieces is still that arrow, and that no other key is lost to it.
- The records file: two games at once, kills, power cuts, a failing disk, a damaged file, and the
  last try as the game ends.

## What's checked at run time
That a clean run of a shift's route, on first ticks, earns its par in 30 to 50 seconds, as the route
is drawn. One that fails is drawn again. That a town has room for the courier short of the door, as
each trip starts; that there's a roof to climb back to after a fall; and any index or arithmetic
that the compiler couldn't prove safe.

## The code
| In src/ | What it has |
|-|-|
| bottle, tip | The soda, the pressure and the pay |
| town, routes, courier | The roofs, and moving over them |
| delivery | One trip, which ties those to the clock |
| shift, bookings | Five orders, their customers, the total and the goal |
| planner, alleys, clean_run | Drawing a shift's routes, and their pars |
| records, record_file | The best tips and totals, and saving them |
| app, splashes | The current order and the flying drops |
| view, arrows, dashboard, cards | The keys, and the text on the screen |
| scene, art, picture | The pixels |
