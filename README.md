# Shaken Soda Delivery

Shaken Soda Delivery is a game for the terminal. You're a courier with one minute to carry a bottle
of soda over the rooftops, and you play for the biggest tip. Running and hard landings build
pressure in the bottle. You can spend that pressure, and some of the customer's drink, to blast
across a gap. But if there's too much left at the door, the bottle erupts.

To build the game and start it, run these commands in this folder:

    stet build
    tmp/main

It looks best with 256 colors, in a terminal of 80 by 24 or larger.

## Playing an order
The game opens on the first of three practice orders, each harder than the last. A card names the
customer, and the clock starts when you press → to set off. The top of the screen shows the pressure
gauge, your 24 sips of soda and the seconds left. The bottom line names the keys that matter now.

| Key | What it does |
|-|-|
| → or D, ← or A | Run. You keep running without holding the key. |
| ↓ or S | Stand still. |
| Space, ↑ or W | Jump. |
| B | Boost. From a roof, this jumps too. |
| Enter | Ring the bell, when you're on the doorstep. |
| P | Pause, or carry on. |
| R | Start again. |
| N | Take the next order. To give up a trip for it, pause first. |
| T | Take a shift that's picked by chance, unless the clock is running. |
| Q | Quit. Ctrl-C always quits at once. |

An arrow does nothing while Shift or Ctrl is held.

**Run to the right, and jump the alleys and the chimneys.** A fall into an alley costs time and
shakes the bottle, but you lose no soda.

**Boost where there's a BOOST sign,** since no plain jump crosses that alley. A boost costs 3 sips,
and pushes you up and the way you're facing, as hard as the gauge is high. The sign gives a reading
that will get you across, if you run and press B with a foot on the orange strip. It turns from
yellow to green once the gauge reads that much. Far more can carry you past the next roof.

**At the door, watch the gauge before you ring.** If it reads 50 psi or more, the bottle erupts.
That many percent of the soda is lost, and the tip is halved. Standing still lets the pressure
settle, so it can pay to wait.

Each sip that you deliver earns 10 cents, plus a cent for each second left. For example, the first
order has two signs, which leaves you 18 sips. If you ring at 47 psi with 26 seconds left, each sip
earns 36 cents, and your tip is $6.48.

If a halved tip is under $1.00, the soaked customer makes it up to $1.00 "for the show", even with
no soda left to drink. But if the same bottle would have earned less than $1.00 at that moment
without erupting, the tip is made up to just that. What's added is part of the tip, in shifts and
records too. Waiting costs time, so with just a few sips, erupting at once can pay more. A dropped
bottle hasn't erupted, and earns nothing.

## Playing a shift
A shift is five orders in a row, with one BOOST sign on the first and five on the last. Shifts are
numbered 1 to 9999, and a number always gives the same routes, so friends can compare totals. Press
T for one that's picked by chance, or choose one as you start the game:

    tmp/main --shift 42

Each order has a par, which is the tip for a clean run. A clean run never stops before the doorstep,
finds every sign green, boosts just at the signs, never falls, and rings as soon as it's safe. Your
goal is nine tenths of the five pars, rounded down to a cent, and a total that reaches it wins. The
pars of shift 42 add up to $23.04, so you need $20.73.

You get one try at each order. N on a receipt moves on, and N from a pause gives the order up, which
drops the bottle. R starts the whole shift again, unless the clock is running. After the fifth
receipt comes a summary, and from there N returns to practice.

A shift is under way from setting off on its first order until its fifth trip ends. During that
time, Q, R and T ask before they throw it away. Y goes ahead, and the shift records nothing. P goes
back to just where you were. Other keys do nothing, and the clock and the gauge wait.

Par takes good timing. The courier spends one or two ticks of 25 ms in each column of the screen,
and par is set by taking off on the first. A tick later can earn a little less, or find a sign
yellow, but the goal leaves room for that.

## Records
The game keeps your best tip for each practice order, your best total for each shift, and which
shifts you've won. They're saved as each trip ends, before its receipt shows. They go in
`~/.shaken-soda-records.json`, unless you name another file with `--records`, and several games can
share one file.

If the file can't be read, understood or written, it's left alone, and the cards say that records
aren't being saved. The game then tries once more as it ends. If that fails after Q or Ctrl-C, a
line on standard error names the file and says why, or says that there's no home folder. The exit
code is the same either way.

## Limits
- The signs need color to turn green.
- The clock counts the game's ticks, so on a terminal that can't keep up, the whole game slows down.
- A slow link can break up an arrow that's in an unusual form. Most terminals send an arrow as Esc,
  `[` and a capital A, B, C or D. With no other key between them, those are one arrow, however far
  apart they come. The bytes of any other form, such as Esc `O` `B`, have to come within 50 ms of
  each other. Otherwise the last letter may be read as a key of its own, and a B boosts. That can
  happen with Shift or Ctrl held too.

## What's proved
The compiler proves these rules about the game's state. No proof covers the keys or what's drawn.

- **Soda.** Sips in the bottle plus sips sprayed is always 24, and so is delivered plus sprayed at
  the end. Only a boost, an eruption, giving up or running out of time costs any.
- **A boost's push** depends only on the gauge's reading, and a higher reading pushes harder. All of
  it is added to the courier's speed, forward and up, and from a roof it's on top of a plain jump.
  An empty bottle gives no push, and no other control gives more than a plain jump.
- **A boost's cost** is 3 sips and a quarter of the gauge's reading, and the last sips take all the
  pressure with them. The next boost has to wait for half a second. One that gives no push, as at 0
  psi, is free.
- **A jump** can't be repeated on the way up.
- **The door.** The bottle erupts just when the gauge reads 50 or more, and loses that many percent
  of its soda, rounded up to a sip. Otherwise the customer gets all that's left in it.
- **Pressure.** Running adds 1.2 psi a second, a hard landing adds at least 1, and standing takes
  off 4 a second, as far as the ends of the gauge. Flying, soft landings and the climb out of an
  alley change nothing, and an empty bottle stays at 0. The controls to run, stop and jump don't
  themselves touch the bottle.
- **Movement.** The pressure follows what the courier really did, which is to stand, run, fly, or
  land at some speed. A landing in the street is always hard.
- **The tip** follows the rules above, including what's added for the show. Only an eruption earns
  that, and a dropped bottle earns nothing. With all else equal, more soda, more time, less pressure
  or no eruption never lowers the tip. The tip can't change once the trip is over.
- **The minute.** A trip starts with 2,400 ticks, at 40 a second. Each tick takes off one, and
  running, stopping, jumping, boosting and ringing leave the clock alone. The trip ends when none
  are left, or earlier by the bell on the doorstep, or by giving up, which always drops the bottle.
- **The roofs.** The courier stays between the shop and the door, and is never inside a building or
  standing on air.
- **A shift's total** is the sum of its receipts' tips. Moving on never drops a receipt or counts
  one twice, and a restart clears them all. The goal follows the rule above, and par on every order
  wins.
- **Records** are never lost or lowered by ending a trip or reading the file. When a practice trip
  or a shift ends, its record is at least what you earned, and a win is noted. A shift's tips never
  count as practice, and its first four orders record nothing.
- **Saving.** What the game sends to the file has all of its own records, and all that were already
  there.

## What's only tested
- **Jumps and boosts.** Tests cover the height and the length of jumps, the grace for an early or a
  late one, and how far forward a boost carries the courier. They check that one or two presses on
  the way down give no second jump, and that a plain jump which ends no lower than it began lands
  softly.
- **Routes.** Tests check that the roofs' heights match their plans, which roof a fall leads back
  to, and that every route can be delivered without an eruption.
- **All 9,999 shifts.** test/every_shift.stet checks that no two routes are the same, that each has
  its number of signs, and that no route, par or goal has changed. It checks that a clean run on
  first ticks earns its par in 30 to 50 seconds, and that clean runs on last ticks win, if they're
  all the same number of columns early. For each shape of alley, it tries the jumps and boosts where
  there's least room. Earning par by real keys is tested on shift 42, and on order 1 of shift 214.
- **The BOOST signs.** Tests read their readings, colors and orange strips from the picture. They
  check that a boost with either foot on a strip gets across at the lowest reading that's green.
- **What's drawn.** Tests check that the roofs are drawn where they are, and that the meters and the
  receipt show the true gauge, soda, time and tip. They check that the lines on a receipt add up to
  its tip, and that the longest receipt fits 80 by 24.
- **The keys and the clock.** Tests cover the keys, the cards and the summary. They check that the
  ticks keep real time and stop for a pause, that an arrow which comes in pieces is still that
  arrow, and that no other key is lost to it.
- **The question.** Tests check that no single key but Ctrl-C throws away a shift that's under way,
  and that backing out changes nothing.
- **Records.** Tests check that a record is no more than you earned, that a lost shift isn't counted
  as won, and that a save gets to the disk. They try two games at once, kills, power cuts, a failing
  disk, a damaged file, and the last try as the game ends.

## What's checked at run time
As a shift's route is drawn, the game checks that a clean run on first ticks earns its par in 30 to
50 seconds, and draws another route if it doesn't. As each trip starts, it checks that the town has
room for the courier short of the door. It also checks that there's a roof to climb back to after a
fall, and any index or arithmetic that the compiler couldn't prove safe.

## The code
`stet prove` proves the claims, and `stet test --scripts` runs the tests. NOTES.md has the rules
that must always hold, and the smaller ones that this page leaves out.

| In src/ | What it has |
|-|-|
| bottle, tip | The soda, the pressure and the pay |
| town, routes, courier | The roofs, and moving over them |
| delivery | One trip, which ties those to the clock |
| shift, bookings | Five orders, their customers, the total and the goal |
| planner, alleys, clean_run | Drawing a shift's routes, and their pars |
| records, record_book, record_file | The best tips and totals, how saving them stands, and their file |
| app | The current order, which screen is up, and the moves between screens |
| ending, splashes | The animation at the end of a trip, and the flying drops |
| view, arrows, dashboard, cards | The keys, and the text on the screen |
| scene, art, picture | The pixels |
| main | The command line, the terminal, and when to save |

A module's tests are in the .tests file of the same name. The tests in par, question and whole_games
span several modules. The other .tests files hold helpers that tests share.

| In src/ | What it gives a test |
|-|-|
| game.tests | A game to play by its keys, with no terminal |
| machine.tests | A simulated machine that runs the whole program |
| autopilot.tests | A player who does what the signs say |
| card_reader.tests, screenshot.tests | The values on a card, and the pixels and their colors |
