# Shaken Soda Delivery

A game for the terminal. Carry 24 sips of soda over the rooftops in one minute. Running and hard
landings build pressure, and standing still lets it settle. Loosen the cap to blast across a gap, at
the cost of some of the customer's drink. There are three orders, each harder than the last.

    stet build
    tmp/main

It looks best with 256 colors, at 80 by 24 or larger.

| Key | What it does |
|-|-|
| → or D, ← or A | Run. You keep running without holding the key |
| ↓ or S | Stand still |
| Space, ↑ or W | Jump |
| B | Boost: 3 sips for a push that's as strong as the gauge is high. From a roof, it jumps too |
| Enter | Ring the bell, on the doorstep |
| P, R, Q | Pause, restart, quit |
| N | Take the next order, except in the middle of a run |

A BOOST sign gives a reading that will get you across, if you run and press B on the orange strip.

Each sip that you deliver earns 10 cents, plus a cent for each second left. If the gauge reads 50
psi or more when the bottle is opened, it erupts: that many percent of the soda is lost, and the tip
is halved. So at the door, it can pay to wait.

## What's proved
- Sips in the bottle plus sips sprayed is always 24, and so is delivered plus sprayed at the end.
- A boost's push depends only on the gauge's reading, and a higher reading pushes harder. It always
  costs soda, and an empty bottle gives none.
- The bottle erupts just when the gauge reads 50 or more. Otherwise the customer gets all that's
  left in it.
- Running and hard landings raise the pressure, unless it's at the top or the bottle is empty, and
  standing lowers it until the gauge reads 0. Telling which of those the courier did is only tested.
- The tip follows the formula above. More soda, more time or no eruption never lowers it.
- A trip ends within 60 seconds of the game's clock. That this keeps real time is only tested.
- No step leaves the courier's feet below the roof under them. The roofs' heights are only tested.

## What's only tested
The jumps, falls and the doorstep; that every route can be delivered without an eruption; that the
signs are right; the keys; and that the screen shows the true gauge, soda and tip. Indexes and
arithmetic that the compiler couldn't prove safe are checked at run time.

## The code
| In src/ | What it has |
|-|-|
| bottle, tip | The soda, the pressure and the pay |
| town, routes, courier | The roofs, and moving over them |
| delivery | One trip, which ties those to the clock |
| app, splashes | The current order, the best tips and the flying drops |
| view, dashboard, cards | The keys, and the text on the screen |
| scene, art, picture | The pixels |
