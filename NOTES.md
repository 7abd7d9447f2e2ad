# Notes

## Open questions about the spec
- **What happens to the soda when the minute runs out?** The spec says that delivered plus sprayed
  is always the starting amount, so none may be left over. Here, a courier who is on the doorstep
  still delivers. Anywhere else the bottle is dropped, and all that's in it counts as sprayed.
- **What does a lighter bottle do?** It can't change a boost, which the gauge decides. Here it
  makes the courier run a little faster and jump a little higher.
- **Should a BOOST sign warn of too much pressure?** Here it's green from its reading up, which
  means that the boost won't fall short. With about 40 psi too many, a courier who keeps running can
  fly over the whole of the next roof, and into the alley after it. The soonest is at 69 psi, at the
  third order's BOOST 25. The climb back is then to the roof that was flown over.
- **Should a boost just before a landing wait for it, as a jump does?** Here it fires at once. If it
  doesn't stop the fall, the landing ends the push, so 3 sips can buy less than 2 pixels.
- **Should the minute be real time on a terminal that can't keep up?** Here the clock slows with the
  game, which gives the player longer. At 80 by 24 the game draws about 85 KB a second.
- **Does it have to be playable with fewer than 256 colors?** With 16, some of the second order's
  walls match the town behind them. With none, the orange strip can't be seen, and a sign doesn't
  turn green.

## Rules that must always hold
1. Every sip is accounted for: what I deliver plus what I spray is what I started with.
2. The gauge doesn't lie about a boost: the same reading gives the same push, and a higher reading
   gives a stronger one.
3. The gauge doesn't lie about the door: the bottle erupts if it reads in the red, and only then.
4. An empty bottle gives me no thrust.
5. Running and hard landings raise the pressure, and standing still lets it settle.
6. Being quicker, bringing more soda or avoiding an eruption never lowers my tip.
7. I get one minute, and every route can be delivered in it without an eruption.

## Other rules
- The clock starts when the player sets off with →, D, Space or Enter. It counts the game's 40 ticks
  a second, so on a terminal that can't keep up, the whole game slows down with it. The seconds left
  are rounded up, on the screen and in the tip.
- The gauge starts at 10 psi and stops at 100. The bottle never bursts on the way.
- Running adds 1.2 psi a second. Standing, even when held up by a wall, takes off 4. A plain
  jump that ends no lower than it began is a soft landing, and adds nothing.
- A boost lets out a quarter of the pressure. It pushes up and the way the courier is facing, and
  can be used in the air, at most once each half second. At 0 psi it does nothing and costs nothing.
- An empty bottle has no pressure, so it can't erupt. It earns no tip.
- An eruption's loss is rounded up to a whole sip, and the halved tip down to a cent.
- A hard landing adds at least 1 psi, and more the faster it is.
- A fall into an alley is a hard landing, however low the roof. After 1.5 seconds the courier is
  back at the start of the roof before that alley, standing still. No soda is lost.
- The courier scrambles onto a ledge that was missed by up to 1.5 pixels, and lands there at the
  speed at which it was caught.
- A jump counts up to a tenth of a second after the edge of a roof or before a landing.
- The best tip for each order lasts until the program ends. Nothing is saved.
