# Notes

## Open questions about the spec
- **What happens to the soda when the minute runs out?** The spec says that delivered plus sprayed
  is always the starting amount, so none may be left over. Here, a courier who is on the doorstep
  still delivers. Anywhere else the bottle is dropped, and all that's in it counts as sprayed.
- **What does a lighter bottle do?** It can't change a boost, which the gauge decides. Here it
  makes the courier run a little faster and jump a little higher.

## Rules that must always hold
1. Every sip is accounted for: what I deliver plus what I spray is what I started with.
2. The gauge doesn't lie about a boost: the same reading gives the same push, and a higher reading
   gives a stronger one.
3. The gauge doesn't lie about the door: the bottle erupts if it reads in the red, and only then.
4. An empty bottle gives me no thrust.
5. Running and hard landings raise the pressure, and standing still lets it settle.
6. Being quicker, bringing more soda or avoiding an eruption never lowers my tip.
7. I get one minute, and every route can be delivered in it without an eruption.
