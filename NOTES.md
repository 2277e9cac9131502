# Notes

## Open questions about the spec
- **What is wrong with a floor joint?** The spec lists joints as input, and gives no rule. Here, pipe
  that touches a joint is a fault, unless the plan marks a sleeve there.
- **And with a fixed cabinet?** Here, pipe under one is a fault, and its floor is never cold.
- **How far from a pipe is cold, and how long is too long?** The spec gives no figures, and they
  depend on the pipe and the floor, so each plan has to state them.
- **Is touching a crossing?** Here it is, as is running along the same line. Only the ends of loops
  may share a point, at the manifold (the spec's distribution point).
- **May pipe pass through a wall?** Here it may, since outlines have no doors and a loop has to reach
  its room.

## Rules that must always hold
1. Every place where my loops cross or touch, themselves or each other, is reported, however fine
   the miss, and no crossing is reported where there's none.
2. If the pipe, with its corners rounded, runs where someone will drill, I'm told.
3. No bend that's tighter than the pipe allows gets through.
4. A loop's length is all of its pipe, from the manifold and back.
5. Floor that I marked as unheated is never called cold.
6. Pipe beyond a wall never makes cold floor look warm.
7. A plan only passes if all of it was understood and no fault was found.
