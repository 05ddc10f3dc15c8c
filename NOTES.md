# Notes

## Open questions
- **Does a robot need to prove who it is?** The spec names no accounts, so anyone who can reach the
  port can speak for a robot that isn't connected. The broker belongs on the robots' own network.
- **Should obstacles outlive a restart of the broker?** The spec saves nothing, so they don't. Live
  robots publish again when they reconnect, but one that's still lost is forgotten.
- **Does a lost robot stop, or drive on?** The spec doesn't say, so the broker allows for both, and
  blocks all that was left of its plan. If robots are known to brake, that could be much shorter.
- **Are neighboring cells "close"?** They're taken not to be, since robots in parallel lanes would
  then always hear each other. A robot is taken to fit in one cell, and never to move diagonally.

## Rules that must always hold
1. I'm told about every robot that would share a cell with me, meet me head-on or pass through a
   cell just before or after me, and I'm sent that stretch of its route.
2. I hear nothing of a robot whose plan doesn't come close to mine.
3. If I'm told about another robot, it's told about me.
4. Swapping cells with another robot is a conflict, though we're never in one cell at one moment.
5. A new plan withdraws exactly the conflicts that no longer exist.
6. If a robot disconnects, every cell where it might be is an obstacle, until it says where it is.
