# Notes

## Open questions
- **Does a robot need to prove who it is?** The spec names no accounts, so anyone who can reach the
  port can speak for a robot that isn't connected, or fill the floor with lost ones. The broker
  belongs on the robots' own network.
- **Does a robot follow a plan once it has sent it, or only after `ok`?** The broker takes it to be
  at once. If robots wait, one that's lost just then is still on its old route, and its obstacle
  would have to cover both.
- **Is a robot lost if all of its plans are refused?** It isn't, since it's not silent. So its
  neighbors go on trusting its last accepted plan, though it may have left it. The broker could
  count only pings and accepted plans against the timeout.
- **Should a robot confirm its notices?** It doesn't, so one that pings but has stopped reading is
  only lost once its socket is full, which may take very long. Until then it's for the robot to
  notice that it gets no `pong`.
- **May the broker skip a plan when a newer one is waiting?** It doesn't, so if a robot keeps
  sending over 20 a second, its neighbors hear of them later and later.
- **Should obstacles outlive a restart of the broker?** The spec saves nothing, so they don't. Live
  robots publish again when they reconnect, but one that's still lost is forgotten.
- **Does a lost robot stop, or drive on?** The spec doesn't say, so the broker allows for both, and
  blocks all that was left of its plan. If robots are known to brake, that could be much shorter.
- **Should a `ping` say when it was sent?** It doesn't, so the broker goes by its arrival. If the
  network holds one up for longer than the gap, and the robot stops meanwhile, its obstacle can
  begin too far along its route.
- **Are neighboring cells "close"?** They're taken not to be, since robots in parallel lanes would
  then always hear each other. A robot is taken to fit in one cell, and never to move diagonally.

## Rules that must always hold
1. I'm told about every robot that would share a cell with me, meet me head-on or pass through a
   cell just before or after me, and I'm sent that stretch of its route.
2. I hear nothing of a robot whose plan doesn't come close to mine.
3. If I'm told about another robot, it's told about me.
4. Swapping cells with another robot is a conflict, though we're never in one cell at one moment.
5. A new plan withdraws exactly the conflicts that no longer exist.
6. If a robot disconnects, every cell where it might be is an obstacle, until it says where it is.

## Other rules
- A conflict is between two robots, however many times they meet. It's named for the worst meeting:
  `swap`, then `shared`, then `following`. Its stretch skips the way between meetings.
- A swap is two moves across the same edge, in opposite directions, at most the gap apart.
- Time alone never withdraws a conflict or an obstacle. Only a change to one of the routes does.
- An obstacle begins at the cell where the robot was to be one gap before its last `ping` or
  accepted plan. It holds each cell from the planned arrival there, with no end.
- A `ping` or a plan counts from when the broker last saw no line waiting from that robot. It looks
  four times a second, unless it's held up. A line that comes right behind the `hello` counts from
  the broker's start. All that can only lengthen an obstacle.
- An obstacle is sent only to robots whose routes come close to it. A lost robot can't be told of
  them, so it's told when it comes back, before its `welcome`.
- An obstacle doesn't shrink if its robot comes back, pings and is lost again without a new plan.
- A robot with no plan is told nothing, and leaves no obstacle.
- An id that's connected can't be taken over. After a dead link, a robot may get `id-in-use` until
  the timeout has passed.
- Once the broker is shutting down, it announces no more obstacles.
- There's room for 2,000 robots, counting lost ones, and a lost one can always come back.
- A line can have 32 KB.
- After a burst of 50 plans, a robot's plans are slowed to 20 a second, even if it reconnects. Each
  is still run and answered.
- If a robot is lost with lines unanswered, its last `plan` or `leave` still takes effect.
- A robot is sent no more, and is disconnected, once 4 MB of its unsent notices have been replaced
  by later ones. The latest about each robot doesn't count.
