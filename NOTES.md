# Notes

## Rules that must always hold
These are in a robot's words.

1. I'm told about every robot that would share a cell with me, swap cells with me or pass through a
   cell just before or after me, and I'm sent that stretch of its route. I hear of no other robot.
2. If I'm told about another robot, it's told about me.
3. A new plan withdraws exactly the conflicts that no longer exist.
4. I'm lost if I'm gone or silent, and every cell where I might be is then an obstacle, until I say
   where I am. A merely busy broker never cuts me off while I ping and read.
5. At the moment that it's accepted, my booking conflicts with no robot and no obstacle, even if
   others are booking at once. It never changes another robot's route.
6. I'm never made to wait, or told that I'm blocked, when a clear timetable would do better.
7. Once I'm welcomed, only a `resume` on a newer connection takes over. No `hello` and no older
   connection makes me lost, ends my connection or changes my route.
8. I'm told `kept` exactly when my plan stands.

## Other rules
**Conflicts**
- A conflict is between two robots, however many times they meet. It's named for the worst meeting:
  `swap`, then `shared`, then `following`.
- A swap is two moves across the same edge, in opposite directions, at most the gap apart.
- Time alone never withdraws a conflict or an obstacle. Only a change to one of the routes does.
- A robot with no plan is told nothing, and leaves no obstacle.

**Obstacles**
- An obstacle holds each of its cells from the planned arrival there, with no end.
- A robot was last heard at its last `ping`, accepted plan or accepted booking. A `resume` doesn't
  count, since it doesn't say that the robot kept to its plan.
- Each of those counts from when the broker last saw no line waiting from that robot. It looks four
  times a second, unless it's held up. A plan or a booking that comes right behind the greeting
  counts from the broker's start, and a `ping` there doesn't count. All that can only lengthen an
  obstacle.
- An obstacle doesn't shrink if its robot comes back, pings and is lost again without a new plan.
- If a robot is lost with lines unanswered, its last `plan` or `leave` still takes effect. A `book`
  that the broker hadn't begun on is dropped.
- A loss that's waiting for memory is tried again four times a second, and when that robot greets.
- Once the broker is shutting down, it announces no more obstacles.

**Connections**
- A lost robot that says `hello` is sent its conflicts and obstacles before its `welcome`.
- After a dead link, `hello` may get `id-in-use` until the timeout has passed.
- A connection whose `resume` is read before a newer one is welcomed is welcomed first, and then
  replaced. One that's still in line when the newer one has waited its second only gets
  `bye replaced`.
- A connection that's lost or replaced while its socket is full is reset, with no `bye`. One that's
  replaced first gets 100 ms to finish what it's being sent.
- Part of a line doesn't break a silence.
- When many robots plan, resume or come back at once, each waits while the notices of those ahead of
  it are written, though never for another's full socket. One whose plan is waiting is still sent
  notices.

**Bookings**
- A booking takes its turn, and is checked for memory, before the broker looks at whether the robot
  is parked. So `not-parked` uses up a turn, and `out-of-memory` comes before it. A line that's
  refused for its WAIT or its steps uses up none.
- A robot is parked once its plan's last move is due. Being in that cell earlier, as at the start of
  a round trip, doesn't count.
- A booking's first cell has to be clear up to the broker's clock, even if the steps left it sooner.
- A booking is blocked at a cell that it could only enter after the last time that a plan can have.
