# Notes

## Open questions
- A robot is to be lost and able to come back "however short memory is". Above 75% of the memory
  limit, the runtime lets nothing be added to the state. So I took that to allow a delay: the loss
  and the robot's return wait until some memory is free, and nobody is booked meanwhile.
- How slow is "a trickle"? I kept the old measure: one batch of notices keeps the broker waiting for
  a whole timeout. A large batch can do that to a robot that reads hundreds of KB a second.

## Rules that must always hold
1. I'm told about every robot that would share a cell with me, meet me head-on or pass through a
   cell just before or after me, and I'm sent that stretch of its route.
2. I hear nothing of a robot whose plan doesn't come close to mine.
3. If I'm told about another robot, it's told about me.
4. Swapping cells with another robot is a conflict, though we're never in one cell at one moment.
5. A new plan withdraws exactly the conflicts that no longer exist.
6. If a robot disconnects, every cell where it might be is an obstacle, until it says where it is.
7. At the moment that it's accepted, my booking conflicts with no robot and no obstacle, even if
   others are booking at once.
8. I'm never made to wait, or told that I'm blocked, when a clear timetable would do better.
9. A booking never changes another robot's route.
10. Once I'm welcomed, no older connection makes me lost, ends mine or changes my route.
11. A `hello` never takes over a connected robot.
12. I'm told `kept` exactly when my plan stands.
13. I'm lost if I'm gone or silent, but never cut off by a merely busy broker while I ping and read.

## Other rules
- A conflict is between two robots, however many times they meet. It's named for the worst meeting:
  `swap`, then `shared`, then `following`. Its stretch skips the way between meetings.
- A swap is two moves across the same edge, in opposite directions, at most the gap apart.
- Time alone never withdraws a conflict or an obstacle. Only a change to one of the routes does.
- An obstacle begins at the cell where the robot was to be one gap before its last `ping`,
  accepted plan or accepted booking. It holds each cell from the planned arrival there, with no end.
  A `resume` isn't one of those, since it doesn't say that the robot kept to its plan.
- Each of those counts from when the broker last saw no line waiting from that robot. It looks four
  times a second, unless it's held up. A plan or a booking that comes right behind the greeting
  counts from the broker's start, and a `ping` there doesn't count. All that can only lengthen an
  obstacle.
- An obstacle is sent only to robots whose routes come close to it. A lost robot can't be told of
  them, so it's told when it comes back, before its `welcome`.
- An obstacle doesn't shrink if its robot comes back, pings and is lost again without a new plan.
- A robot with no plan is told nothing, and leaves no obstacle.
- Only `resume` takes over an id that's connected. After a dead link, `hello` may get `id-in-use`
  until the timeout has passed.
- A robot that resumes is sent all of its conflicts and obstacles again, before its `welcome`.
- If the old connection has lines unanswered, its last `plan` or `leave` takes effect before the
  `welcome`, as it would at a loss. The `welcome` waits a second at most for that, not counting the
  time that the broker is busy.
- An old connection whose socket is full gets 100 ms to finish what it's being sent. After that it's
  reset, with no `bye replaced`.
- A connection whose `resume` is read before a newer one is welcomed is welcomed first, and then
  replaced. One that's still in line when the newer one has waited its second only gets
  `bye replaced`.
- If there's no memory to announce a loss, it's tried again four times a second, and when that robot
  greets. Until it has gone through, every booking gets `out-of-memory`.
- Once the broker is shutting down, it announces no more obstacles.
- There's room for 2,000 robots, counting lost ones, and a lost one can always come back.
- A line can have 32 KB. Part of one doesn't break a silence.
- A robot that's lost while its socket is full is reset, with no `bye`.
- After a burst of 50, a robot's plans and bookings are slowed to 20 a second between them, even if
  it reconnects or resumes. Each is still run and answered, unless its connection ends first.
- When many robots plan, resume or come back at once, each waits while the notices of those ahead of
  it are written, though never for another's full socket. One whose plan is waiting is still sent
  notices.
- A booking takes its turn, and is checked for memory, before the broker looks at whether the robot
  is parked. So `not-parked` uses up a turn, and `out-of-memory` comes before it.
- A robot is parked once its plan's last move is due. Being in that cell earlier, as at the start of
  a round trip, doesn't count.
- A booking's first cell has to be clear up to the broker's clock, even if the steps left it sooner.
- A booking is blocked at a cell that it could only enter after the last time that a plan can have.
- If a robot is lost with lines unanswered, its last `plan` or `leave` still takes effect. A `book`
  that the broker hadn't begun on is dropped.
- A robot is sent no more, and is disconnected, once 4 MB of its unsent notices have been replaced
  by later ones. The latest about each robot doesn't count.
