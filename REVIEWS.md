# Reviews

## 2027-01-07, after `resume` was added (1c6474c)
All of this was run on the built broker. The bugs use the default options, and T is an hour ahead.

### Bugs, worst first

**1. A `resume` that arrives late on an abandoned connection cuts off the robot's new one.** This is
a robot that roams twice in quick succession, with its first `resume` held up in the network.
1. A sends `hello 1` and `plan 0,0@T`.
2. B connects, and its first line is delayed.
3. C connects, sends `resume 1` and gets `welcome`, then sends `plan 1,0@T` and gets `ok`.
4. B's `resume 1` now arrives, and B closes.

C should stay connected: "Once I've resumed, nothing that happens to my old connection makes me lost
or ends my new one" (NOTES.md, rule 10). But C gets `bye replaced`, and robot 1 becomes an obstacle.
If B also had `plan 0,0@T` behind its `resume`, that stale plan replaces the newer one. Robot 2's
`book 0 1,0@T` then gets `booked 1,0@T`, in the cell where robot 1 stands. Each happened 5 times
of 5. I take B to be an old connection, and not one of two that resume "at once", since it was
opened before C and its line came after C's `welcome`.

**2. When hundreds of robots with crossing routes resume together, many are announced as lost.** The
floors are described below. Each robot stops writing on its old link, leaves it open, and sends
`resume` on a new one right away, about 9 s before the old one would time out. The ticket says that
the `welcome` doesn't wait for the timeout and the others see no change, even on a full floor.
README.md allows 1 GB for a full floor that roams at once. But this happened:

| Robots, and floor | Resuming | `STET_MEMORY` | Time for all | Reset with no `welcome` | Announced as obstacles |
|-|-|-|-|-|-|
| 500 in one aisle | 500 | 1GB | 29 s | 211 | 422 |
| 500 in one aisle | 500 | unset | 30 s | 31 | 279 |
| 1,000 on 100 × 100 | 1,000 | 1GB | 43 s | 461 | 467 |
| 2,000 on 300 × 300 | 500 | unset | 18 s | 0 | 51 |
| 2,000 on 300 × 300 | 2,000 | 1GB | 133 s | 1,562 | 1,995 |

Old links got `bye silent` while their robots' `resume` lines were still unanswered. At 1 GB the log
also has panics, "the shared state can't grow", though every plan had been accepted and the broker
was using 200 to 500 MB beforehand. Nobody was lost with 300 in one aisle (6.5 s) or with 500 on
100 × 100 (5.5 s). With 700 there, one run lost 73 and another lost none.

**3. Losing half of a full floor cuts off the healthy half.** There are 1,999 robots on 300 × 300,
with `STET_MEMORY=1GB`, and 1,000 close their connections at once. The other 999 keep pinging and
reading, so they should be sent the obstacles and stay connected. All 999 were reset with no `bye`,
having heard of only 194 obstacles between them. The log counts about 300 stopped tasks, and those
that it names ran out of memory. A `ping` from a robot with no plan waited 52 s. With no memory
limit, 228 were reset, which may be the write timeout, since one process read for all the robots.
Losing 300 cut off nobody, and held up a `ping` for 17 s. Each of these was run once.

**The floors.** Every robot pings once a second, reads all that it's sent, and has a plan of 1,000
steps, a second apart from T. In one aisle, all drive from 100,100 to 1099,100. On W × W, each goes
between random cells whose x is a multiple of 4, and changes x along whichever of the rows 0, W/2
and W-1 makes the shortest trip. That's heavy traffic: the robot that I counted had conflicts with
most of the others. The machine had 4 cores and 24 GB. The aisle's rows were run alone, and most of
the others beside one or two more runs.

### For the owner to decide
- **A robot that misses its `booked` reply can have another booked into its cell.** Robot 1 is parked
  in 0,0, sends `book 0 0,0@NOW 1,0@NOW+1000`, and doesn't get the reply, so it stays there. Four
  seconds later, robot 2's booking of 0,0 is accepted, with no notice. Nothing can warn it until
  robot 1 times out or sends a plan. README.md's limits don't mention this.
- **Anyone who can reach the port can resume as a robot and replace its plan, or `leave`.** Its
  neighbors are then sent `clear` while it's still on the floor. The ticket accepts having no
  sign-in, but the limits only speak of cutting off the connection.

### Tried, with nothing wrong
- 4,800 random plans, leaves, losses, hellos and resumes by six robots, with gaps of 0, 1 ms and 2 s.
  After each, every robot's notices matched a separate model, and none was sent twice.
- 2, 10 and 200 connections resuming one id at once. Exactly one was left, and a neighbor heard
  nothing.
- Closing or resetting the old link right behind the `resume`, and writing to it after the `welcome`.
- Resuming past 200 slowed plans that end in a plan, a `leave`, a `book`, a refused plan or half a
  line.
- A `resume` while the broker is paused for longer than the timeout, and one during a shutdown.
- Ids at and past the limits, with signs, zeros or other digits, tabs, CR LF, and a line of 32 KB and
  one a byte longer.
