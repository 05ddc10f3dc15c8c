# Reviews
Each finding below has since been fixed, or is among the limits in README.md.

## 2027-01-07, after `resume` was added (1c6474c)
All of this was run on the built broker. The bugs use the default options, and T is an hour ahead.

### Bugs, worst first

**1. A `resume` that arrives late on an abandoned connection cuts off the robot's new one.** This is
a robot that roams twice in quick succession, with its first `resume` held up in the network.
1. A sends `hello 1` and `plan 0,0@T`.
2. B connects, and its first line is delayed.
3. C connects, sends `resume 1` and gets `welcome`, then sends `plan 1,0@T` and gets `ok`.
4. B's `resume 1` now arrives, and B closes.

C should stay connected: "Once I've resumed, nothing that happens to my old connection makes me lost
or ends my new one" (NOTES.md, rule 10). But C gets `bye replaced`, and robot 1 becomes an obstacle.
If B also had `plan 0,0@T` behind its `resume`, that stale plan replaces the newer one. Robot 2's
`book 0 1,0@T` then gets `booked 1,0@T`, in the cell where robot 1 stands. Each happened 5 times
of 5. I take B to be an old connection, and not one of two that resume "at once", since it was
opened before C and its line came after C's `welcome`.

**2. When hundreds of robots with crossing routes resume together, many are announced as lost.** The
floors are described below. Each robot stops writing on its old link, leaves it open, and sends
`resume` on a new one right away, about 9 s before the old one would time out. The ticket says that
the `welcome` doesn't wait for the timeout and the others see no change, even on a full floor.
README.md allows 1 GB for a full floor that roams at once. But this happened:

| Robots, and floor | Resuming | `STET_MEMORY` | Time for all | Reset with no `welcome` | Announced as obstacles |
|-|-|-|-|-|-|
| 500 in one aisle | 500 | 1GB | 29 s | 211 | 422 |
| 500 in one aisle | 500 | unset | 30 s | 31 | 279 |
| 1,000 on 100 × 100 | 1,000 | 1GB | 43 s | 461 | 467 |
| 2,000 on 300 × 300 | 500 | unset | 18 s | 0 | 51 |
| 2,000 on 300 × 300 | 2,000 | 1GB | 133 s | 1,562 | 1,995 |

Old links got `bye silent` while their robots' `resume` lines were still unanswered. At 1 GB the log
also has panics, "the shared state can't grow", though every plan had been accepted and the broker
was using 200 to 500 MB beforehand. Nobody was lost with 300 in one aisle (6.5 s) or with 500 on
100 × 100 (5.5 s). With 700 there, one run lost 73 and another lost none.

**3. Losing half of a full floor cuts off the healthy half.** There are 1,999 robots on 300 × 300,
with `STET_MEMORY=1GB`, and 1,000 close their connections at once. The other 999 keep pinging and
reading, so they should be sent the obstacles and stay connected. All 999 were reset with no `bye`,
having heard of only 194 obstacles between them. The log counts about 300 stopped tasks, and those
that it names ran out of memory. A `ping` from a robot with no plan waited 52 s. With no memory
limit, 228 were reset, which may be the write timeout, since one process read for all the robots.
Losing 300 cut off nobody, and held up a `ping` for 17 s. Each of these was run once.

**The floors.** Every robot pings once a second, reads all that it's sent, and has a plan of 1,000
steps, a second apart from T. In one aisle, all drive from 100,100 to 1099,100. On W × W, each goes
between random cells whose x is a multiple of 4, and changes x along whichever of the rows 0, W/2
and W-1 makes the shortest trip. That's heavy traffic: the robot that I counted had conflicts with
most of the others. The machine had 4 cores and 24 GB. The aisle's rows were run alone, and most of
the others beside one or two more runs.

### For the owner to decide
- **A robot that misses its `booked` reply can have another booked into its cell.** Robot 1 is parked
  in 0,0, sends `book 0 0,0@NOW 1,0@NOW+1000`, and doesn't get the reply, so it stays there. Four
  seconds later, robot 2's booking of 0,0 is accepted, with no notice. Nothing can warn it until
  robot 1 times out or sends a plan. README.md's limits don't mention this.
- **Anyone who can reach the port can resume as a robot and replace its plan, or `leave`.** Its
  neighbors are then sent `clear` while it's still on the floor. The ticket accepts having no
  sign-in, but the limits only speak of cutting off the connection.

### Tried, with nothing wrong
- 4,800 random plans, leaves, losses, hellos and resumes by six robots, with gaps of 0, 1 ms and 2 s.
  After each, every robot's notices matched a separate model, and none was sent twice.
- 2, 10 and 200 connections resuming one id at once. Exactly one was left, and a neighbor heard
  nothing.
- Closing or resetting the old link right behind the `resume`, and writing to it after the `welcome`.
- Resuming past 200 slowed plans that end in a plan, a `leave`, a `book`, a refused plan or half a
  line.
- A `resume` while the broker is paused for longer than the timeout, and one during a shutdown.
- Ids at and past the limits, with signs, zeros or other digits, tabs, CR LF, and a line of 32 KB and
  one a byte longer.

## 2027-01-07, a second look at the same code (ae3a813)
All of this was run on the built broker. The bugs use the default options. The floors are those
described above, with `STET_MEMORY=1GB`, and many runs shared the machine with others.

### Bugs, worst first

**4. A robot that disconnects while memory is short may never become an obstacle.** This is what
bugs 2 and 3 leave behind once the load has passed.

| Input | Gone, but still counted as connected, in each run |
|-|-|
| 1,000 robots on 100 × 100 all resume at once, and those that are reset don't try again | 139, 26, 0 |
| The same, with 500 in one aisle | 1, 0, 0 |
| Of 1,997 on 300 × 300, 1,000 close their connections at once | 1, 1 |

"A robot that disconnects is announced as an obstacle" (SPEC.md), and a lost one can always come
back (NOTES.md). I followed up two of those runs, by clearing every other robot with `leave`,
closing every connection and waiting two minutes. The broker was then using under 60 MB. For all 27
of the robots that remained:
- a plan along its route got `conflict`, as if it were still driving, and no `obstacle`;
- a booking that parks in its first cell at T + 60000 got `booked`, and should have been `blocked`;
- `hello` got `error id-in-use`, so README.md's way to clear a robot didn't work. `resume` did.

**5. A silent robot isn't lost for nearly twice the timeout if its socket fills.** Meanwhile another
can be booked into a cell where it may have stopped. NOW is the clock when each line is sent.
1. Robot 1 sends a plan of 1,000 steps from 100,100 to 1099,100, a second apart from NOW. After `ok`,
   it neither reads, writes nor closes.
2. At 8 s, robot 2 sends those steps 15 times, 1500 ms later than robot 1's and a millisecond more
   each time. It then sends `leave`.
3. At 15 s, robot 3 sends `book 0 101,101@NOW 101,100@NOW+1000`.

Robot 1 should be lost at 10 s, "if it's silent for this long" (README.md), so the answer should be
`blocked 101,100`. It was `booked`, and `obstacle 1` only came at 19 s. That happened 7 times of 7
with 15 to 30 plans in step 2. With 10 or fewer, the booking was blocked. One plan from each of 20
neighbors put off the loss in the same way.

**6. When hundreds of robots replan together, healthy ones are cut off.** Nobody resumes or
disconnects. Each robot sends one `plan` at the same moment, with its route a second later, and goes
on pinging and reading. All should get `ok` and stay connected, however long that takes. But these
were cut off, nearly all by a reset with no `bye`, and any that remained heard of them as obstacles:

| Robots, and floor | Time for all | Cut off, in each run |
|-|-|-|
| 300 in one aisle | 14 s | 1, 0 |
| 400 in one aisle | 32 s | 318 |
| 500 in one aisle | 50 s | 500, 499, and 500 with no memory limit |
| 500 on 100 × 100 | 17 s | 2, 0, and 1 with no memory limit |
| 700 on 100 × 100 | 36 s | 59 |

The robots weren't slow to read. In the runs that lost 318 and 499, I looked at their sockets five
times a second, and none had unread data three times running. The aisles took under 300 MB. With
plans of 200 steps, 500 in one aisle were fine.

Such a rush can also get plans refused, though README.md allows 1 GB for 2,000 robots. Of the 700,
45 got `out-of-memory`. So did 110 of 500 in one aisle that connected and published at once, as
after a restart. One at a time, those 500 plans took 200 MB.

### For the owner to decide
- **A robot can't tell from `welcome` whether it kept its plan.** The ticket asks for that reply in
  every case, but README.md's limits don't say what follows.
  - Robot 1 is parked in 0,0 and the broker restarts. To the robot that's a dead link, so it sends
    `resume 1` and `ping`, and gets `welcome` and `pong`. It missed no reply, so it has no reason to
    publish again. Robot 2's `book 0 0,0@NOW` then gets `booked`, and neither is warned.
  - If it closes its old link just before it resumes, it's lost, and stays an obstacle while it
    pings. A booking of a cell that it had left got `blocked`.
- **A robot whose first command is a blocked `book` holds no cell.** Another was booked into the cell
  where its steps began. README.md doesn't say that one which is standing there has to `plan` first.
- **Slowed plans put off a loss.** A robot that sent 200 plans at once and fell silent was lost after
  17.6 s. The limits only say that its neighbors hear of the plans late.

### Tried, with nothing wrong
- 6,300 random bookings against a separate model, with gaps of 0, 1 and 3 ms. About 200 had to wait,
  and 2,500 were blocked.
- Bookings that just reach and just miss the last time, with a gap of an hour. The last cell, 1,001
  steps, malformed steps, huge numbers and huge timeouts.
- Half a plan's line, and then a close, a reset, silence or a trickle of spaces.
- Plans sent while the broker is paused past the timeout, by robots that stay, close or reset.
- A silent robot that's sent a steady stream of notices which don't fill its socket.
- 100 of 300 links going dead, and 300 of 500, while the other robots replan in turn. Also 450 of 500
  closing at once. Each became an obstacle and could come back, and nobody else was cut off.
- One robot resuming while 100 to 400 others keep replanning. Its `welcome` took up to 6.4 s, but it
  wasn't lost.
- 40,000 ids that each connect, plan, resume and leave. Memory stayed at 3 MB.
