# Crossing Routes Broker

This broker tells each robot in a warehouse about the others that it might run into. Hundreds of
robots would swamp the network if each heard every plan. So each publishes its timed path over TCP,
and is sent only the routes that come close to it in both place and time: a shared cell, a head-on
swap or close following.

A robot that disconnects or falls silent is *lost*, and is announced as an obstacle wherever it
might be. One that roams can resume on a new connection without being lost. A robot can also book
its steps, and is then told where to wait so that it meets nobody.

## Running it
Build and start the broker from the project's top folder:

    stet build
    tmp/main --listen 127.0.0.1:7400

It prints `listening on 127.0.0.1:7400`, and runs until it's stopped. Its exit code is 0 after
SIGTERM, 2 for a missing or bad option, and 1 if it can't listen.

| Option | Default | Meaning |
|-|-|-|
| `--listen HOST:PORT` | required | Robots connect to this address. |
| `--gap TIME` | `2s` | Robots conflict if one enters a cell this soon after the other leaves it, or sooner. |
| `--timeout TIME` | `10s` | A robot is lost if it has no line waiting this long after the broker ran its last one, or if its socket is full and a batch of notices takes this long to send. |

Time that the broker spends on other work never counts against a robot. One that pings and reads
gets its reply and stays connected, however long that takes. A silent one is lost within a second of
its timeout, whatever it's being sent, unless the broker is overloaded.

Allow it 1 GB for 2,000 robots with the longest plans, and read "Sizes and timings" below if many of
them may act at once. Its memory limit is `STET_MEMORY`, or else its container's or the machine's.

## An example
With a broker just started, run this in bash in another terminal. Two robots plan to swap cells, and
then robot 1 is lost:

```bash
exec 3<>/dev/tcp/127.0.0.1/7400 4<>/dev/tcp/127.0.0.1/7400
printf 'hello 1\nplan 0,0@0 1,0@1000\n' >&3; sleep 0.2
printf 'hello 2\nplan 1,0@0 0,0@1000\n' >&4; sleep 0.2
exec 3>&-
timeout 1 cat <&4
```

Robot 2 hears this, with the broker's own time in the first line:

    welcome 1799330400000
    conflict 1 swap 0,0@0..1000 1,0@1000..
    ok
    obstacle 1 1,0@1000..

## The protocol
Each message is a line. Times are milliseconds since 1970. An id is a 32-bit number, and a
coordinate is from 0 to 65535.

| A robot sends | Reply | Meaning |
|-|-|-|
| `hello ID` | `welcome TIME` | Comes first. It's refused if that id is connected. |
| `resume ID` | `welcome TIME WORD` | Comes first in place of `hello`, and takes over if that id is connected. |
| `plan X,Y@TIME …` | `ok` | Replaces its plan, and so its subscription. A step says when it enters a cell. |
| `book WAIT X,Y@TIME …` | `booked X,Y@TIME …` or `blocked X,Y` | Replaces its plan with the earliest clear timetable for those steps, if there is one. |
| `ping` | `pong` | It's alive and keeping to its plan. If it isn't keeping to it, it sends a new one. |
| `leave` | `ok` | It's off the floor, and in nobody's way. |

A plan has 1 to 1,000 steps, with rising times. Each step is to a cell that shares a side with the
last, or repeats it to wait. The robot holds the first cell from when the plan is sent, if not
before, and holds the last one until it sends another plan.

| A robot may be sent at any time | Meaning |
|-|-|
| `conflict ID KIND STAY …` | The stretch of that robot's route that's close to this one's, with a step more on each side. KIND is `swap`, `shared` or `following`. |
| `obstacle ID STAY …` | That robot is lost, and these are all the cells where it might be. |
| `clear ID` | There's no longer a conflict with that robot or its obstacle. |
| `bye REASON` | The connection is ending: `replaced`, `silent`, `too-far-behind`, `line-too-long`, `full` or `shutting-down`. |

A stay is `X,Y@FROM..UNTIL`, with no UNTIL if it has no end. A notice replaces the last one about
the same robot, and is only sent if it differs. A command's notices come before its reply, so at
`ok` a robot knows all of its plan's conflicts. On a new connection it starts with none.

A refused command gets `error REASON`, and changes nothing.
- The connection stays open after `bad-wait`, `bad-step`, `no-steps`, `too-many-steps`,
  `time-not-rising`, `cells-not-adjacent`, `out-of-memory`, `not-parked` and `already-greeted`.
- It ends after `bad-command`, `id-in-use`, `too-many-robots`, or any other error on the first line,
  such as `hello-first`.

An obstacle stays until its robot connects again and sends `plan` or `leave`. To clear one that was
carried away, send `hello ID` and `leave` for it.

## Resuming
A robot whose link may have died sends `resume ID` on a new one. If that id is connected, the new
connection takes the old one's place, even on a full floor. The robot keeps its plan and its pace,
and the other robots see no change. If it isn't connected, `resume` connects it as `hello` does.

WORD is `kept` if the robot's plan stands, `lost` if it's an obstacle, or `none` if it has no plan,
as after a restart. That's as of the `welcome`, after whatever was waiting on its old connection.
After `lost` or `none`, a robot that's on the floor sends a `plan` next.

The robot is sent its conflicts and obstacles again before the `welcome`. A reply that it missed
isn't sent again, so if it missed one, its next command is a `plan` or `leave`.

The old connection is sent `bye replaced` if it can take it, and is closed. The last `plan` or
`leave` that was waiting there takes effect before the `welcome`, and nothing that reaches it later
does. The `welcome` usually comes at once, or after about 100 ms if the old socket is full. If the
old connection hasn't made way once the broker has been idle for a second, what's waiting there is
dropped.

Connections count in the order in which the broker saw them open. While a robot is connected or an
obstacle, one that's older than a connection already welcomed for it is never welcomed. Its `resume`
or `hello` gets `bye replaced`, and nothing on it takes effect, though a `hello` for a connected
robot still gets `id-in-use`. So of those that resume at once, the one that opened last stays. A
lost robot can always come back on a fresh connection.

## Booking
The steps of a `book` are as for `plan`. WAIT is how late the robot may run, from 0 to 3600000 ms.
A timetable for those steps is a valid plan that:
- has the same cells in the same order, without the steps that only repeat a cell;
- keeps the first step's time, and makes no move before the broker's clock;
- stays in each cell at least as long as the steps did;
- enters no cell more than WAIT later than the steps did.

It's clear if it conflicts with no other robot and no obstacle. The robot is booked on the clear one
that enters every cell earliest. That's then a plan like any other, which a later `plan` may cross.
Here another robot is in 5,1 from 1000 to 2000, and the broker's clock reads 0:

    book 2001 3,1@0 4,1@1000 5,1@2000 6,1@3000
    booked 3,1@0 4,1@1000 5,1@4001 6,1@5001

If none is clear, nothing changes and nobody else hears of it. `blocked` names the first cell that
the robot can't both reach and stay in for as long as it must, by any timetable that's clear up to
there.

A robot may book if it's off the floor, or if by the broker's clock it's in its plan's last cell and
the steps begin there. Any other gets `not-parked`, as does one that's still an obstacle. WAIT is
checked first, then the steps, and then that.

A booking isn't followed on sending. The robot stays where it is, and sends nothing more, until it
has read the reply. If it was on the floor and is lost meanwhile, its obstacle includes that cell.

## What a robot has to do
- It keeps its clock in step with the broker's, and sends a line at least once in each timeout.
- It follows a `plan` as soon as it has sent it. The broker takes it that it doesn't wait for `ok`.
- If its `plan` is refused, it stops and sends a valid one. It isn't lost, since it isn't silent, and
  until then its neighbors go on trusting its last accepted plan.
- If it's standing on the floor, it sends a `plan` before its first `book`. Otherwise it holds no
  cell if that booking is blocked.
- If it misses the reply to a `book`, it sends a plan. Until it does, or is lost, it's taken to be
  driving whatever was booked.
- It reads all that it's sent, and notices for itself if it gets no `pong`.

## Limits
**Trust and restarts**
- There's no sign-in. Anyone who can reach the port can resume as any robot, cutting off its
  connection and replacing or clearing its route, or fill the floor with lost ones. So run the
  broker on the robots' own network.
- Nothing is saved. After a restart, live robots publish again, but one that's still lost is
  forgotten.

**What the broker can't know**
- Neighboring cells aren't close. A robot is taken to fit in one cell, and never to move diagonally.
- A lost robot may have stopped or driven on, so all that was left of its plan is blocked.
- A `ping` doesn't say when it was sent. If the network holds one up for longer than the gap, and
  the robot stops meanwhile, its obstacle can begin too far along its route.
- The broker can't know in what order a robot opened its connections, only in what order they
  reached it. It forgets that once the robot is neither connected nor an obstacle.
- Notices aren't confirmed. A robot that pings but has stopped reading is only lost once its socket
  is full, which may take very long.

**Robots that send too much or read too little**
- A line can have 32 KB.
- After a burst of 50, a robot's plans and bookings are slowed to 20 a second between them, even if
  it reconnects or resumes. Each is still run and answered, unless its connection ends first. So if
  a robot keeps sending more, its neighbors hear of them later and later. Slowed plans also put off
  a loss, since they count as lines waiting.
- A robot that reads only a trickle is lost. A trickle is one batch of notices that keeps the broker
  waiting for a whole timeout, which a large batch can do to a robot that reads hundreds of KB a
  second.
- A robot is sent no more, and is disconnected, once 4 MB of its unsent notices have been replaced
  by later ones. The latest about each robot doesn't count.

**Room and memory**
- There's room for 2,000 robots, counting lost ones, so a full floor never keeps a lost one out.
- An old connection keeps its socket for a few seconds after it's replaced. A full floor that roams
  at once needs room for 4,000 connections, which takes the 1 GB and a limit of 5,400 open files.
  With less, a `resume` may get `bye full`, and can be tried again.
- Plans and bookings are refused as the broker nears 70% of its memory limit. If hundreds of long
  routes share their cells, memory can run out a little before that. A plan or a booking then ends
  its connection, with no reply.
- While over 75% of the limit is in use, a loss and that robot's return may have to wait until some
  memory is free. Nobody is booked meanwhile: every booking gets `out-of-memory`.
- Hundreds of robots with long, crossing routes that resume, publish or are lost at once can need
  more than 1 GB. Robots are then refused or cut off, even if they read promptly. One can also be
  lost while its `resume` waits to be read.

## Sizes and timings
These crowds were run with a limit of 1 GB. Each robot had a plan of 1,000 steps, a second apart,
and pinged once a second. "In one aisle" means that all drive the same 1,000 cells at the same times.

**100 robots in one aisle, each reading 500 KB a second, were measured to be safe.** Nobody was
refused or cut off when all published, replanned or resumed at once, or when half were lost. The
broker used 440 MB at most, and all had replanned in about 7 seconds.

The broker holds notices until they're read, so what a larger crowd can do depends on the network.
In this table, the sockets were read promptly over loopback, unless a row gives a speed.

| Robots, and floor | What they did at once | What happened |
|-|-|-|
| 300 in one aisle, reading 400 MB a second between them | All resumed. | Over half were cut off. |
| 500 in one aisle | All replanned. | Nobody was cut off. It took 40 s. |
| 500 in one aisle | All resumed. | From 453 to 465 were cut off, in three runs. |
| 1,000 on 100 × 100 | All published, replanned or resumed, or half were lost. | Nobody was cut off. It took 340 MB, and 66 s to replan. |
| 1,997 on 300 × 300 | 1,000 were lost. | 653 others were cut off, in one run. |

On a floor of W × W, each robot goes between random cells whose x is a multiple of 4. It changes x
along the first, the middle or the last row, whichever makes the shortest trip. That's heavy
traffic, in which a robot can have conflicts with most of the others.

These timings are rough, and vary with the machine. The broker uses one core.
- Among 500 robots spread over a warehouse, it handles about 1,000 plans of 200 steps a second. A
  booking of 1,000 steps is searched there in about 5 ms, and a plan that long takes 10 or more.
- If all 500 are to drive down a booking's aisle within its WAIT, it takes about 35 ms, or 100 if it
  almost fits between each two of them. With 2,000 robots in that aisle, the slowest that was found
  took 0.4 s, where a plan took 0.05.
- Losing 500 robots that share an aisle holds the broker up for a second if they have 200 steps
  each, and for 9 seconds if they have 1,000.
- A full floor of 2,000 robots, with 1,000 steps and one conflict each, resumes in about 3 seconds.

## What's proved, and what's tested
The proofs hold for any gap and any number of robots. They run from a plan's words to the lines that
are put in each robot's outbox. They don't cover how soon the broker gets to a line, or whether it
has room for the connection and memory for the command. Nor do they rule out a panic, which would
undo that one change and end its connection. A loss that's undone is tried again.

**Plans** (src/wire.stet, src/route.stet)
- Steps that are written as `X,Y@TIME`, with numbers in range and no leading zeros, are accepted
  exactly when they make a valid plan. The plan is those steps without the waits.
- Wherever the steps put a robot at some moment, so does its route.

**The notice about another robot** (src/notice.stet, src/rules.stet)
- If two robots are in one cell within the gap of each other, each is due a notice with that part of
  the other's route. Neither is due one unless they come that close.
- A conflict's stretch has the stays that are close and one on each side, in order, and no others.
- Its kind is that of the worst real meeting, and is the same for both robots. Two plans that trade
  cells at the same instant conflict as a `swap`.
- If a lost robot stops in any cell that was left of its route, a route that's in that cell then or
  later is due an obstacle that covers it.
- A notice's line has its id, its kind and all of its stays, as the protocol spells them.

**Bookings** (src/booking.stet, src/state/routes.stet, src/rules.stet)
- A robot is booked or blocked exactly when it's off the floor or parked where its steps begin. The
  search always ends.
- What it's booked on is a timetable for its steps, and becomes its route. At that moment it
  conflicts with no robot and no obstacle.
- If any timetable is clear, the robot isn't blocked, and enters no cell later than that one does.
- `blocked` names a cell that some timetable is clear up to, and none is clear through.
- A booking changes no other robot's route. One that's blocked or refused changes nothing.
- If the robot is lost before it's heard again, its obstacle has the booking's first cell, so long
  as the broker's clock hasn't gone back.
- The reply has all of the timetable's steps, or the blocked cell, as the protocol spells them.

**The whole floor** (src/state.stet, src/state/, src/floor.stet), after any commands, resumes and
losses
- The index has all of every route, so it never hides a robot that comes close.
- The last notice that a connected robot was given about each other one is the one that it's due.
  So of two connected robots, each knows of the other or neither does.
- While a robot stays on one connection, it's given a notice only when the one it's due changes.
  That's a `clear` exactly when there was a conflict and now there's none.
- Those two leave out a robot that has missed a notice. That only happens once its count of
  out-of-date bytes has reached 4 MB, and it can then take no more from its outbox.
- A plan replaces that robot's route, `leave` removes it, and nothing changes another robot's.
- A loss leaves an obstacle in every cell that the robot was to be in from one gap before it was
  last heard. A lost robot can come back on a fresh connection, even to a full floor, and that
  doesn't change its obstacle.

**Resuming** (src/links.stet, src/state.stet, src/state/, src/commands.stet)
- A robot that's connected or lost can resume on a fresh connection, even on a full floor.
- Taking over changes no route, nor when the robot was last heard. The new connection is given every
  notice that the robot is due.
- If one of a robot's connections ends while it has another, the robot isn't lost and keeps the
  other. When its last one ends, it's lost.
- Once a connection has spoken for a robot, no older one gets in or speaks for it, for as long as
  the robot is connected or an obstacle.
- A robot counts as `none` exactly when it has no route. It counts as `kept` if another is due a
  conflict with it, and as `lost` if another is due its obstacle.
- Before a command changes anything, the broker has checked that its connection speaks for the robot.
- A `hello` for a connected robot is refused, and changes nothing.

In those rules, a connection only counts from when the broker reads its `hello` or `resume`, and
its age is a number that it's given as it opens.

**Only tested**
- Splitting a line into a command and its words, reading an id or a WAIT, refusing a step that's
  malformed or out of range, and which error a refusal names.
- Admitting a new robot, the options, the exit codes, and the limits on robots, lines, memory and
  pace.
- Everything about a connection: passing on its commands, deciding when a robot was last heard, and
  noticing that it's silent, slow or gone, however busy the broker is.
- That connections are numbered in the order in which they open.
- Trying a loss again when memory was short, and refusing bookings meanwhile.
- Delivery: that an outbox keeps each line just once, counting its bytes, waking its robot's task,
  and sending its lines in order.
- That `hello` is never handled as `resume`, or the other way around.
- The handover: that the old connection's last plan is run first, that the `welcome` follows the
  takeover and has the right word, that its second leaves out the time that the broker is busy, and
  closing the old connection.
- That a command has no effect if its connection is replaced while it waits for its turn.
- That a booking which the broker never came to isn't run when its robot is lost.
- How long a plan, a booking, a resume or a shutdown takes.
- That a robot which comes back or resumes is sent each notice just once.

Random histories are compared, notice for notice, with a model that looks at every tick, with gaps
from 0 to an hour. Bookings are compared with a model that tries every timetable. The tests in
src/scenes/ run the whole broker on a simulated network. The scripts in test/ run the built one,
with a full floor, and with crowds that replan, vanish or run short of memory at once. To run the
proofs and all of those:

    stet prove --thorough
    stet test --thorough --scripts

The largest crowds take about five minutes, so they're run by hand:

    stet build
    PROGRAM=tmp/main PORT=7400 stet run slow/full_size.stet
