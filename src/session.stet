// A connected robot, and the notices that are on their way to it.
import shared_state { Queue, Table, Visitor }
import ./links { Lineup }
import ./notice { Notice }
import ./route { Time }
import ./wire { RobotId }

const max_backlog = 4 << 20  // bytes

// A notice and its line, which is only written once however many robots it's sent to.
pub type Message { pub readonly subject: RobotId, pub readonly notice: Notice, line: Frozen<Text> }
  claim @line.value == wire.notice_line(@subject, @notice)

pub fn Message.new(subject: RobotId, take update: Notice) -> Message {
  Message { subject, line: Frozen.of(wire.notice_line(subject, update)), notice: update }
}

pub fn Message.size(self) -> Size { @line.value.size }

spec data Told { notices: List<Notice> }

pub type Session {
  pub links: Lineup,     // The outbox is for the current one.
  pub last_heard: Time,  // when it last showed that it was keeping to its plan
  outbox: Queue<Frozen<Text>> = Queue(),
  latest_sizes: Table<RobotId, Int> = Table(),  // of the outbox's last line about each robot

  // The size of the outbox's lines that later ones have made out of date. The rest are what the
  // robot is due now, and it's no fault of its own if many neighbors have news for it at once.
  pub readonly backlog: Int = 0,
  pub readonly has_missed_notice: Bool = false,

  // Every notice that has ever been put in the outbox, by the robot that it's about.
  history: ProofOnly<SpecMap<RobotId, Told>> = proof_only(SpecMap<RobotId, Told>()),
}

pub spec fn Session.told_about(self, subject: RobotId) -> [Notice] {
  @history.get(subject)?.notices else []
}

// What the robot knows of `subject` once it has read its notices.
pub spec fn Session.holds(self, subject: RobotId) -> Notice {
  @told_about(subject).last() else :clear
}

// This is `was` with one more notice.
pub spec fn Session.was_also_told(self, was: Session, message: Message) -> Bool {
  every subject: RobotId {
    @told_about(subject)
      == was.told_about(subject) + if subject == message.subject { [message.notice] } else { [] }
  }
}

pub fn Session.new(take links: Lineup, last_heard: Time) -> Session {
  Session { links, last_heard }
}

pub fn Session.visit_tables(edit self, edit visitor: Visitor) {
  @outbox.visit(edit visitor)
  @latest_sizes.visit(edit visitor)
}

// Puts a notice in the outbox, whatever the backlog. `tell` calls this once it has checked that.
// Notices that the robot's own command or greeting caused come straight here, since its task takes
// them at once. With a limit on those, one with very many conflicts could never get back in to
// replace its plan.
pub fn Session.enqueue(edit self, message: Message) {
  claim @outbox.get(old @outbox.size()) == message.line
  claim @was_also_told(old self, message)
  claim identical(@links, old @links)
  claim @last_heard == old @last_heard and @has_missed_notice == old @has_missed_notice

  @backlog += (@latest_sizes.get(message.subject) else 0)
  @latest_sizes.put(message.subject, message.line.value.size)
  @outbox.push_back(message.line)
  @history = proof_only(
    @history.with_entry(message.subject, Told {
      notices: @told_about(message.subject) + [message.notice],
    })
  )
}

// Queues a notice that another robot caused. A robot that misses one is disconnected.
pub fn Session.tell(edit self, message: Message) {
  claim @has_missed_notice == (old @has_missed_notice or old @backlog >= 4 << 20)
  claim @has_missed_notice or @was_also_told(old self, message)
  claim @last_heard == old @last_heard and identical(@links, old @links)

  if @backlog >= max_backlog { @has_missed_notice = true } else { @enqueue(message) }
}

pub fn Session.has_output(self) -> Bool { not @outbox.is_empty() }

// The size of the outbox's lines that aren't out of date.
pub fn Session.due_size(self) -> Int {
  @latest_sizes.keys().sum(subject => @latest_sizes.at(subject))
}

pub data TooFarBehind {}

pub fn Session.take_output(edit self) -> List<Frozen<Text>> fails TooFarBehind {
  claim fails == old @has_missed_notice
  claim if succeeds { @backlog == 0 and @latest_sizes.is_empty() }

  if @has_missed_notice { fail TooFarBehind {} }
  @empty_outbox()
}

pub fn Session.empty_outbox(edit self) -> List<Frozen<Text>> {
  @backlog = 0
  @latest_sizes = Table()
  var lines = List<Frozen<Text>>()
  while @outbox.pop_front() is some(line) { lines.push(line) }

  lines
}
