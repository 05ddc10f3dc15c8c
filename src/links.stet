// Which connection speaks for a robot, and which are in line to take its place.
import ./wire { RobotId }

// One connection. As it opens, it gets a higher number than any before it.
pub data Link { robot: RobotId, number: Int }

// A later connection has taken this one's place.
pub data Replaced {}

pub type Links {
  pub readonly current: Int,
  pub readonly is_open: Bool = true,  // whether `current` is
  waiting: List<Int> = [],            // those that opened later, and have sent `resume`
}
  claim every number in @waiting { @current < number }

pub spec fn Links.has(self, number: Int) -> Bool { @speaks(number) or @waiting.has(number) }

pub spec fn Links.any_one(self) -> Int {
  claim @is_empty() or @has(result)

  if @is_open { @current } else { @waiting.first() else @current }
}

pub fn Links.new(first: Int) -> Links { Links { current: first } }

pub fn Links.speaks(self, number: Int) -> Bool { @is_open and @current == number }

pub fn Links.is_empty(self) -> Bool { not @is_open and @waiting.is_empty() }

pub fn Links.has_waiting(self) -> Bool { not @waiting.is_empty() }

pub fn Links.has_earlier(self, number: Int) -> Bool {
  (@is_open and @current < number) or @waiting.any(other => other < number)
}

pub fn Links.add(edit self, number: Int) {
  proved require @current < number

  @waiting.push(number)
}

pub fn Links.remove(edit self, number: Int) {
  if @current == number { @is_open = false }
  @waiting.retain(other => other != number)
}

// Makes a waiting link the current one, and drops any that are still ahead of it.
pub fn Links.taken_over_by(self, number: Int) -> Links fails Replaced {
  if not @waiting.has(number) { fail Replaced {} }
  Links { current: number, waiting: @waiting.filter(other => other > number) }
}
