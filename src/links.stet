// Which connection speaks for a robot, and which are in line to take its place.
import ./wire { RobotId }

// A connection that has named its robot. As it opened, it got a higher number than any before it.
pub data Link { robot: RobotId, number: Int }

// A later connection has taken this one's place.
pub data Replaced {}

// One robot's links, by their numbers.
pub type Lineup {
  pub readonly current: Int,
  pub readonly is_open: Bool = true,  // whether `current` is
  waiting: List<Int> = [],            // those that opened later, and have sent `resume`
}
  claim every number in @waiting { @current < number }

pub spec fn Lineup.has(self, number: Int) -> Bool { @speaks(number) or @waiting.has(number) }

pub spec fn Lineup.any_one(self) -> Int {
  claim @is_empty() or @has(result)

  if @is_open { @current } else { @waiting.first() else @current }
}

pub fn Lineup.new(first: Int) -> Lineup { Lineup { current: first } }

pub fn Lineup.speaks(self, number: Int) -> Bool { @is_open and @current == number }

pub fn Lineup.is_empty(self) -> Bool { not @is_open and @waiting.is_empty() }

pub fn Lineup.has_waiting(self) -> Bool { not @waiting.is_empty() }

pub fn Lineup.has_earlier(self, number: Int) -> Bool {
  (@is_open and @current < number) or @waiting.any(other => other < number)
}

pub fn Lineup.add(edit self, number: Int) {
  proved require @current < number

  @waiting.push(number)
}

pub fn Lineup.remove(edit self, number: Int) {
  if @current == number { @is_open = false }
  @waiting.retain(other => other != number)
}

// Makes a waiting link the current one, and drops any that are still ahead of it.
pub fn Lineup.taken_over_by(self, number: Int) -> Lineup fails Replaced {
  if not @waiting.has(number) { fail Replaced {} }
  Lineup { current: number, waiting: @waiting.filter(other => other > number) }
}
