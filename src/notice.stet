// What two robots have to be sent when one of them changes its route.
import ./conflict { Conflict, Gap, come_close }
import ./route { Route, Stay }

// All that a robot knows about another. Each notice replaces the one before it.
pub type Notice = clear | conflict(Conflict) | obstacle(List<Stay>)

// The notice that a robot on `mine` should hold about one on `theirs`.
pub spec fn due(theirs: Route, mine: Route, gap: Int) -> Notice {
  opaque

  claim (result is :clear) == not come_close(mine, theirs, gap)

  if not come_close(mine, theirs, gap) { return :clear }
  if theirs.is_obstacle { return :obstacle(theirs.stays) }
  :conflict(Conflict {
    kind: conflict.kind_due(mine, theirs, gap),
    stretch: conflict.stretch_due(mine, theirs, theirs.stays.size, gap),
  })
}

// An obstacle is sent whole, so that a robot can plan a way around all of it.
pub fn about(theirs: Route, mine: Route, gap: Gap) -> Notice {
  claim (result is :clear) == not come_close(mine, theirs, gap)
  claim result == due(theirs, mine, gap)

  if theirs.is_obstacle {
    return if conflict.exists(mine, theirs, gap) { :obstacle(theirs.stays) } else { :clear }
  }

  found = conflict.find(mine, theirs, gap) else return :clear
  :conflict(found)
}

// In the next two functions, the mover's route goes from `before` to `after`, and the other robot's
// stays as it is. They return none if the robot's notice hasn't changed. Each claims that the robot
// ends up knowing what's true now, and that exactly the conflicts that have ended are withdrawn.

spec fn has_ended(before: Route, after: Route, other: Route, gap: Int) -> Bool {
  come_close(before, other, gap) and not come_close(after, other, gap)
}

pub fn update_for_mover(before: Route, after: Route, other: Route, gap: Gap) -> Notice? {
  claim (result else about(other, before, gap)) == about(other, after, gap)
  claim (result is some(:clear)) == has_ended(before, after, other, gap)

  if_changed(about(other, before, gap), about(other, after, gap))
}

pub fn update_for_other(before: Route, after: Route, other: Route, gap: Gap) -> Notice? {
  claim (result else about(before, other, gap)) == about(after, other, gap)
  claim (result is some(:clear)) == has_ended(before, after, other, gap)

  if_changed(about(before, other, gap), about(after, other, gap))
}

fn if_changed(before: Notice, take after: Notice) -> Notice? {
  if before == after { none } else { after }
}
