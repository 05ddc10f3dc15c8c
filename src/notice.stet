// What two robots have to be sent when one of them changes its route.
import ./conflict { Conflict, Gap, come_close }
import ./route { Route, Stay }

// All that a robot knows about another. Each notice replaces the one before it.
pub type Notice = clear | conflict(Conflict) | obstacle(List<Stay>)

// An obstacle is sent whole, so that a robot can plan a way around all of it.
pub fn about(theirs: Route, mine: Route, gap: Gap) -> Notice {
  claim (result is :clear) == not come_close(mine, theirs, gap)

  found = conflict.find(mine, theirs, gap) else return :clear
  if theirs.is_obstacle { :obstacle(theirs.stays) } else { :conflict(found) }
}

// A robot whose notice hasn't changed is sent none.
pub data Updates { for_mover: Notice?, for_other: Notice? }

// The mover's route goes from `before` to `after`, and the other robot's stays as it is.
pub fn updates(before: Route, after: Route, other: Route, gap: Gap) -> Updates {
  // Each robot ends up knowing what's true now.
  claim (result.for_mover else about(other, before, gap)) == about(other, after, gap)
  claim (result.for_other else about(before, other, gap)) == about(after, other, gap)

  // A conflict is withdrawn, from both, exactly when there was one and now there's none.
  spec has_ended = come_close(before, other, gap) and not come_close(after, other, gap)
  claim (result.for_mover is some(:clear)) == has_ended
  claim (result.for_other is some(:clear)) == has_ended

  Updates {
    for_mover: if_changed(about(other, before, gap), about(other, after, gap)),
    for_other: if_changed(about(before, other, gap), about(after, other, gap)),
  }
}

fn if_changed(before: Notice, take after: Notice) -> Notice? {
  if before == after { none } else { after }
}
