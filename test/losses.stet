// Loses much of a crowd at one moment on the built broker. PROGRAM is the broker's path, and PORT
// is a free port.
import ./broker { with_broker }
import ./crowd

fn main() {
  with_broker("1G", timeout_seconds: 2, broker => crowd.replan_and_vanish(broker.port, 220))

  // Each robot is due 4 MB of notices, which the broker has to hold until it starts to read.
  plans = List.filled(120, crowd.aisle(Clock.now().ms() + 3_600_000))
  with_broker("150M", timeout_seconds: 10, broker => {
    cut_off = crowd.resume_together(broker.port, plans, delay: 4s, settle: 8s)
    if cut_off == 0 { panic("memory was never short") }
  })
}
