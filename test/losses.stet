// Loses much of a crowd at one moment on the built broker. PROGRAM is the broker's path, and PORT
// is a free port.
import settings
import ./crowd { with_broker }

fn main() {
  port = settings.port("PORT") else panic("PORT isn't set")
  with_broker(port, "1G", timeout: 2, () => crowd.replan_and_vanish(port, 220))

  // Each robot is due 4 MB of notices, which the broker has to hold until it starts to read.
  plans = List.filled(120, crowd.aisle(Clock.now().ms() + 3_600_000))
  with_broker(port, "150M", timeout: 10, () => {
    cut_off = crowd.resume_together(port, plans, delay: 4s, settle: 8s)
    if cut_off == 0 { panic("memory was never short") }
  })
}
