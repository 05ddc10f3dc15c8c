// Has a crowd replan at one moment on the built broker. PROGRAM is the broker's path, and PORT is a
// free port. slow/full_size.stet has larger crowds.
import settings
import ./crowd { with_broker }

fn main() {
  port = settings.port("PORT") else panic("PORT isn't set")
  with_broker(port, "1G", timeout: 2, () => crowd.replan_together(port, 220, rounds: 1))
}
