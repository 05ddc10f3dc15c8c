// Has a crowd replan at one moment on the built broker. slow/full_size.stet has larger crowds.
import ./broker { with_broker }
import ./crowd

fn main() {
  with_broker("1G", timeout: 2s, broker => crowd.replan_together(broker.port, 220, rounds: 1))
}
