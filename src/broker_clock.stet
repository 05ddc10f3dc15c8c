// The broker's clock, in the protocol's units.
import ./route { Time }

pub fn now() -> Time {
  Time.of(Clock.now().ms()) else panic("the clock isn't between 1970 and 2286")
}
