// Plays a crossing out at once. It's outside the crossing's own module, so all it can do is tick.
import ./crossing { Crossing }

// She's on the near bank and isn't headed for the water, so only a key could end the crossing.
fn is_stalled(crossing: Crossing) -> Bool {
  crossing.cow().state == :waiting and crossing.heading.across <= 0
}

// Returns the crossing as it will be when its result comes up, if no more keys are pressed, or none
// if that will never happen.
pub fn to_result(start: Crossing) -> Crossing? {
  var crossing = start
  while not crossing.is_over() {
    if is_stalled(crossing) { return none }
    crossing.tick()
  }

  crossing
}
