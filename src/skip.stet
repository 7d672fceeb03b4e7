// Plays a crossing out at once. It's outside the crossing's own module, so all it can do is tick.
import ./crossing { Crossing }
import ./ending
import ./herd
import ./watching { watched }

// She's on the near bank and isn't headed for the water, so only a key could end the crossing.
fn is_stalled(crossing: Crossing) -> Bool {
  crossing.cow().state == :waiting and crossing.heading.across <= 0
}

spec fn shows_result(start: Crossing, ticks: Int) -> Bool {
  watched(start, ticks) is some(crossing) and crossing.is_settled()
}

// It's just what watching leads to, at the first moment that there's a result.
pub spec fn is_result_of(ended: Crossing, start: Crossing) -> Bool {
  ticks = ended.ticks - start.ticks
  ticks >= 0
    and watched(start, ticks) == ended
    and ended.is_settled()
    and every earlier in 0..ticks { not shows_result(start, earlier) }
}

pub spec fn never_ends(start: Crossing) -> Bool {
  every ticks: Size { not shows_result(start, ticks) }
}

// Returns the crossing as it will be when its result comes up, if no more keys are pressed, or none
// if that will never happen.
pub fn to_result(start: Crossing) -> Crossing? {
  claim if result is some(ended) { is_result_of(ended, start) } else { never_ends(start) }
  claim if result is some(ended) { herd.is_same_herd(start.animals, ended.animals) }
  claim terminates

  var crossing = start
  while not crossing.is_over() {
    decreases (
      ending.cows_way_to_go(crossing.cow(), crossing.heading),
      ending.way_to_go(crossing.animals),
    )
    invariant watched(start, crossing.ticks - start.ticks) == crossing
    invariant every earlier in 0..crossing.ticks - start.ticks { not shows_result(start, earlier) }

    if is_stalled(crossing) {
      prove every ticks: Size { not shows_result(start, ticks) } by {
        stays_stalled(start, crossing.ticks - start.ticks, ticks)
      }

      return none
    }

    crossing.tick()
  }

  crossing
}

proof fn stays_stalled(start: Crossing, since: Int, ticks: Int) {
  require since >= 0 and watched(start, since) is some(first) and is_stalled(first)
  claim if ticks >= since and watched(start, ticks) is some(later) { is_stalled(later) }

  if ticks > since { stays_stalled(start, since, ticks - 1) }
}
