// What comes of a crossing if no key is pressed. This is for the claims on skipping and holding,
// and none of it runs.
import ./crossing { Crossing }

// To a proof, it's none if the count of ticks would overflow.
fn ticked(crossing: Crossing) -> Crossing? {
  var next = crossing
  next.tick()
  next
}

// The crossing after it has been watched for this many ticks, with no key pressed.
pub spec fn watched(start: Crossing, ticks: Int) -> Crossing? {
  if ticks <= 0 { start } else { ticked(try watched(start, ticks - 1)) }
}
