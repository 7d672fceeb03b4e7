// What would come of it if the old cow held her place from now on.
import ./crossing { Crossing }
import ./skip

fn holding(crossing: Crossing) -> Crossing {
  var held = crossing
  held.hold()
  held
}

// The one at `index` hesitates behind her. By `later` it has stopped, and has strength left and is
// still short of the last 4m.
spec fn is_brought_back(index: Size, now: Crossing, later: Crossing) -> Bool {
  now.animals.get(index) is some(before)
    and later.animals.get(index) is some(after)
    and now.is_hesitating(before)
    and before.place.y < now.animals[0].place.y
    and not later.is_hesitating(after)
    and after.stamina > 0
    and after.place.y < 20_000
}

// Within 10 seconds, holding would bring back one of those that now hesitate behind her.
pub spec fn would_bring_one_back(now: Crossing) -> Bool {
  any ticks in 1..=100 {
    skip.watched(holding(now), ticks) is some(later)
      and any index in 0..now.animals.size { is_brought_back(index, now, later) }
  }
}
