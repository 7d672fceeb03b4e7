// What would come of it if the old cow held her place from now on. That's found by playing a copy
// of the crossing, so it's exactly what would happen.
import ./crossing { Crossing }
import ./steering
import ./watching { watched }

// Holding has this many ticks in which to work.
const patience = 100

// Where holding is meant to bring a follower.
pub type Aim = into_water | back

// The one at `index` hesitates behind her. By `later` it has stopped, and has strength left and is
// still short of the last 4m.
spec fn is_brought_back(index: Size, now: Crossing, later: Crossing) -> Bool {
  now.animals.get(index) is some(before)
    and later.animals.get(index) is some(after)
    and now.is_hesitating(before)
    and before.place.y < now.animals[0].place.y
    and not later.is_hesitating(after)
    and after.stamina > 0
    and after.place.y < 20_000
}

// The one at `index` is a follower that's on the bank, and by `later` it's swimming.
spec fn is_brought_in(index: Size, now: Crossing, later: Crossing) -> Bool {
  now.animals.get(index) is some(before)
    and later.animals.get(index) is some(after)
    and before.state == :waiting
    and after.kind != :old_cow
    and after.state == :swimming
}

spec fn is_brought(aim: Aim, index: Size, now: Crossing, later: Crossing) -> Bool {
  match aim {
    :into_water => is_brought_in(index, now, later)
    :back => is_brought_back(index, now, later)
  }
}

spec fn has_worked_after(ticks: Int, aim: Aim, now: Crossing) -> Bool {
  watched(now.held(), ticks) is some(later)
    and any index in 0..now.animals.size { is_brought(aim, index, now, later) }
}

// Holding would work for at least one of them, within 10 seconds.
pub spec fn would_bring_one(aim: Aim, now: Crossing) -> Bool {
  any ticks in 1..=100 { has_worked_after(ticks, aim, now) }
}

fn has_worked(aim: Aim, now: Crossing, later: Crossing) -> Bool {
  proved require later.animals.size == now.animals.size
  claim result == any index in 0..now.animals.size { is_brought(aim, index, now, later) }

  for index, before in now.animals {
    after = later.animals[index]
    has_come = match aim {
      :into_water => before.state == :waiting and after.is_following()
      :back => now.is_hesitating(before)
        and before.place.y < now.cow().place.y
        and not (later.is_hesitating(after) or after.is_spent() or steering.can_see_ramp(after))
    }

    if has_come { return true }
  }

  false
}

pub fn brings_one(aim: Aim, now: Crossing) -> Bool {
  claim result == would_bring_one(aim, now)

  var later = now.held()
  for ticks in 0..patience {
    invariant watched(now.held(), ticks) == later

    // So if the loop runs out, holding has worked at none of the ticks.
    invariant every earlier in 1..=ticks { not has_worked_after(earlier, aim, now) }

    later.tick()
    prove has_worked(aim, now, later) == has_worked_after(ticks + 1, aim, now)
    if has_worked(aim, now, later) { return true }
  }

  false
}
