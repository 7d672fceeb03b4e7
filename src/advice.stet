// A few words of coaching for whatever is happening now.
import ./animal { Animal }
import ./crossing { Crossing }
import ./herd
import ./holding
import ./steering

pub table Advice | words: Str                                        | is_urgent: Bool {
  go_upstream    | "The current runs to the right, so walk the herd well upstream of the ramp (←)." | false
  gather         | "Hold (space) while they bunch up. Not too long: the river is rising." | false
  plunge         | "They're bunched, and nobody wants to go first. Plunge (↑)!" | false
  draw_them_in   | "Hold (space) in the shallows until the boldest follow you." | true
  go_back        | "Nobody is following. Swim back (↓) to the herd." | true
  swim_on        | "Those ahead of you have nobody to follow. Swim on (↑)!" | true
  close_gap      | "A gap! Those behind it hesitate (?) and drift. Hold (space) for them." | true
  leave_them     | "Don't wait for those adrift (?). Make for the ramp (^)." | true
  lead           | "Lead them on a slant to the ramp (^), and stay close to the head of the column." | false
  rejoin         | "They've gone in without you. Plunge (↑) and lead them!" | true
  cross_alone    | "Nobody is left who would follow you. Cross over (↑) to finish." | false
  spent          | "The old cow is spent, and the river has her."    | true
  watch          | "It's up to the herd now."                        | false
  watch_or_skip  | "It's up to the herd now. Press f to skip to the result." | false
}

// A shorter slant than this leaves the column fighting the current.
const least_slant = 14_000
const bunch_reach = 15_000
const shallows = 5000

fn on_bank(crossing: Crossing) -> Advice {
  cow = crossing.cow()
  if cow.place.x > crossing.stream.ramp_start - least_slant { return :go_upstream }
  is_bunched = crossing.animals.all(
    beast => beast.state != :waiting or beast.place.is_within(bunch_reach, cow.place)
  )
  if is_bunched { :plunge } else { :gather }
}

// With nobody else in the river, only one who needs no example but hers can start a column.
fn without_column(crossing: Crossing) -> Advice {
  cow = crossing.cow()
  would_follow = crossing.animals.any(
    beast => beast.kind != :old_cow and beast.state == :waiting and beast.threshold <= 1
  )
  if not would_follow { return :cross_alone }
  if cow.state is :waiting { return on_bank(crossing) }
  is_seen = crossing.animals.any(
    beast => beast.state == :waiting and herd.dares(beast, crossing.animals, crossing.stream)
  )
  if not is_seen or cow.place.y >= shallows { return :go_back }
  if holding.brings_one(:into_water, crossing) { :draw_them_in } else { :go_back }
}

fn is_adrift(beast: Animal, crossing: Crossing) -> Bool {
  proved require crossing.has_line_for(beast)

  crossing.is_hesitating(beast) and not beast.is_spent()
}

fn with_column(crossing: Crossing) -> Advice {
  cow = crossing.cow()
  if cow.state is :waiting {
    all_find_ramp = crossing.animals.all(
      beast => not beast.is_following() or steering.finds_ramp(beast, crossing.line_of(beast))
    )
    return if all_find_ramp { :watch } else { :rejoin }
  }

  if not crossing.animals.any(beast => is_adrift(beast, crossing)) { return :lead }
  is_overtaken = crossing.animals.any(
    beast => beast.place.y >= cow.place.y
      and is_adrift(beast, crossing)
      and crossing.line_of(beast).aim(beast.place.y) is none
  )
  has_gap =
    crossing.animals.any(beast => beast.place.y < cow.place.y and is_adrift(beast, crossing))
  if is_overtaken or not has_gap { return :swim_on }
  if holding.brings_one(:back, crossing) { :close_gap } else { :leave_them }
}

// One that hesitates, and that she could still save.
spec fn needs_her(beast: Animal, crossing: Crossing) -> Bool {
  crossing.is_hesitating(beast) and beast.stamina > 0
}

// A swimmer that's short of the last 4m, on a line that ends short of them too.
spec fn runs_out_of_line(beast: Animal, crossing: Crossing) -> Bool {
  beast.state == :swimming and beast.place.y < 20_000 and crossing.line_of(beast).end() < 20_000
}

// She's leading, alone, in the first 5m. One on the bank needs no example but hers, and one there
// sees enough to dare.
spec fn is_seen_in_shallows(crossing: Crossing) -> Bool {
  animals = crossing.animals
  cow = animals[0]
  cow.state == :swimming
    and cow.stamina > 0
    and cow.place.y < 5000
    and not animals.any(beast => beast.kind != :old_cow and beast.state == :swimming)
    and animals.any(beast => beast.state == :waiting and beast.threshold <= 1)
    and animals.any(
      beast => beast.state == :waiting
        and herd.seen_to_have_gone(animals, beast.place, crossing.stream.sight) >= beast.threshold
    )
}

// She's leading, and one that she could save hesitates behind her. None that's level or ahead has
// outrun its line.
spec fn has_gap_behind(crossing: Crossing) -> Bool {
  cow = crossing.animals[0]
  cow.state == :swimming
    and cow.stamina > 0
    and crossing.animals.any(beast => needs_her(beast, crossing) and beast.place.y < cow.place.y)
    and not crossing.animals.any(
      beast => needs_her(beast, crossing)
        and beast.place.y >= cow.place.y
        and beast.place.y >= crossing.line_of(beast).end()
    )
}

// What each piece of advice tells the player about the herd and the old cow.
spec fn is_true_of(advice: Advice, crossing: Crossing) -> Bool {
  animals = crossing.animals
  cow = animals[0]
  has_column = animals.any(beast => beast.kind != :old_cow and beast.state == :swimming)
  has_volunteer = animals.any(
    beast => beast.kind != :old_cow and beast.state == :waiting and beast.threshold <= 1
  )
  is_leading = cow.state == :swimming and cow.stamina > 0
  has_short_line = animals.any(beast => runs_out_of_line(beast, crossing))
  match advice {
    :go_upstream | :gather | :plunge => cow.state == :waiting and has_volunteer and not has_column
    // She's only told to wait where waiting works.
    :draw_them_in =>
      is_seen_in_shallows(crossing) and holding.would_bring_one(:into_water, crossing)
    :go_back => is_leading and has_volunteer and not has_column
    :swim_on => is_leading
      and animals.any(beast => needs_her(beast, crossing) and beast.place.y >= cow.place.y)
    :close_gap => has_gap_behind(crossing) and holding.would_bring_one(:back, crossing)
    :leave_them => has_gap_behind(crossing) and not holding.would_bring_one(:back, crossing)
    :lead => is_leading and has_column and not animals.any(beast => needs_her(beast, crossing))
    :rejoin => cow.state == :waiting and has_column and has_short_line
    :cross_alone => (cow.state == :waiting or is_leading) and not has_volunteer and not has_column
    :spent => cow.state == :swimming and cow.stamina == 0
    :watch => cow.state == :waiting and has_column and not has_short_line
    :watch_or_skip => cow.state is :landed | :swept and has_column
  }
}

// There's no advice once the crossing is over.
pub fn advise(crossing: Crossing) -> Advice? {
  claim if result is some(advice) { is_true_of(advice, crossing) } else { crossing.is_settled() }

  // She's always told to hold where that would work, and otherwise what to do instead.
  claim if is_seen_in_shallows(crossing) {
    result == if holding.would_bring_one(:into_water, crossing) { :draw_them_in } else { :go_back }
  }

  claim if has_gap_behind(crossing) {
    result == if holding.would_bring_one(:back, crossing) { :close_gap } else { :leave_them }
  }

  cow = crossing.cow()
  if cow.is_out() {
    return if crossing.is_over() { none } else { :watch_or_skip }
  }

  if cow.state is :swimming and cow.is_spent() { return :spent }
  has_column = crossing.animals.any(beast => beast.is_following())
  if has_column { with_column(crossing) } else { without_column(crossing) }
}
