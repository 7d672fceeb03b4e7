// A line of coaching for whatever is happening now.
import ./crossing { Crossing }

pub table Advice | words: Str                                     | is_urgent: Bool {
  go_upstream    | "The current runs to the right, so walk the herd well upstream of the ramp (←)." | false
  gather         | "Hold (space) while they bunch up. Not too long: the river is rising." | false
  plunge         | "They're bunched, and nobody wants to go first. Plunge (↑)!" | false
  draw_them_in   | "Hold (space) in the shallows until the boldest follow you." | true
  go_back        | "Nobody is following. Swim back (↓) to where they can see you." | true
  swim_on        | "They're passing you, and have no line to follow. Swim on (↑)!" | true
  close_gap      | "A gap! Those behind it hesitate (?) and drift. Wait for them, or swim back." | true
  lead           | "Lead them on a slant to the ramp (^), and stay close to the head of the column." | false
  spent          | "The old cow is spent, and the river has her." | true
  watch          | "It's up to the herd now."                     | false
  over           | "Press r to try this crossing again, or n for the next river." | false
}

// A shorter slant than this leaves the column fighting the current.
const least_slant = 14_000
const bunch_reach = 15_000
const shallows = 5000

fn on_bank(crossing: Crossing) -> Advice {
  cow = crossing.cow()
  if cow.place.x > crossing.stream.ramp_start - least_slant { return :go_upstream }
  is_bunched = crossing.animals.all(
    beast => beast.state != :waiting or beast.place.is_within(bunch_reach, cow.place)
  )
  if is_bunched { :plunge } else { :gather }
}

fn in_water(crossing: Crossing) -> Advice {
  cow = crossing.cow()
  if cow.is_spent() { return :spent }
  if crossing.tally().waiting == crossing.animals.size - 1 {
    return if cow.place.y < shallows { :draw_them_in } else { :go_back }
  }

  is_overtaken = crossing.animals.any(
    beast => beast.state == :swimming and crossing.trail.aim(beast.place.y) is none
  )
  if is_overtaken { return :swim_on }
  if crossing.animals.any(beast => beast.is_cut_off()) { :close_gap } else { :lead }
}

pub fn advise(crossing: Crossing) -> Advice {
  match crossing.cow().state {
    :waiting => on_bank(crossing)
    :swimming => in_water(crossing)
    :landed | :swept => if crossing.is_over() { :over } else { :watch }
  }
}
