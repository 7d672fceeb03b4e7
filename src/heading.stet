// Which way the player has pointed the old cow. A terminal can't say when a key is released, so she
// keeps her heading until the next key.

pub type Arrow = up | down | left | right
pub type Sign = Int where -1 <= it <= 1

// With both parts 0, she holds her place.
pub data Heading { downstream: Sign = 0, across: Sign = 0 }

// Returns the parts of a heading along an arrow's axis and across it, after that arrow is pressed.
fn swing(along: Sign, aside: Sign, pressed: Sign) -> (Sign, Sign) {
  if along == pressed or aside == 0 { (pressed, 0) } else { (along + pressed, aside) }
}

// An arrow swings her an eighth of a turn toward its direction, or about-turns her if it's directly
// behind her.
pub fn Heading.turned(self, arrow: Arrow) -> Heading {
  // No other arrow turns her toward the water.
  claim if arrow != :up and @across <= 0 { result.across <= 0 }

  pressed: Sign = if arrow is :up | :right { 1 } else { -1 }
  if arrow is :up | :down {
    (across, downstream) = swing(@across, @downstream, pressed)
    Heading { downstream, across }
  } else {
    (downstream, across) = swing(@downstream, @across, pressed)
    Heading { downstream, across }
  }
}

pub fn Heading.symbol(self) -> Str {
  [["↙", "↓", "↘"], ["←", "•", "→"], ["↖", "↑", "↗"]][@across + 1][@downstream + 1]
}
