fn after(arrows: [Arrow]) -> Text {
  var heading = Heading {}
  for arrow in arrows { heading = heading.turned(arrow) }
  heading.symbol()
}

test "an arrow starts her off, and then swings her an eighth of a turn at a time" {
  expect after([]) == "•" and after([:up]) == "↑" and after([:up, :up]) == "↑"
  expect after([:up, :left]) == "↖" and after([:up, :left, :left]) == "←"
  expect after([:up, :left, :up]) == "↑" and after([:up, :left, :right]) == "↑"
  expect after([:right, :down]) == "↘" and after([:right, :down, :up]) == "→"
}

test "the opposite arrow turns her about" {
  expect after([:left, :right]) == "→" and after([:up, :down]) == "↓"
}

test "an arrow that's held points her its way" (start: Heading, arrow: Arrow) {
  expect start.turned(arrow).turned(arrow).turned(arrow) == Heading {}.turned(arrow)
}
