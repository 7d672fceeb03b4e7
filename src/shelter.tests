import ./animal { Kind, State }

const midstream = Place { x: 30_000, y: 12_000 }
const open = river.mara.midstream_current

fn body(upstream: Int, aside: Int = 0, kind: Kind = :adult, state: State = :swimming) -> Animal {
  place = Place { x: midstream.x - upstream, y: midstream.y + aside }
  Animal { kind, threshold: 1, place, stamina: 1000, state }
}

fn behind(animals: [Animal]) -> Speed { current_at(animals, midstream, river.mara) }

test "a swimmer slows the water just downstream, and nowhere else" {
  expect behind([body(1000)]) < behind([body(4000)]) < open
  expect behind([body(1000, aside: each(-1700, 1700))]) < open
  expect behind([body(each(-1000, 0, 6000))]) == open
  expect behind([body(1000, aside: each(-1800, 1800))]) == open
}

test "only swimmers give shelter" {
  expect behind([]) == open
  expect behind([body(1000, state: each(State.waiting, State.landed, State.swept))]) == open
}

test "a big body gives more shelter than a small one" {
  expect behind([body(1000, kind: :old_cow)])
    < behind([body(1000)])
    < behind([body(1000, kind: :calf)])
}

test "a calf can hold its line behind a dense column, but not behind one adult" {
  expect behind(List.filled_by(8, n => body(1000 + n / 2 * 1000, aside: n % 2 * 1000)))
    < Kind.calf.swim * 4 / 5
  expect behind([body(2500)]) > Kind.calf.swim
}
