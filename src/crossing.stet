// One attempt at the river, a tick at a time.
import ./animal { Animal, Stride }
import ./ending
import ./heading { Arrow, Heading }
import ./herd
import ./river { Along, Place, River, Speed }
import ./shelter
import ./steering
import ./line { Line }

pub type Crossing {
  pub readonly stream: River,
  // The old cow comes first.
  pub readonly animals: List<Animal>,
  pub readonly heading: Heading = Heading {},
  // One for each of her plunges so far, in order.
  pub readonly lines: List<Line> = [],
  pub readonly ticks: Size = 0,
}
  claim @animals.size == 1 + @stream.adults + @stream.calves
  claim @animals.count(beast => beast.kind == :calf) == @stream.calves
  claim every index, beast in @animals { (beast.kind == :old_cow) == (index == 0) }
  claim every beast in @animals { beast.is_where_it_says(@stream) }
  claim herd.has_names_for(@animals)
  // Only the old cow would go with nobody to follow.
  claim every index in 1..@animals.size { @animals[index].threshold >= 1 }
  // Nothing holds her back once she's steered in.
  claim @animals[0].is_fearless()
  // Whoever has gone in has the line of a real plunge. So while there's only one, they all keep it.
  claim every beast in @animals { @has_line_for(beast) }
  // Her line goes as far as she does, so she never takes a swimmer over only to leave it past the
  // end.
  claim if @animals[0].state == :swimming {
    @lines.last() is some(latest) and @animals[0].place.y < latest.end()
  }
  // These bind any method that's added later, as well as `tick`.
  claim every method { @stream.is_same_river(old @stream) }
  claim every method {
    every index in 0..@animals.size {
      is_lawful_step((old @animals)[index], @animals[index], old @animals, old @stream)
    }
  }
  claim every method {
    every index in 0..@animals.size { (old self).leaves_line_alone(index, self) }
  }
  // No part of a line ever moves once it has been laid, whoever keeps it and wherever she is.
  claim every method {
    every plunge, laid in old @lines {
      @line_from(plunge) is some(line) and line.keeps_all_of(laid)
    }
  }
  // The result never comes too soon: once it's up, nobody's fate changes.
  claim every method {
    if (old self).is_settled() {
      every index in 0..@animals.size { @animals[index].state == (old @animals)[index].state }
    }
  }

pub fn Crossing.new(stream: River, seed: Int) -> Crossing {
  claim result.stream == stream and result.heading == Heading {} and result.ticks == 0
  claim result.animals == herd.gather(stream, seed) and herd.is_gathered(result.animals)

  Crossing { stream, animals: herd.gather(stream, seed) }
}

// The river, with this herd in place of its own.
pub fn Crossing.of(stream: River, take animals: List<Animal>) -> Crossing {
  proved require herd.is_gathered(animals)
  proved require animals.count(beast => beast.kind == :calf) <= river.max_calves
  proved require animals.size - 1 - animals.count(beast => beast.kind == :calf) <= river.max_adults
  claim result.animals == old animals and result.ticks == 0
  claim result.stream
    == River { ..stream, adults: result.stream.adults, calves: result.stream.calves }

  calves = animals.count(beast => beast.kind == :calf)
  Crossing { stream: River { ..stream, adults: animals.size - 1 - calves, calves }, animals }
}

pub fn Crossing.cow(self) -> Animal { @animals[0] }

pub fn Crossing.tally(self) -> herd.Tally {
  // Nobody is lost or counted twice.
  claim result.waiting + result.swimming + result.landed + result.swept
    == 1 + @stream.adults + @stream.calves
  claim result.is_true_of(@animals)

  herd.tally(@animals)
}

pub fn Crossing.current_at(self, place: Place) -> Speed {
  claim shelter.is_true_current(result, @animals, place, @stream)

  shelter.current_at(@animals, place, @stream)
}

// The line of this plunge, counting from 0, if she has made it.
spec fn Crossing.line_from(self, plunge: Int) -> Line? {
  if 0 <= plunge < @lines.size { @lines[plunge] } else { none }
}

// It's still on the bank, or it has the line of a real plunge. That's so of everyone in `animals`.
pub spec fn Crossing.has_line_for(self, beast: Animal) -> Bool {
  beast.state == :waiting or beast.plunge < @lines.size
}

// The line that a swimmer keeps.
pub fn Crossing.line_of(self, beast: Animal) -> read Line {
  proved require beast.plunge < @lines.size

  @lines[beast.plunge]
}

// Her latest line, and each older one for as long as a swimmer keeps it.
pub fn Crossing.lines_in_use(self) -> List<Line> {
  claim if @lines.last() is some(latest) { result.has(latest) }
  claim every beast in @animals {
    if beast.state == :swimming { result.has(@line_of(beast)) }
  }

  claim every line in result {
    @lines.last() == line
      or any beast in @animals { beast.state == :swimming and @line_of(beast) == line }
  }

  var in_use = copy @lines.last_items(1)
  for beast in @animals {
    if beast.state is :swimming { in_use.push_unique(@line_of(beast)) }
  }

  in_use
}

// A follower hesitates when it has no line to keep: it's ahead of its own, or cut off by a gap.
pub fn Crossing.is_hesitating(self, beast: Animal) -> Bool {
  proved require @has_line_for(beast)
  claim if beast.is_where_it_says(@stream) {
    result
      == (beast.kind != :old_cow
        and beast.state == :swimming
        and beast.place.y < 20_000
        and (beast.place.y >= @line_of(beast).end() or beast.resolve == 0))
  }

  beast.is_following() and steering.aim_for(beast, @line_of(beast), @stream) is none
}

// Whoever is still waiting by then has nobody left to follow.
pub fn Crossing.is_over(self) -> Bool {
  claim result == @is_settled()

  @cow().is_out() and @tally().swimming == 0
}

pub spec fn Crossing.is_settled(self) -> Bool {
  @animals[0].state is :landed | :swept and every beast in @animals { beast.state != :swimming }
}

pub fn Crossing.steer(edit self, arrow: Arrow) {
  claim self == Crossing { ..old self, heading: (old @heading).turned(arrow) }

  @heading = @heading.turned(arrow)
}

pub fn Crossing.hold(edit self) {
  claim self == Crossing { ..old self, heading: Heading {} }

  @heading = Heading {}
}

// The same crossing, but with the old cow holding her place.
pub fn Crossing.held(self) -> Crossing { Crossing { ..self, heading: Heading {} } }

// The herd gathers by the old cow while she's on the bank, and then where she went in.
fn Crossing.rally(self) -> Along {
  if @cow().state != :waiting and @lines.last()?.entry() is some(entry) {
    entry
  } else {
    @cow().place.x
  }
}

fn Crossing.stride(self, index: Size, current: Speed, dares: Bool) -> Stride {
  require index < @animals.size

  // Apart from the shoves of its neighbors, a swimmer has only its own strength to move it.
  claim if @animals[index].state == :swimming {
    shove = if index == 0 { Stride {} } else { steering.jostle(@animals, index) }
    (result.x - shove.x).abs() <= @animals[index].kind.swim
      and (result.y - shove.y).abs() <= @animals[index].kind.swim
  }

  beast = @animals[index]
  if index == 0 and not beast.is_out() { return steering.lead(beast, @heading, current) }
  if beast.state is :waiting and dares and beast.qualms == 0 {
    return steering.plunge(beast, @rally())
  }

  shove = steering.jostle(@animals, index)
  wish = match beast.state {
    :waiting => steering.bunch(beast, @rally(), shove, is_led: @cow().state == :waiting)
    :swimming => steering.swim(beast, steering.aim_for(beast, @line_of(beast), @stream), current)
    :landed | :swept => steering.recover(beast, @stream)
  }

  wish.plus(shove)
}

// What may become of one animal in a tick.
spec fn is_lawful_step(before: Animal, after: Animal, animals: [Animal], stream: River) -> Bool {
  has_seen_enough = herd.seen_to_have_gone(animals, before.place, stream.sight) >= before.threshold
  is_no_stronger = after.stamina <= before.stamina
  after.is_same_animal(before) and is_no_stronger and match (before.state, after.state) {
    (:waiting, :waiting) | (:swimming, :swimming) | (:landed, :landed) => true
    (:swept, :swept) => after.washed_up_at == before.washed_up_at
    (:waiting, :swimming) => has_seen_enough and before.qualms == 0 and after.place.y == 0
    (:swimming, :waiting) => before.kind == :old_cow
    (:swimming, :landed) =>
      stream.ramp_start <= after.place.x < stream.ramp_end and before.stamina > 0
    (:swimming, :swept) => after.place.x >= stream.ramp_end and after.washed_up_at == after.place.x
    else => false
  }
}

// She's swimming within the sight of the one at `index`, and is at least as far across as it is.
spec fn Crossing.is_in_her_reach(self, index: Size) -> Bool {
  (cow, beast) = (@animals[0], @animals[index])
  cow.state == :swimming
    and cow.place.y >= beast.place.y
    and herd.squared_distance(beast.place, cow.place) <= @stream.sight * @stream.sight
}

// A swimmer that's out of her reach keeps the line that it had. If she's still swimming that line,
// she may add to its end, and otherwise it stays just as she left it.
spec fn Crossing.leaves_line_alone(self, index: Size, after: Crossing) -> Bool {
  is_swimming = @animals[index].state == :swimming and after.animals[index].state == :swimming
  if is_swimming and not after.is_in_her_reach(index) {
    (had, has) = (@line_of(@animals[index]), after.line_of(after.animals[index]))
    is_still_hers =
      @animals[0].state == :swimming and @lines.last() == had and after.lines.last() == has
    has == had or (is_still_hers and has.is_drawn_on_from(had, after.animals[0].place))
  } else {
    true
  }
}

// One that waits loses a qualm in each tick that it sees enough others go, and in no other.
spec fn Crossing.emboldens(self, index: Size, after: Animal) -> Bool {
  before = @animals[index]
  seen = herd.seen_to_have_gone(@animals, before.place, @stream.sight)
  after.qualms == if seen >= before.threshold { max(before.qualms - 1, 0) } else { before.qualms }
}

// A swimmer is carried and tired by the current where it is, as the swimmers have slowed it.
spec fn Crossing.carries(self, index: Size, after: Animal) -> Bool {
  before = @animals[index]
  current = shelter.current_at(@animals, before.place, @stream)
  stride = @stride(index, current, herd.dares(before, @animals, @stream))
  y = before.place.y + stride.y
  after.place.x == (before.place.x + stride.x + current).clamp(0, river.length - 1)
    and (after.state != :swimming or after.place.y == y.clamp(0, river.width - 1))
    and (after.state != :waiting or after.place.y == max(y, -river.near_bank_depth))
    and after.stamina == max(before.stamina - 20 - current / 2 - max(-stride.x, 0), 0)
    and comes_out_when_due(before, after, y, @stream)
}

// Nobody is counted out before it has swum the river or reached the bend, and nobody who gets to
// the ramp with strength left is turned away. `y` is how far over its stroke takes it.
spec fn comes_out_when_due(before: Animal, after: Animal, y: Int, stream: River) -> Bool {
  has_footing =
    after.place.x >= stream.ramp_end or (after.place.x >= stream.ramp_start and before.stamina > 0)
  (after.state is :landed | :swept)
    == (after.place.x == river.length - 1 or (y >= river.width and has_footing))
}

// What the player feels of that, said without her stride. Headed straight over or back, the old cow
// drifts at the speed of the water. Holding her place, she drifts by what she can't swim against.
spec fn Crossing.carries_cow(self, after: Animal) -> Bool {
  cow = @animals[0]
  current = shelter.current_at(@animals, cow.place, @stream)
  drift = if @heading.across == 0 { max(current - cow.kind.swim, 0) } else { current }
  if cow.state == :swimming and cow.stamina > 0 and @heading.downstream == 0 {
    after.place.x == min(cow.place.x + drift, river.length - 1)
  } else {
    true
  }
}

fn Crossing.next_for(self, index: Size) -> Animal {
  require index < @animals.size
  claim is_lawful_step(@animals[index], result, @animals, @stream)
  claim result.is_where_it_says(@stream)
  claim result.plunge == @animals[index].plunge
  claim if @animals[index].state == :waiting { @emboldens(index, result) }
  claim if @animals[index].state == :swimming { @carries(index, result) }
  claim if index == 0 { @carries_cow(result) }
  claim if index > 0 and ending.is_foremost(@animals, index) {
    ending.makes_headway(@animals[index], result)
  }

  claim if index == 0 and @animals[0].state == :waiting and @heading.across <= 0 {
    result.state == :waiting
  }

  claim if index == 0 and ending.cows_way_to_go(@animals[0], @heading) > 0 {
    ending.cows_way_to_go(result, @heading) < ending.cows_way_to_go(@animals[0], @heading)
  }

  beast = @animals[index]
  current = @current_at(beast.place)
  dares = herd.dares(beast, @animals, @stream)
  moved = beast.moved(@stride(index, current, dares), current, dares, @stream)
  Animal { ..moved, resolve: steering.next_resolve(beast, @animals) }
}

// Returns the animal at `index` a tick later, when the old cow has become `cow` and `latest` is her
// last plunge. It takes that line if it's only now going in, or if she takes it over.
fn Crossing.next_in_line(self, index: Size, cow: Animal, latest: Int) -> Animal {
  require index < @animals.size
  proved require cow == @next_for(0) and latest <= @lines.size

  // Nobody goes in before she has, so there's a line for whoever needs one.
  proved require latest >= 0
    or (cow.state == :waiting and every beast in @animals { beast.state == :waiting })

  next = @next_for(index)
  goes_in = @animals[index].state == :waiting and next.state == :swimming
  takes_latest = goes_in or herd.takes_over(cow, next, @stream)
  if takes_latest { Animal { ..next, plunge: latest } } else { next }
}

// Every animal acts on what it saw before the tick, so their order in the herd gives no advantage.
pub fn Crossing.tick(edit self) {
  claim @heading == old @heading and @ticks == old @ticks + 1
  claim @stream.midstream_current
    == if @ticks % river.ticks_per_rise == 0 {
      min(old @stream.midstream_current + 1, @stream.crest)
    } else {
      old @stream.midstream_current
    }

  claim every index in 0..@animals.size {
    match (old @animals)[index].state {
      :waiting => (old self).emboldens(index, @animals[index])
      :swimming => (old self).carries(index, @animals[index])
      :landed | :swept => true
    }
  }

  claim (old self).carries_cow(@animals[0])

  // Each plunge starts a new line, and nothing else does.
  claim if (old @animals)[0].state == :waiting and @animals[0].state == :swimming {
    @lines.last() is some(latest)
      and @lines == old @lines + [latest]
      and latest.starts_at(@animals[0].place)
  } else {
    @lines.size == (old @lines).size
  }

  // Those of her earlier plunges stay just as she left them.
  claim every plunge in 0..@lines.size - 1 { @line_from(plunge) == (old self).line_from(plunge) }

  // Her line grows just when she passes its end, and from where she then is.
  claim if (old @animals)[0].state == :swimming and @animals[0].state == :swimming {
    @lines.last() is some(latest)
      and (old @lines).last() is some(laid)
      and latest.is_drawn_on_from(laid, @animals[0].place)
  }

  // A swimmer takes her latest line as it goes in, and after that just when it's in her reach.
  claim every index, beast in @animals {
    was = (old @animals)[index]
    if beast.state == :swimming {
      beast.plunge
        == if was.state == :waiting or @is_in_her_reach(index) {
          @lines.size - 1
        } else {
          was.plunge
        }
    }
  }

  // Nobody goes before the old cow, and she doesn't go unless she's steered in.
  claim if (old @animals).all(beast => beast.state == :waiting) {
    every index in 1..@animals.size { @animals[index].state == :waiting }
  }

  claim if (old @animals)[0].state == :waiting and @heading.across <= 0 {
    @animals[0].state == :waiting
  }

  // Left to herself, she comes out in the end, or is left standing on the near bank.
  claim if ending.cows_way_to_go((old @animals)[0], @heading) > 0 {
    ending.cows_way_to_go(@animals[0], @heading)
      < ending.cows_way_to_go((old @animals)[0], @heading)
  }

  // Once she's out of the river for good, each tick brings the end nearer.
  claim if (old @animals)[0].state is :landed | :swept and not (old self).is_settled() {
    ending.way_to_go(@animals) < ending.way_to_go(old @animals)
  }

  spec before = @animals
  spec is_ending = @cow().is_out() and not @is_settled()
  cow = @next_for(0)
  is_plunge = @cow().state == :waiting and cow.state == :swimming
  latest = @lines.size + Int(is_plunge) - 1
  @animals = List.filled_by(@animals.size, index => @next_in_line(index, cow, latest))
  prove if is_ending { ending.way_to_go(@animals) < ending.way_to_go(before) } by {
    ending.draws_nearer(before, @animals)
  }

  if is_plunge { @lines.push(Line.new()) }
  if cow.state is :swimming { @lines[latest].record(cow.place) }
  @ticks += 1
  if @ticks % river.ticks_per_rise == 0 { @stream.rise() }
}
