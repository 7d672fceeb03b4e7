// The state of the game, which screen it's on, and what works there. It doesn't draw or read keys.
import ./advice { Advice, advise }
import ./crossing { Crossing }
import ./heading { Arrow }
import ./herd
import ./migration { Leg, Migration }
import ./river { Stage }
import ./skip

// In practice, each river has a fresh herd.
pub type Mode = migration(Migration) | practice(Stage)

pub type App {
  // The seed of the herd.
  pub readonly seed: u32,
  pub readonly mode: Mode,
  // The try that's being played.
  pub readonly crossing: Crossing,
  // The advice can take 100 ticks to work out, which is too slow to do for each key that's pressed.
  pub readonly advice: Advice?,
  // The river's card is shown, and the game waits, for as long as the herd is arriving.
  is_arriving: Bool = false,
  // The help is shown for as long as the game is paused.
  is_paused: Bool = false,
}
  // The saved advice is never stale. It doesn't go by her heading, so `steer` and `hold` keep it.
  claim if advise(@crossing) returns fresh { @advice == fresh }
  claim if @mode is :migration(journey) {
    herd.is_same_herd(journey.arrival.animals, @crossing.animals) and journey.seed == @seed
  }
  // Practice has no opening cards.
  claim if @is_arriving { @mode is :migration(_) }
  // The last card is only ever over a crossing that has ended.
  claim if @mode is :migration(journey) and journey.has_ended() { @crossing.is_settled() }

// Each of these but `:river` is a card that's laid over the river.
pub type Screen = help | opening_card(read Migration) | river | result | last_card(read Migration)

// `:play` is steering, holding and the passing of time.
pub type Action = play | skip | retry | move_on | close_card

// The help can be opened over any screen, and the game can always be quit.
table works_on(action: Action, screen: Screen, is_practice: Bool) -> Bool {
  :play or :retry | :river or :result or :last_card(_) | _    => true
  :skip           | :river                             | _    => true
  :move_on        | :river                             | true => true
  :move_on        | :result or :last_card(_)           | _    => true
  :close_card     | :help or :opening_card(_)          | _    => true
  _               | _                                  | _    => false
}

pub fn App.screen(self) -> Screen {
  if @is_paused { :help } else { @screen_under_help() }
}

fn App.screen_under_help(self) -> Screen {
  match @mode {
    :migration(journey) if journey.has_ended() => :last_card(journey)
    _ if @crossing.is_over() => :result
    :migration(journey) if @is_arriving => :opening_card(journey)
    else => :river
  }
}

pub fn App.allows(self, action: Action) -> Bool {
  // These two work while the help is open, just where they would without it, and then close it.
  screen = if action is :retry | :move_on { @screen_under_help() } else { @screen() }
  works_on(action, screen, is_practice: @mode is :practice(_))
}

fn at_stage(stage: Stage, seed: u32) -> App {
  crossing = Crossing.new(river.route[stage], seed)
  App { seed, mode: :practice(stage), advice: advise(crossing), crossing }
}

fn migrating(take journey: Migration) -> App {
  proved require not journey.has_ended()

  crossing = journey.arrival
  App { seed: journey.seed, advice: advise(crossing), crossing, mode: :migration(journey) }
}

pub fn App.new(seed: u32) -> App { App { ..migrating(Migration.new(seed)), is_paused: true } }

pub fn App.practice(stage: Stage, seed: u32) -> App {
  App { ..at_stage(stage, seed), is_paused: true }
}

pub fn App.toggle_help(edit self) { @is_paused = not @is_paused }

// Closes the help, or else a river's opening card.
pub fn App.close_card(edit self) {
  if @is_paused { @is_paused = false } else { @is_arriving = false }
}

pub fn App.steer(edit self, arrow: Arrow) {
  claim @mode == old @mode

  @crossing.steer(arrow)
}

pub fn App.hold(edit self) {
  claim @mode == old @mode

  @crossing.hold()
}

pub fn App.tick(edit self) {
  claim @mode == old @mode

  @crossing.tick()
  @advice = advise(@crossing)
}

// The help, a river's opening card, the result or the last card.
spec fn App.shows_card(self) -> Bool {
  @is_paused
    or @is_arriving
    or @crossing.is_settled()
    or (@mode is :migration(journey) and journey.has_ended())
}

pub fn App.skip(edit self) {
  // It's the same try at the same river, and the migration is as it was.
  claim self == App { ..old self, crossing: @crossing, advice: @advice }
  claim if (old self).shows_card() or skip.never_ends(old @crossing) {
    self == old self
  } else {
    skip.is_result_of(@crossing, old @crossing)
  }

  if not @allows(:skip) { return }
  ended = skip.to_result(@crossing) else return
  @advice = advise(ended)
  @crossing = ended
}

pub fn App.retry(edit self) {
  // An abandoned try changes nothing but the count of tries.
  claim if old @mode is :migration(before) and not before.has_ended() and not old @is_arriving {
    @mode is :migration(after)
      and after.is_same_but_for_tries(before)
      and after.tries == before.tries + Int(old @crossing.ticks > 0)
      and @crossing == before.arrival
      and not @is_arriving
  }

  if not @allows(:retry) { return }
  match @mode {
    :practice(stage) => self = at_stage(stage, @seed)
    :migration(journey) if journey.has_ended() => self = migrating(Migration.new(@seed))
    :migration(journey) => {
      var next = journey
      next.abandon(@crossing)
      self = migrating(next)
    }
  }
}

// After the last river in practice, or a migration's last card, a new herd comes to the first
// river.
pub fn App.move_on(edit self) {
  // A migration only moves on from a result, and then keeps that result.
  claim if old @mode is :migration(before) and not before.has_ended() {
    if (old @crossing).is_settled() {
      @mode is :migration(after)
        and after.legs
          == before.legs + [Leg { animals: old @crossing.animals, tries: before.tries }]
        and (after.has_ended() or @crossing == after.arrival)
    } else {
      self == old self
    }
  }

  if not @allows(:move_on) { return }
  match @mode {
    :practice(stage) if stage + 1 < river.route.size => self = at_stage(stage + 1, @seed)
    :practice(_) => self = at_stage(0, @seed +% 1)
    :migration(journey) if journey.has_ended() => self = migrating(Migration.new(@seed +% 1))
    :migration(journey) => {
      var next = journey
      next.accept(@crossing.animals)
      self = if next.has_ended() {
        App { ..self, mode: :migration(next), is_paused: false }
      } else {
        App { ..migrating(next), is_arriving: true }
      }
    }
  }
}

test "in practice, moving on visits each river, and then brings a new herd" {
  var app = App.practice(0, 7)
  for name in ["Sand River", "Grumeti", "Mara"] {
    expect app.crossing.stream.name == name and app.seed == 7
    app.move_on()
  }

  expect app == at_stage(0, 8)
}

test "in practice, a retry is the same herd at the same river, before it rose" {
  var app = App.practice(0, 7)
  app.move_on()
  start = app
  for _ in 0..50 { app.tick() }

  app.retry()
  expect app == start
}
