import ./coaster { Pull }
import ./timber { Percent, Wood }
import ./vector { Vector }

// A pull on Joint 9–8 of seed 1927, which grows from nothing if it's slow.
fn pull(deck: Deck, is_slow: Bool = false) -> Move {
  node = deck.coaster.trestle.showpiece()
  :pull(Pull { node, reach: Vector { x: 7.0 }, drawn: if is_slow { 0 } else { 10_000 } })
}

// The seed, the milliseconds and the slips of the take that's kept.
fn summary(deck: Deck) -> (Int, Int, Int)? {
  deck.kept.map(kept => (kept.start.trestle.seed, kept.length(), kept.slip_count))
}

test "a take that begins in mid-groan counts only its own slips, and changes none" {
  var deck = Deck(1927)
  deck.make(pull(deck))
  expect deck.advance(200).size > 50
  var alone = copy deck.coaster
  deck.record()
  slips = deck.advance(300)
  deck.stop()
  expect slips == alone.advance(300) and deck.coaster == alone
  expect summary(deck) == (1927, 300, slips.size) and slips.size > 50
}

test "a take ends by itself at 60 s, in the middle of a frame, and the hand keeps its hold" {
  set_time_limit(120s)
  var deck = Deck(1927)
  deck.record()
  _ = deck.advance(59_990)
  deck.make(pull(deck))
  var alone = copy deck.coaster
  (within, beyond) = (alone.advance(10), alone.advance(90))
  expect deck.advance(100) == within + beyond and deck.coaster == alone
  expect deck.mode is :idle and summary(deck) == (1927, 60_000, within.size)
}

test "a rebuild ends a take, and only one with a slip replaces it" {
  var deck = Deck(1927)
  deck.record()
  deck.make(pull(deck))
  count = deck.advance(500).size
  deck.rebuild(7)
  expect deck.mode is :idle and summary(deck) == (1927, 500, count) and not deck.was_silent

  deck.record()
  _ = deck.advance(each(0, 300))
  deck.stop()
  expect summary(deck) == (1927, 500, count) and deck.was_silent

  deck.record()
  deck.make(pull(deck))
  new_count = deck.advance(400).size
  deck.stop()
  expect summary(deck) == (7, 400, new_count) and not deck.was_silent
}

// Lets this many milliseconds pass, a frame at a time.
fn pass(edit deck: Deck, milliseconds: Size, frame: Size) -> List<Slip> {
  var slips = List<Slip>()
  for done in 0..milliseconds by frame {
    slips.append(deck.advance(min(frame, milliseconds - done)))
  }

  slips
}

fn record_ride(edit deck: Deck) -> List<Slip> {
  deck.record()
  deck.make(:dispatch)
  slips = pass(edit deck, 25_000, 16)
  deck.stop()
  slips
}

test "a ride is replayed exactly, in Oak too, and slips far more on loose bolts" {
  set_time_limit(5m)
  var deck = Deck(1927)
  recorded = record_ride(edit deck)
  expect summary(deck) == (1927, 25_000, 1722)
  for turn in [Move.use_wood(:oak), :tighten_all(0), :soak(0)] {
    deck.replay()
    expect deck.coaster == Coaster(1927)
    early = deck.advance(2000)
    deck.make(turn)
    slips = early + deck.advance(23_000)
    expect if turn is :tighten_all(_) { slips.size > 3 * 1722 } else { slips == recorded }
    expect deck.mode is :idle and summary(deck) == (1927, 25_000, 1722)
  }

  expect deck.coaster.joints.count(joint => joint.slips > 0) == 48
}

fn pull_slowly(edit deck: Deck, frame: Size) -> List<Slip> {
  deck.make(pull(deck, is_slow: true))
  held = pass(edit deck, 12_000, frame)
  deck.make(:let_go)
  held + pass(edit deck, 6000, frame)
}

test "a pull that's done again gives fewer slips, and one that's replayed gives the same" {
  set_time_limit(5m)
  var deck = Deck(1927)
  deck.record()
  recorded = pull_slowly(edit deck, 16)
  deck.stop()
  expect recorded.size == 352 and pull_slowly(edit deck, 16).size == 296
  for frame in [16, 100] {
    deck.replay()
    expect pass(edit deck, 18_000, frame) == recorded
  }
}

type Gesture =
  | tow(u8)
  | ride
  | brake
  | pull(u8, i8, is_slow: Bool)
  | aim(i8)
  | let_go
  | tighten(u8, Percent)
  | tighten_all(Percent)
  | soak(Percent)
  | blow(Percent)
  | use_wood(Wood)
  | nudge(u8)

// Each gesture is followed by some milliseconds.
type Play = List<(Gesture, u8)> where it.size <= 6

fn play(edit deck: Deck, gestures: Play) -> List<Slip> {
  var slips = List<Slip>()
  joints = deck.coaster.joints.size
  for (gesture, pause) in gestures {
    deck.make(match gesture {
      :tow(x) => :tow(F64(x))
      :ride => :dispatch
      :brake => :brake
      :pull(node, x, is_slow) => {
        drawn = if is_slow { 0 } else { 10_000 }
        :pull(Pull { node: Int(node) % joints, reach: Vector { x: F64(x) }, drawn })
      }
      :aim(y) => :aim(Vector { y: F64(y) })
      :let_go => :let_go
      :tighten(node, tightness) => :tighten(Int(node) % joints, tightness)
      :tighten_all(tightness) => :tighten_all(tightness)
      :soak(wetness) => :soak(wetness)
      :blow(strength) => :blow(strength)
      :use_wood(wood) => :use_wood(wood)
      :nudge(node) => :nudge(Int(node) % joints)
    })

    slips.append(deck.advance(Int(pause)))
  }

  slips
}

test "whatever comes before, in and after a take, its replay is exact and then lets go" (
  before: Play,
  during: Play,
  after: Play,
  frame: u8,
  is_rebuilt: Bool,
) {
  set_time_limit(120s)
  var deck = Deck(1927)
  _ = play(edit deck, before)

  // A shove one way or the other makes sure of a slip.
  deck.make(:tighten_all(0))
  deck.record()
  opening = play(edit deck, [(:pull(40, 100, false), 100), (:pull(40, -100, false), 100)])
  recorded = opening + play(edit deck, during)
  deck.stop()
  var carrying_on = copy deck.coaster
  carrying_on.pull = none

  if is_rebuilt { deck.rebuild(7) }
  _ = play(edit deck, after)
  deck.replay()
  (_, length, count) = summary(deck) else panic("the take is kept")
  expect count == recorded.size
  expect pass(edit deck, length + 50, Int(frame) + 1) == recorded + carrying_on.advance(50)
  expect deck.mode is :idle and deck.coaster == carrying_on
}

test "a turn leaves a replay running, and the take's own later turn still happens" {
  var deck = Deck(1927)
  deck.record()
  deck.make(pull(deck))
  _ = play(edit deck, [(:soak(10), 100), (:soak(20), 100)])
  deck.stop()
  deck.replay()
  _ = play(edit deck, [(:blow(5), 50), (:soak(90), 50), (:tighten(3, 0), 0)])
  expect deck.mode == :replaying(100) and deck.coaster.lumber.wetness == 90
  _ = deck.advance(1)
  expect deck.coaster.lumber.wetness == 20 and deck.coaster.wind == 5
}

test "a nudge adds its slip to a replay, which runs on with the take's own, and isn't kept" {
  var deck = Deck(1927)
  deck.record()
  deck.make(pull(deck))
  recorded = play(edit deck, [(:ride, 100), (:nudge(7), 100), (:brake, 100)])
  deck.stop()
  deck.replay()
  var slips = deck.advance(50)
  added = slips.size
  slips.append(play(edit deck, [(:nudge(9), 250)]))
  expect slips.remove(added).joint == 9 and slips == recorded

  deck.replay()
  expect deck.advance(300) == recorded and recorded.any(slip => slip.joint == 7)
}
