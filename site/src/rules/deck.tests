import ./coaster { Lean }
import ./vector { Vector }

// A pull on Joint 9–8 of seed 1927, which grows from nothing if it's slow.
fn pull(deck: Deck, is_slow: Bool = false) -> Move {
  node = deck.coaster.trestle.showpiece()
  :lean(Lean { node, reach: Vector { x: 7.0 }, drawn: if is_slow { 0 } else { 10_000 } })
}

// The seed, the milliseconds and the slips of the take that's kept.
fn summary(deck: Deck) -> (Int, Int, Int)? {
  deck.kept.map(kept => (kept.start.trestle.seed, kept.length(), kept.slip_count))
}

test "a take that begins in mid-groan counts only its own slips, and changes none" {
  var deck = Deck(1927)
  deck.make(pull(deck))
  expect deck.advance(200).size > 50
  var alone = copy deck.coaster
  deck.record()
  slips = deck.advance(300)
  deck.stop()
  expect slips == alone.advance(300) and deck.coaster == alone
  expect summary(deck) == (1927, 300, slips.size) and slips.size > 50
}

test "a take ends by itself at 60 s, in the middle of a frame, and the hand keeps its hold" {
  set_time_limit(120s)
  var deck = Deck(1927)
  deck.record()
  _ = deck.advance(59_990)
  deck.make(pull(deck))
  var alone = copy deck.coaster
  (within, beyond) = (alone.advance(10), alone.advance(90))
  expect deck.advance(100) == within + beyond and deck.coaster == alone
  expect deck.mode is :idle and summary(deck) == (1927, 60_000, within.size)
}

test "a rebuild ends a take, and only one with a slip replaces it" {
  var deck = Deck(1927)
  deck.record()
  deck.make(pull(deck))
  count = deck.advance(500).size
  deck.rebuild(7)
  expect deck.mode is :idle and summary(deck) == (1927, 500, count) and not deck.was_silent

  deck.record()
  _ = deck.advance(each(0, 300))
  deck.stop()
  expect summary(deck) == (1927, 500, count) and deck.was_silent

  deck.record()
  deck.make(pull(deck))
  new_count = deck.advance(400).size
  deck.stop()
  expect summary(deck) == (7, 400, new_count) and not deck.was_silent
}
