fn summit(coaster: Coaster) -> Size { coaster.trestle.nearest(coaster.trestle.track.summit()) }

// Tows the train 20 meters at a steady pace.
fn tow(edit coaster: Coaster, meters_a_second: Int) -> List<Slip> {
  var slips = List<Slip>()
  for tick in 0..1000 / meters_a_second {
    coaster.train.tow(train.left_stop + F64(tick * meters_a_second) / 50.0)
    slips.append(coaster.advance(20))
  }

  slips
}

fn shove(edit coaster: Coaster) -> List<Slip> {
  coaster.pull = Pull { node: summit(coaster), reach: Vector { x: 9.0 } }
  coaster.advance(1500)
}

test "a coaster that's left alone never slips" (seed: Seed) {
  var coaster = Coaster(seed)
  expect coaster.advance(1000).is_empty()
}

// The force along a joint's seam, from the beams that end at it and the tilt of its post.
fn plain_force(coaster: Coaster, id: Size) -> F64 {
  (nodes, frame) = (coaster.trestle.nodes, coaster.frame)
  var force = 0.0
  for beam_id, beam in coaster.trestle.beams {
    along = nodes[beam.to].at - nodes[beam.from].at
    if beam.to == id {
      force += frame.tension(beam_id) * along.dot(nodes[id].seam) / along.length()
    }

    if beam.role == :post and (if nodes[id].tier == 0 { beam.from } else { beam.to }) == id {
      force += 75_000.0 * (frame.offset(beam.to).x - frame.offset(beam.from).x)
    }
  }

  force
}

test "once a gentle pull has crept in, each joint's load is what its own timbers put on it" {
  var coaster = Coaster(each(1, 1927))
  coaster.tighten_all(100)
  _ = coaster.advance(1000)
  coaster.pull = Pull { node: summit(coaster), reach: Vector { x: 0.6, y: -0.3 } }
  expect coaster.advance(10_000).is_empty()
  expect coaster.joints.count(joint => joint.load() > 200.0) > 20
  for id, joint in coaster.joints {
    expect joint.load().is_near(joint.load_under(plain_force(coaster, id)), 1.0)
  }
}

test "a slow train gives separate ticks, and a fast one runs them together" {
  seed = each(1, 2, 1927)
  var slow = Coaster(seed), fast = Coaster(seed)
  (ticks, groans) = (tow(edit slow, 1), tow(edit fast, 8))
  expect ticks.size > 40 and ticks.count(slip => slip.gap > 0.05) > ticks.size * 9 / 10
  expect groans.size > 200 and groans.count(slip => slip.gap < 0.05) > groans.size * 8 / 10
}

test "no stretch of the track is silent" {
  var coaster = Coaster(each(1..=12))
  coaster.train.dispatch()
  for stretch in 1..=6 {
    var heard = 0
    while coaster.train.x < 10.0 * F64(stretch) { heard += coaster.advance(50).size }
    expect heard >= 10
  }
}

test "joints tick on as the load creeps in, and then fall silent" {
  var coaster = Coaster(1927)

  // The pull is gradual, since a shove would swing the joints past where creep takes them.
  for tick in 0..=100 {
    coaster.pull = Pull { node: summit(coaster), reach: Vector { x: 0.09 * F64(tick) } }
    _ = coaster.advance(20)
  }

  _ = coaster.advance(1000)
  expect not coaster.advance(2000).is_empty()
  _ = coaster.advance(15_000)
  expect coaster.advance(5000).is_empty()
}

test "tight bolts and swollen wood slip less, and loose bolts more" {
  var loose = Coaster(1927), usual = Coaster(1927), wet = Coaster(1927), tight = Coaster(1927)
  loose.tighten_all(10)
  wet.lumber.wetness = 100
  tight.tighten_all(100)
  var counts = List<Int>()
  for coaster in [loose, usual, wet, tight] {
    var bedded = copy coaster
    _ = bedded.advance(2000)
    counts.push(shove(edit bedded).size)
  }

  expect counts[0] > counts[1] > counts[2] > counts[3] > 0
}

type Gesture =
  | tow(u8)
  | ride
  | pull(u8, i8, i8)
  | let_go
  | tighten(Percent)
  | soak(Percent)
  | blow(Percent)

test "whatever is done to it, the frame stands and the counts add up" (
  seed: Seed,
  gestures: [Gesture; 6],
) {
  var coaster = Coaster(seed), heard = 0
  for gesture in gestures {
    match gesture {
      :tow(x) => coaster.train.tow(F64(x))
      :ride => coaster.train.dispatch()
      :pull(node, x, y) => {
        reach = Vector { x: F64(x), y: F64(y) }
        coaster.pull = Pull { node: Int(node) % coaster.joints.size, reach }
      }
      :let_go => coaster.pull = none
      :tighten(tightness) => coaster.tighten_all(tightness)
      :soak(wetness) => coaster.lumber.wetness = wetness
      :blow(strength) => coaster.wind = strength
    }

    start = coaster.seconds()
    slips = coaster.advance(200)
    heard += slips.size
    expect slips.all(slip => start <= slip.time <= coaster.seconds())
    expect coaster.slip_count() == heard
    for node in 0..coaster.joints.size { expect coaster.frame.offset(node).length() < 3.0 }
  }
}

test "a breeze keeps it ticking, and a gale makes it groan" {
  var breeze = Coaster(1927), gale = Coaster(1927)
  breeze.wind = 35
  gale.wind = 100
  _ = (breeze.advance(10_000), gale.advance(10_000))
  (ticks, groans) = (breeze.advance(15_000), gale.advance(15_000))
  expect ticks.size > 15 and ticks.count(slip => slip.gap < 0.025) == 0
  expect groans.count(slip => slip.gap < 0.025) > 50
}

test "a violent shake still groans, and doesn't whistle at the rate of the steps" {
  var coaster = Coaster(1), slips = List<Slip>()
  for tick in 0..120 {
    reach = Vector { x: 30.0 * (F64(tick) / 10.0).sin() }
    coaster.pull = Pull { node: summit(coaster), reach }
    slips.append(coaster.advance(16))
  }

  expect slips.count(slip => slip.gap < 0.0015) < slips.size / 100
}

test "every joint that's counted can be pointed at, and reached by the arrows" (seed: Seed) {
  coaster = Coaster(seed)
  var reached: List<Size> = [coaster.trestle.showpiece()], explored = 0
  while explored < reached.size {
    for (x, y) in [(1.0, 0.0), (-1.0, 0.0), (0.0, 1.0), (0.0, -1.0)] {
      next = coaster.trestle.neighbor(reached[explored], Vector { x, y })
      if not reached.has(next) { reached.push(next) }
    }

    explored += 1
  }

  for id in 0..coaster.joints.size {
    expect reached.has(id) and coaster.joint_at(coaster.place(id)) == id
  }
}

test "a slow pull slips at the same moments, however its time is cut into frames" {
  var whole = Coaster(1927)
  whole.pull = Pull { node: whole.trestle.showpiece(), reach: Vector { x: 7.0 }, drawn: 0 }
  var cut = copy whole, slips = List<Slip>()
  for _ in 0..120 { slips.append(cut.advance(100)) }
  expect slips == whole.advance(12_000) and slips.size == 86
  expect slips.all(slip => slip.gap > 0.1)
}

test "a nudge gives one slip at any joint at once, and no more though the bolts are then loosened" {
  var coaster = Coaster(each(1, 1927))
  coaster.tighten_all(each(0, 50, 100))
  _ = coaster.advance(3000)
  for id in 0..coaster.joints.size {
    time = coaster.seconds()
    coaster.make(:nudge(id))
    expect coaster.advance(20).map(slip => (slip.joint, slip.time)) == [(id, time)]
  }

  coaster.tighten_all(0)
  expect coaster.advance(3000).is_empty() and coaster.joints.all(joint => joint.slips == 1)
}

test "a nudge in a groan is a whole tick, and changes no other slip, nor the train or the frame" {
  var coaster = Coaster(1927)
  node = coaster.trestle.showpiece()
  coaster.make(:dispatch)
  coaster.make(:blow(100))
  coaster.make(:pull(Pull { node, reach: Vector { x: 7.0 } }))
  expect coaster.advance(150).count(slip => slip.joint == node) > 10
  var alone = copy coaster
  coaster.make(:nudge(node))
  slips = coaster.advance(2000)
  whole = coaster.trestle.nodes[node].coarseness * slips[0].grip
  expect slips[0].joint == node and slips[0].release.is_near(whole, 1.0)
  expect slips[1..] == alone.advance(2000)
  expect coaster.train == alone.train and coaster.frame == alone.frame
}

test "nudges that arrive together are 50 ms apart, and one that comes after them doesn't wait" {
  var coaster = Coaster(1927)
  for node in [40, 40, 7] { coaster.make(:nudge(node)) }
  var slips = coaster.advance(110)
  coaster.make(:nudge(9))
  slips.append(coaster.advance(500))
  expect slips.map(slip => (slip.joint, (1000.0 * slip.time).round()))
    == [(40, 0.0), (40, 50.0), (7, 100.0), (9, 110.0)]
}
