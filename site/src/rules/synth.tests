import ./coaster { Coaster, Pull }
import ./joint { Joint, Strain }
import ./timber { Wood }
import ./vector { Vector }

fn slip_at(node: Size, time: F64) -> Slip {
  var joint = Joint(0.3, 0.0)
  joint.bear(node, Strain { force: 2001.0, grip: 2000.0, start: time, duration: 0.0 })
    else panic("the load is over the grip")
}

fn record(edit synth: Synth, milliseconds: Size) -> List<F32> {
  var block = List.filled(64 * milliseconds, F32(0.0))
  synth.fill(edit block)
  block
}

fn loudest(block: [F32]) -> F64 {
  var peak = 0.0
  for sample in block { peak = max(peak, F64(sample).abs()) }
  peak
}

fn tick(lumber: Lumber) -> List<F32> {
  var synth = Synth(Trestle(1927), Lumber {})
  synth.follow(1927, lumber)
  synth.play([slip_at(40, 5.0)])
  record(edit synth, 700)
}

test "one slip is one tick, which begins after the delay and dies away" {
  block = tick(Lumber {})
  expect block.find_where(sample => sample != 0.0) == 64 * 50
  expect loudest(block) > 0.05 and loudest(block[64 * 500..]) < 0.0001
}

// The smallest jerk that a node can give: its bolt is slack, and it has only just slipped.
fn faintest_slip(trestle: Trestle, id: Size) -> Slip {
  node = trestle.nodes[id]
  grip = F64(node.usual_grip) / 4.0
  var joint = Joint(node.coarseness, 0.0)
  strain = Strain { force: 3.0 * grip, grip, start: 5.0, duration: 0.001 }
  _ = joint.bear(id, strain)
  joint.bear(id, Strain { ..strain, start: 5.001 }) else panic("the load is still over the grip")
}

test "the faintest slip at any joint rings each of its beams, above -72 dB" {
  trestle = Trestle(each(1, 1927))
  lumber = Lumber { wood: each(Wood.oak, Wood.spruce), wetness: each(0, 100) }
  at_rest = Synth(trestle, lumber)
  for id, node in trestle.nodes {
    var synth = copy at_rest
    synth.play([faintest_slip(trestle, id)])
    expect node.beams.size <= 16
    for beam in node.beams {
      var block = List.filled(64 * 20, F32(0.0))
      synth.resonators[beam].add_to(edit block, samples(Pace.quick.delay))
      expect loudest(block) > 0.00025
    }
  }
}

test "soaked wood thuds, where dry wood rings" {
  expect loudest(tick(Lumber { wetness: 100 })[64 * 150..])
    < loudest(tick(Lumber {})[64 * 150..]) / 2.0
}

test "each beam is tuned by its own size, even after a rebuild and a soaking" {
  trestle = Trestle(1927)
  var synth = Synth(Trestle(5), Lumber {})
  for wetness in [0, 80, 0] { synth.follow(1927, Lumber { wetness }) }
  for id, beam in trestle.beams {
    var expected = Resonator(0.1 + 0.8 * trestle.nodes[beam.to].at.x / 66.0)
    millihertz = 102_800 * 4600 * beam.role.thickness / (beam.length * beam.length)
    expected.tune(F64(millihertz) / 1000.0, 44.0)
    expect synth.resonators[id] == expected
  }
}

test "slips keep their spacing, however they're split between frames" {
  var together = Synth(Trestle(1927), Lumber {})
  var apart = copy together
  together.play([slip_at(40, 5.0), slip_at(40, 5.02)])
  apart.play([slip_at(40, 5.0)])
  expect record(edit together, 33) == record(edit apart, 33)
  apart.play([slip_at(40, 5.02)])
  expect record(edit together, 100) == record(edit apart, 100)
}

test "a slip is heard on time after either clock has stalled" {
  var synth = Synth(Trestle(1927), Lumber {})
  synth.play([slip_at(40, 5.0)])
  _ = record(edit synth, 1000)
  synth.play([slip_at(40, each(5.1, 90.0))])
  expect record(edit synth, 100).find_where(sample => sample != 0.0) == 64 * 50
}

test "the hardest shove at the loosest coaster doesn't clip" {
  var coaster = Coaster(1927)
  var synth = Synth(coaster.trestle, Lumber { wood: :spruce })
  coaster.tighten_all(0)
  node = coaster.trestle.nearest(coaster.trestle.track.summit())
  coaster.pull = Pull { node, reach: Vector { x: 100.0 } }
  var peak = 0.0
  for _ in 0..40 {
    synth.play(coaster.advance(16))
    peak = max(peak, loudest(record(edit synth, 16)))
  }

  expect 0.5 < peak <= 0.9
}

test "on a slow screen each slip sounds 150 ms after it happened, in a groan or after a silence" {
  var synth = Synth(Trestle(1927), Lumber {}), frame = 0
  (gaps, times) = each(
    ([100], [0.01, 0.09, 0.11, 0.29, 1.07, 2.01]),
    ([51], [0.05, 0.06, 0.11, 1.0, 2.04]),
    ([117, 16, 83, 120], [0.001, 0.12, 0.14, 0.22, 0.33, 1.5]),
  )
  var reached = 0
  while reached < 2100 {
    (from, gap) = (reached, gaps[frame % gaps.size])
    _ = record(edit synth, gap)
    reached += gap
    frame += 1
    due = times.filter(time => F64(from) <= 1000.0 * time < F64(reached))
    synth.play(due.map(time => slip_at(40, time)), :slow, F64(reached) / 1000.0)
    blows = synth.resonators[synth.trestle.nodes[40].beams[0]].blows
    expect blows[blows.size - due.size..].map(blow => blow.time)
      == due.map(time => samples(time + 0.15))
  }
}

test "a sound that's under way takes up a slow screen's wait, as its lights do" {
  var synth = Synth(Trestle(1927), Lumber {})
  synth.play([slip_at(40, 5.0)])
  _ = record(edit synth, 70)
  synth.play([slip_at(40, 5.06)], :slow, 5.07)
  expect synth.resonators[synth.trestle.nodes[40].beams[0]].blows[0].time == 32 * (60 + 150)
}

test "a nudge at any joint rings just its own beams, and is plainly heard even on a slack bolt" {
  set_time_limit(120s)
  var coaster = Coaster(each(1, 1927))
  (tightness, lumber, least) =
    each((50, Lumber {}, 0.07), (0, Lumber { wood: :oak, wetness: 100 }, 0.03))
  coaster.tighten_all(tightness)
  coaster.lumber = lumber
  _ = coaster.advance(3000)
  at_rest = Synth(coaster.trestle, lumber)
  for id, node in at_rest.trestle.nodes {
    var synth = copy at_rest
    coaster.make(:nudge(id))
    synth.play(coaster.advance(1))
    for beam, resonator in synth.resonators {
      expect resonator.blows.map(blow => blow.time)
        == (if node.beams.has(beam) { [32 * 50] } else { [] })
    }

    expect loudest(record(edit synth, 100)) > least
  }
}
