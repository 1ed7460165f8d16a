import ./joint { Joint, Strain }

fn slips_at(node: Size, times: [F64]) -> List<Slip> {
  var joint = Joint(0.1, 0.0), slips = List<Slip>()
  for start in times {
    strain = Strain { force: 9000.0, grip: 1000.0, start, duration: 0.0 }
    slips.push(joint.bear(node, strain) else panic("the load is over the grip"))
  }

  slips
}

test "a joint lights when its slip is heard, and no sooner, and then fades" {
  var lamps = Lamps(3)
  lamps.advance(slips_at(1, [2.0]), 1.95)
  expect lamps.glow(1) == 0.0 and lamps.voice() == :silent and not lamps.are_out()
  lamps.advance([], 2.0)
  expect [lamps.glow(0), lamps.glow(1), lamps.glow(2)] == [0.0, 1.0, 0.0]
  lamps.advance([], 2.25)
  expect lamps.glow(1) == 0.25 and lamps.fresh.is_empty() and not lamps.are_out()
  lamps.advance([], 2.5)
  expect lamps.glow(1) == 0.0 and lamps.voice() == :silent and lamps.are_out()
}

test "no lamp is lit while the first sound is still on its way" {
  var lamps = Lamps(1)
  lamps.advance([], -0.2)
  expect lamps.glow(0) == 0.0
}

test "a faded lamp stays dark when the sound's delay grows, as with wireless headphones" {
  var lamps = Lamps(2)
  lamps.advance(slips_at(0, [2.0]), 2.0)
  lamps.advance([], 2.5)
  lamps.advance(slips_at(1, [2.55]), 2.25)
  expect [lamps.glow(0), lamps.glow(1)] == [0.0, 0.0]
  lamps.advance([], 2.55)
  expect [lamps.glow(0), lamps.glow(1)] == [0.0, 1.0]
}

test "the voice is that of the most hurried joint" {
  (gap, voice) = each((0.11, Voice.ticking), (0.09, Voice.creaking), (0.02, Voice.groaning))
  var lamps = Lamps(2)
  lamps.advance(slips_at(0, [1.0, 1.0 + gap]) + slips_at(1, [1.1]), 1.2)
  expect lamps.voice() == voice
}
