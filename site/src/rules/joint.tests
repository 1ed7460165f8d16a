fn strain(force: F64, start: F64 = 0.0) -> Strain {
  Strain { force, grip: 1000.0, start, duration: 0.001 }
}

// Raises the force evenly from the joint's grip, for two seconds.
fn press(newtons_a_second: F64) -> List<Slip> {
  var joint = Joint(0.1, 0.0), slips = List<Slip>()
  for step in 0..2000 {
    time = F64(step) / 1000.0
    if joint.bear(0, strain(1000.0 + newtons_a_second * time, time)) is some(slip) {
      slips.push(slip)
    }
  }

  slips
}

test "a joint holds a load that only equals its grip" {
  var joint = Joint(0.1, 0.0)
  expect joint.bear(0, strain(each(1000.0, -1000.0, 0.0))) is none
  expect joint.slips == 0
}

test "a slip in either direction sheds a little of the load" {
  var joint = Joint(0.1, 0.0)
  way = each(1.0, -1.0)
  _ = joint.bear(7, strain(1000.0 * way))
  slip = joint.bear(7, strain(1001.0 * way))

  // That's a tenth of the grip, and the 0.8 N that came in while it slid for 0.8 ms.
  expect slip?.joint == 7 and slip?.release.round_to(6) == 100.8
  expect joint.load().round_to(6) == 900.2 and joint.slips == 1
}

test "a slip is timed at the moment when the load passed the grip" {
  var joint = Joint(0.1, 0.0)
  expect joint.bear(0, strain(4000.0, start: 2.0))?.time == 2.00025
}

test "slow pressure gives separate ticks" {
  slips = press(210.0)
  expect slips.size == 5
  expect slips.all(slip => slip.gap > 0.4)
}

test "ten times the pace gives a groan, with slips over a hundred times a second" {
  slips = press(2100.0)
  expect slips.size > 200
  expect slips[10..].all(slip => slip.gap.is_near(16.0 / 2100.0 + 0.0008, 0.0001))
}

test "under a steady force a joint comes to rest" (newtons: u16) {
  var joint = Joint(0.1, 0.0)
  for step in 0..4200 { _ = joint.bear(0, strain(F64(newtons), F64(step) / 1000.0)) }
  expect joint.load() <= 1000.0
}
