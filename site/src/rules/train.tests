import ./trestle { Seed, Trestle }

fn run(edit train: Train, seconds: Int, seed: Seed = 1927) {
  trestle = Trestle(seed)
  for _ in 0..seconds * 100 { train.step(trestle.track, 0.01) }
}

test "a towed train is slow to start, and stops where it was towed to" {
  var train = Train()
  train.tow(40.0)
  run(edit train, 1)
  expect 5.0 < train.x < 13.0
  run(edit train, 8)
  expect train.x.is_near(40.0, 0.01)
}

test "the brakes hold it on a hill" {
  var train = Train { x: 12.0 }
  run(edit train, 5)
  expect train.x == 12.0
}

test "it can't be towed off the end" {
  var train = Train()
  train.tow(500.0)
  run(edit train, 12)
  expect train.x.is_near(right_stop, 0.01)
}

test "a ride reaches the far stop on any track, and the next one comes back" (seed: Seed) {
  var train = Train()
  for stop in [right_stop, left_stop] {
    train.dispatch()
    run(edit train, 40, seed)
    expect train.x.is_near(stop, 0.05) and train.drive == :braked and train.speed == 0.0
  }
}

test "the track bears its whole weight" {
  train = Train { x: 30.3 }
  expect List.filled_by(66, x => train.weight_a_meter(F64(x))).sum().is_near(weight, 1.0)
}
