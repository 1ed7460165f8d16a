fn hold(edit frame: Frame, node: Size, force: Vector, seconds: Int) {
  for _ in 0..seconds * 1000 {
    frame.add_force(node, force)
    frame.step(0.001)
  }
}

test "a force at the summit takes time to reach the ground, and then all of it does" {
  trestle = Trestle(1927)
  summit = trestle.nearest(trestle.track.summit())
  force = Vector { x: 3000.0, y: -8000.0 }
  var frame = Frame(trestle)

  frame.add_force(summit, force)
  frame.step(0.001)
  expect on_the_ground(frame) == Vector {}

  hold(edit frame, summit, force, 8)
  expect (on_the_ground(frame) - force).length() < 10.0
}

// Every beam that touches a footing begins there.
fn on_the_ground(frame: Frame) -> Vector {
  var total = Vector {}
  for id, spring in frame.springs {
    if frame.footings.has(spring.from) { total += spring.direction * frame.tension(id) }
  }

  total
}

test "the frame leans with a force, and stands up straight again" {
  trestle = Trestle(each(1, 2, 1927))
  summit = trestle.nearest(trestle.track.summit())
  var frame = Frame(trestle)
  hold(edit frame, summit, Vector { x: 10_000.0 }, 3)
  expect 0.2 < frame.offset(summit).x < 1.5
  expect frame.offset(0) == Vector {}

  hold(edit frame, summit, Vector {}, 7)
  expect frame.offset(summit).length() < 0.001
}
