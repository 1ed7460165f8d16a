test "a seed always builds the same trestle, and the next seed builds another" {
  expect Trestle(1927) == Trestle(1927)
  expect Trestle(1927).beams != Trestle(1928).beams
}

test "every beam is as long as the gap that it spans, and is known at both ends" (seed: Seed) {
  trestle = Trestle(seed)
  for id, beam in trestle.beams {
    (from, to) = (trestle.nodes[beam.from], trestle.nodes[beam.to])
    expect (to.at - from.at).length().is_near(F64(beam.length) / 100.0, 0.0051)
    expect from.beams.has(id) and to.beams.has(id)
  }

  expect trestle.nodes.sum(node => node.beams.size) == 2 * trestle.beams.size
}

test "the bents reach the rails, and no joint dangles" (seed: Seed) {
  trestle = Trestle(seed)
  expect trestle.tops.size == bays + 1
  for top in trestle.tops {
    at = trestle.nodes[top].at
    expect at == trestle.track.point(at.x) and 3.0 < at.y <= trestle.track.summit().y
  }

  expect trestle.nodes.all(node => node.tier == 0 or node.beams.size >= 2)
}

test "the nearest node may be a footing or a top" {
  trestle = Trestle(1927)
  expect trestle.nearest(trestle.nodes[0].at) == 0
  top = trestle.tops[12]
  expect trestle.nearest(trestle.nodes[top].at + Vector { x: 0.3, y: 0.2 }) == top
}

test "neighbors are a bent or a tier away, and stop at the edges" {
  trestle = Trestle(1927)
  var id = 1, visited = List<(Int, Int)>()
  for (x, y) in [(-1, 0), (0, -1), (0, -1), (1, 0), (0, 1), (0, 1), (0, 1), (-1, 0), (0, -1)] {
    id = trestle.neighbor(id, Vector { x: F64(x), y: F64(y) })
    visited.push((trestle.nodes[id].bent, trestle.nodes[id].tier))
  }

  expect visited == [(0, 1), (0, 0), (0, 0), (1, 0), (1, 1), (1, 2), (1, 2), (0, 2), (0, 1)]
}

test "left and right go along the footings, and stop at the ends" (seed: Seed) {
  trestle = Trestle(seed)
  for id, node in trestle.nodes {
    if node.tier > 0 { continue }
    left = trestle.nodes[trestle.neighbor(id, Vector { x: -1.0 })]
    right = trestle.nodes[trestle.neighbor(id, Vector { x: 1.0 })]
    expect (left.bent, left.tier) == (max(node.bent - 1, 0), 0)
    expect (right.bent, right.tier) == (min(node.bent + 1, 30), 0)
  }
}

test "a footing hands a pull to the top of its post, and any other node keeps it" (seed: Seed) {
  trestle = Trestle(seed)
  for post in trestle.beams.filter(beam => beam.role == :post) {
    expect trestle.post_head(post.to) == post.to
    if trestle.nodes[post.from].at.y == 0.0 { expect trestle.post_head(post.from) == post.to }
  }
}
