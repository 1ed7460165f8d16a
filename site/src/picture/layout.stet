// Where the coaster's meters fall in the picture, whose y points down.
import ../rules/coaster { Coaster }
import ../rules/vector { Vector }

pub const width = 1400.0
pub const height = 480.0
pub const units_a_meter = 20.0

const origin = Vector { x: 40.0, y: 446.0 }

pub fn from_meters(point: Vector) -> Vector {
  origin + Vector { x: point.x, y: -point.y } * units_a_meter
}

pub fn to_meters(point: Vector) -> Vector {
  Vector { x: point.x - origin.x, y: origin.y - point.y } / units_a_meter
}

// Where a node is drawn, as the frame stands now.
pub fn node(coaster: Coaster, id: Size) -> Vector { from_meters(coaster.place(id)) }

// Where the rails are drawn at x meters. They move with the bents on either side.
pub fn rail(coaster: Coaster, x: F64) -> Vector {
  trestle = coaster.trestle
  bents_behind = trestle.tops.partition_point(top => trestle.nodes[top].at.x <= x)
  next = bents_behind.clamp(1, trestle.tops.size - 1)
  (left, right) = (trestle.tops[next - 1], trestle.tops[next])
  share = (x - trestle.nodes[left].at.x) / (trestle.nodes[right].at.x - trestle.nodes[left].at.x)
  offset = coaster.frame.offset(left) * (1.0 - share) + coaster.frame.offset(right) * share
  from_meters(trestle.track.point(x) + offset)
}

// The x of each of the train's three cars, in meters.
pub fn cars(coaster: Coaster) -> List<F64> {
  [-2.2, 0.0, 2.2].map(along => coaster.trestle.track.travel(coaster.train.x, along))
}

pub fn car_middles(coaster: Coaster) -> List<Vector> {
  cars(coaster).map(x => {
    along = coaster.trestle.track.direction(x)
    rail(coaster, x) - Vector { x: along.y, y: along.x } * 20.0
  })
}

expect from_meters(Vector { x: 10.0, y: 2.0 }) == Vector { x: 240.0, y: 406.0 }
expect to_meters(Vector { x: 240.0, y: 406.0 }) == Vector { x: 10.0, y: 2.0 }
