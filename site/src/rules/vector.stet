// A place, a speed or a force in the plane of the trestle, with y pointing up.
pub data Vector { x: F64 = 0.0, y: F64 = 0.0 }
pub Vector is vector

pub fn Vector.dot(self, other: Vector) -> F64 { @x * other.x + @y * other.y }
pub fn Vector.length(self) -> F64 { @dot(self).sqrt() }

// Which of these places is nearest to it.
pub fn Vector.nearest_of(self, places: [Vector]) -> Size {
  require not places.is_empty()
  claim result < places.size
  claim every place in places {
    not ((place - self).length() < (places[result] - self).length())
  }

  var nearest = 0
  for id, place in places {
    if (place - self).length() < (places[nearest] - self).length() { nearest = id }
  }

  nearest
}

// A list of vectors that's kept as plain numbers, which a browser can change much faster.
pub type Vectors { numbers: List<F64> }

pub fn Vectors.new(size: Size) -> Vectors { Vectors { numbers: List.filled(2 * size, 0.0) } }
pub fn Vectors.clear(edit self) { @numbers.fill(0.0) }

pub fn Vectors.get(self, i: Size) -> Vector {
  Vector { x: @numbers[2 * i], y: @numbers[2 * i + 1] }
}

pub fn Vectors.set(edit self, i: Size, vector: Vector) {
  @numbers[2 * i] = vector.x
  @numbers[2 * i + 1] = vector.y
}

pub fn Vectors.add(edit self, i: Size, vector: Vector) { @set(i, @get(i) + vector) }

pub fn Vectors.add_scaled(edit self, others: Vectors, scale: F64) {
  for i, edit number in @numbers { number += others.numbers[i] * scale }
}
