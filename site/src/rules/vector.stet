// A place, a speed or a force in the plane of the trestle, with y pointing up.
pub data Vector { x: F64 = 0.0, y: F64 = 0.0 }
pub Vector is vector

pub fn Vector.dot(self, other: Vector) -> F64 { @x * other.x + @y * other.y }
pub fn Vector.length(self) -> F64 { @dot(self).sqrt() }

// A list of vectors that's kept as plain numbers, which a browser can change much faster.
pub type Vectors { numbers: List<F64> }

pub fn Vectors.new(size: Size) -> Vectors { Vectors { numbers: List.filled(2 * size, 0.0) } }
pub fn Vectors.clear(edit self) { @numbers.fill(0.0) }

pub fn Vectors.get(self, i: Size) -> Vector {
  Vector { x: @numbers[2 * i], y: @numbers[2 * i + 1] }
}

pub fn Vectors.set(edit self, i: Size, vector: Vector) {
  @numbers[2 * i] = vector.x
  @numbers[2 * i + 1] = vector.y
}

pub fn Vectors.add(edit self, i: Size, vector: Vector) { @set(i, @get(i) + vector) }

pub fn Vectors.add_scaled(edit self, others: Vectors, scale: F64) {
  for i, edit number in @numbers { number += others.numbers[i] * scale }
}
