// Paints the weather. It makes no sound of its own.
import browser
import ../rules/coaster { Coaster }
import ../rules/vector { Vector }
import ./backdrop { scatter }
import ./layout
import ./shapes { Pen, line, stroke }

const drops = scatter(200, seed: 5)
const leaves = scatter(25, seed: 6)

pub fn paint(pen: Pen, coaster: Coaster) {
  for (x, y, nearness) in drops[..2 * coaster.lumber.wetness] {
    velocity = Vector { x: 40.0 + 3.0 * F64(coaster.wind), y: 420.0 } * (1.0 + nearness)
    place = drift(x, y, velocity * coaster.seconds())
    line(pen, place, place + velocity * 0.025)
  }

  stroke(pen, "#b4cdf055", 1.0)

  for (x, y, nearness) in leaves[..coaster.wind.ceil_div(4)] {
    tumble = 5.0 * coaster.seconds() + 40.0 * x
    blown = Vector { x: 190.0, y: 14.0 } * ((1.0 + nearness) * coaster.seconds())
    place = drift(x, y, blown + Vector { y: 16.0 * (tumble / 2.0).sin() })
    line(pen, place, place + Vector { x: tumble.cos(), y: tumble.sin() } * 4.0)
  }

  stroke(pen, "#c9824a", 2.6)
}

// Whatever leaves one side of the picture comes in at the other.
fn drift(x: F64, y: F64, by: Vector) -> Vector {
  Vector {
    x: (x * layout.width + by.x).floor_mod(layout.width),
    y: (y * layout.height + by.y).floor_mod(layout.height) - 45.0,
  }
}
