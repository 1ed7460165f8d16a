// Paints the train.
import browser
import ../rules/coaster { Coaster }
import ../rules/vector { Vector }
import ./layout
import ./shapes { Pen, disc, line, stroke }

const shirts = ["#f4d9a6", "#7cc4c0", "#e9a23b", "#b9a3e3", "#f4efe6", "#8fb8e8"]

pub fn paint(pen: Pen, coaster: Coaster) {
  thrill = (coaster.train.speed.abs() / 5.0 - 1.0).clamp(0.0, 1.0)
  for car, x in layout.cars(coaster) {
    place = layout.rail(coaster, x)
    slope = layout.rail(coaster, x + 0.4) - layout.rail(coaster, x - 0.4)
    pen.save()
    pen.translate(place.x, place.y)
    pen.rotate(slope.y.atan2(slope.x))
    paint_rider(pen, -9.0, shirts[2 * car], thrill)
    paint_rider(pen, 9.0, shirts[2 * car + 1], thrill)
    paint_car(pen)
    pen.restore()
  }
}

// A rider's arms go up with the thrill, from 0 to 1.
fn paint_rider(pen: Pen, x: F64, shirt: Str, thrill: F64) {
  shoulders = Vector { x, y: -25.0 }
  for side in [-6.5, 6.5] {
    line(pen, shoulders, Vector { x: x + side, y: -21.0 - 20.0 * thrill })
  }

  stroke(pen, shirt, 2.2)
  disc(pen, Vector { x, y: -23.0 }, 5.0, shirt)
  disc(pen, Vector { x, y: -31.5 }, 3.5, if x < 0.0 { "#e8b58f" } else { "#a9714b" })
}

fn paint_car(pen: Pen) {
  line(pen, Vector { x: -23.0, y: -10.0 }, Vector { x: 23.0, y: -10.0 })
  stroke(pen, "#1b1519", 3.0)
  pen.fill_style = "#d2382f"
  pen.fill(
    Path2D("M-20 -25 Q-17 -21 -12 -21 H12 Q17 -21 20 -25 V-12 Q20 -8 16 -8 H-16 Q-20 -8 -20 -12 Z")
  )
  line(pen, Vector { x: -16.0, y: -16.0 }, Vector { x: 16.0, y: -16.0 })
  stroke(pen, "#ffd98a", 1.5)
  for x in [-11.0, 11.0] {
    disc(pen, Vector { x, y: -7.0 }, 4.2, "#1b1519")
    disc(pen, Vector { x, y: -7.0 }, 1.5, "#ffd98a")
  }
}
