// Paints the joints that are sounding, and the beams that they ring.
import browser
import ../rules/lamps { Lamps }
import ../rules/trestle { Trestle }
import ../rules/vector { Vector }
import ./shapes { Pen, disc, stroke }

const halo_radius = 30.0

pub fn paint(pen: Pen, trestle: Trestle, lamps: Lamps, places: [Vector]) {
  for beam in trestle.beams {
    glow = max(lamps.glow(beam.from), lamps.glow(beam.to))
    if glow > 0.0 { paint_ringing(pen, places[beam.from], places[beam.to], glow) }
  }

  for id, place in places {
    glow = lamps.glow(id)
    if glow > 0.0 { paint_lamp(pen, place, glow) }
  }

  pen.global_alpha = 1
}

// A ringing beam is drawn at both ends of its swing, as the eye sees a plucked string.
fn paint_ringing(pen: Pen, from: Vector, to: Vector, glow: F64) {
  across = Vector { x: from.y - to.y, y: to.x - from.x } * (0.1 * glow)
  for side in [-1.0, 1.0] {
    belly = (from + to) / 2.0 + across * side
    pen.move_to(from.x, from.y)
    pen.quadratic_curve_to(belly.x, belly.y, to.x, to.y)
  }

  pen.global_alpha = 0.85 * glow
  stroke(pen, "#ffdf9e", 1.5)
}

fn paint_lamp(pen: Pen, place: Vector, glow: F64) {
  halo = pen.create_radial_gradient(place.x, place.y, 0, place.x, place.y, halo_radius)
  halo.add_color_stop(0, "#ffd98a")
  halo.add_color_stop(0.35, "#ffb04a77")
  halo.add_color_stop(1, "#ff903000")
  pen.global_alpha = glow
  pen.fill_style = halo
  pen.fill_rect(place.x - halo_radius, place.y - halo_radius, 2.0 * halo_radius, 2.0 * halo_radius)
  pen.global_alpha = min(3.0 * glow, 1.0)
  disc(pen, place, 2.5 + 2.5 * glow, "#ffffff")
}
