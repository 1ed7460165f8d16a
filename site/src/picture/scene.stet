// Paints everything that moves, on a clear canvas in front of the backdrop.
import browser
import ../rules/coaster { Coaster }
import ../rules/lamps { Lamps }
import ./cars
import ./layout
import ./lights
import ./shapes { Pen }
import ./timbers
import ./weather

pub fn paint(pen: Pen, coaster: Coaster, lamps: Lamps) {
  clear(pen)
  places = List.filled_by(coaster.trestle.nodes.size, id => layout.node(coaster, id))
  timbers.paint(pen, coaster, places)
  cars.paint(pen, coaster)
  weather.paint(pen, coaster)
  lights.paint(pen, coaster.trestle, lamps, places)
}

// This also gives the canvas as many pixels as it has on the screen, so that lines stay sharp.
fn clear(pen: Pen) {
  canvas = pen.canvas
  scale = F64(canvas.client_width) * min(window.device_pixel_ratio, 2.0) / layout.width
  width = (layout.width * scale).round().to_int_clamped()
  if canvas.width != width {
    canvas.width = width
    canvas.height = (layout.height * scale).round()
  }

  pen.set_transform(scale, 0, 0, scale, 0, 0)
  pen.clear_rect(0, 0, layout.width, layout.height)
  pen.line_cap = :round
  pen.line_join = :round
}
