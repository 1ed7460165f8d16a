// Paints the trestle and its rails.
import browser
import ../rules/coaster { Coaster }
import ../rules/track
import ../rules/trestle { Beam, Role }
import ../rules/vector { Vector }
import ./layout
import ./shapes { Pen, disc, line, stroke }

// The far side of the trestle is the near side again, this far off and in shadow.
const depth = Vector { x: 9.0, y: -6.0 }

// A beam is fully tinted when it's stretched or squeezed by this many meters.
table full_strain(role: Role) -> F64 {
  :post            => 0.012
  :ledger or :rail => 0.04
  :brace           => 0.11
}

pub fn paint(pen: Pen, coaster: Coaster, places: [Vector]) {
  for beam in coaster.trestle.beams {
    if beam.role != :brace {
      line(pen, places[beam.from] + depth, places[beam.to] + depth)
    }
  }

  for place in places { line(pen, place, place + depth) }
  stroke(pen, wood_color(coaster, 0.34), 2.6)

  for role in [Role.brace, Role.ledger, Role.post] {
    for id, beam in coaster.trestle.beams {
      if beam.role == role { paint_beam(pen, coaster, id, places) }
    }
  }

  paint_rails(pen, coaster)
  for id, node in coaster.trestle.nodes {
    if node.tier == 0 {
      pen.fill_style = "#4b4650"
      pen.fill_rect(places[id].x - 6.0, places[id].y, 12, 7)
    }

    disc(pen, places[id], 1.7, "#241a1c")
  }
}

pub fn drawn_width(beam: Beam) -> F64 { F64(beam.role.thickness) * 0.4 - 3.4 }

fn paint_beam(pen: Pen, coaster: Coaster, id: Size, places: [Vector]) {
  beam = coaster.trestle.beams[id]
  weathering = 0.04 * F64(id * 7 % 5)
  light = if beam.role == :brace { 0.68 } else { 0.88 }
  line(pen, places[beam.from], places[beam.to])
  stroke(pen, wood_color(coaster, light + weathering), drawn_width(beam))

  strain = coaster.frame.tension(id) / beam.role.stiffness / full_strain(beam.role)
  if strain.abs() < 0.08 { return }
  pen.global_alpha = min(strain.abs(), 1.0) * 0.85
  line(pen, places[beam.from], places[beam.to])
  stroke(pen, if strain < 0.0 { "#f2603c" } else { "#6cc7e6" }, drawn_width(beam))
  pen.global_alpha = 1
}

fn paint_rails(pen: Pen, coaster: Coaster) {
  points = List.filled_by(133, i => layout.rail(coaster, track.span * F64(i) / 132.0))
  for point in points { pen.line_to(point.x + depth.x, point.y + depth.y - 2.0) }
  stroke(pen, wood_color(coaster, 0.45), 4.0)
  for point in points { line(pen, point, point + depth) }
  stroke(pen, wood_color(coaster, 0.62), 2.4)
  for point in points { pen.line_to(point.x, point.y) }
  stroke(pen, wood_color(coaster, 1.1), 7.0)
}

// Wood darkens as it soaks.
fn wood_color(coaster: Coaster, light: F64) -> Text {
  (hue, saturation, lightness) = match coaster.lumber.wood {
    :oak => (24, 32, 44.0)
    :pine => (32, 32, 51.0)
    :spruce => (42, 18, 59.0)
  }

  dryness = 1.0 - 0.003 * F64(coaster.lumber.wetness)
  "hsl({hue} {saturation}% {(lightness * light * dryness).round()}%)"
}
