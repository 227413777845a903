// What surrounds the field of view: the stage's graduated ring, its angle, a scale bar and a
// caption.
import parallel
import ./lettering
import ./picture { Picture, Rgb }
import ./stage { Angle, PictureSide }

const surround = Rgb { red: 38, green: 41, blue: 47 }
const metal = Rgb { red: 84, green: 89, blue: 98 }
const ink = Rgb { red: 226, green: 228, blue: 232 }

pub const highlight = Rgb { red: 255, green: 214, blue: 64 }

pub fn draw(side: PictureSide, angle: Angle, caption: Str) -> Picture {
  claim result.side == side

  var page = Picture {
    side,
    pixels: parallel.filled_by(side * side, pixel => ring_color(side, angle, pixel)),
  }

  dot = max(side / 280, 1)
  margin = side / 60
  lettering.write(edit page, caption, margin, margin, dot, highlight)

  reading = "{angle}°"
  lettering.write(
    edit page,
    reading,
    side - margin - dot * lettering.width(reading),
    margin,
    dot,
    ink,
  )

  bar_top = side - margin - dot
  page.fill(margin, bar_top, stage.field_width(side) / stage.field_mm, dot, ink)
  lettering.write(edit page, "1 mm", margin, bar_top - dot * (lettering.height + 2), dot, ink)
  page
}

// The ring turns with the slice. It has a tick every 10°, and a colored one that starts at the top.
fn ring_color(side: PictureSide, angle: Angle, pixel: Int) -> Rgb {
  x = F64(stage.centered(side, pixel % side)) / 2.0
  y = F64(stage.centered(side, pixel / side)) / 2.0
  radius = (x * x + y * y).sqrt()
  (inner, outer) = (F64(stage.field_width(side)) / 2.0, 0.49 * F64(side))
  if radius < inner - 1.0 or radius > outer + 1.0 { return surround }

  bearing = (x.atan2(-y).to_degrees() - F64(angle)).floor_mod(360.0)
  tick = (bearing / 10.0).round()
  from_tick = (bearing - 10.0 * tick).abs().to_radians() * radius
  is_zero = tick.floor_mod(36.0) == 0.0
  is_quarter = tick.floor_mod(9.0) == 0.0
  half_width = F64(side) * if is_zero { 0.005 } else { 0.0014 }
  tick_start = if is_quarter { inner } else { (inner + outer) / 2.0 }

  // Each edge is smoothed over one pixel.
  on_tick = min(half_width - from_tick, radius - tick_start) + 0.5
  face = metal.mixed(if is_zero { highlight } else { ink }, on_tick)
  rimmed = picture.black.mixed(face, radius - inner - 1.0)
  surround.mixed(rimmed, outer - radius + 0.5)
}
