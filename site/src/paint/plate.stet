// Draws a portrait: the planet with its ring, and a plate that says what it is.
import browser
import ../rules/portrait { Portrait }
import ../rules/vector { Vector }
import ../words
import ./camera { Camera, Lens }
import ./color { Color }
import ./pen { Pen }
import ./rings
import ./sky
import ./still { Still }

// A portrait is laid out at this size, and scaled to its canvas, which has the same shape.
const size = Vector { x: 900.0, y: 600.0 }
const line_height = 19.0
const serif = `"Iowan Old Style", "Palatino Linotype", Palatino, Georgia, serif`

pub fn paint(canvas: HTMLCanvasElement, portrait: Portrait, has_plate: Bool) {
  pen = canvas.get_context("2d") else return
  density = F64(canvas.width) / size.x
  pen.set_transform(density, 0, 0, density, 0, 0)

  result = Still.of(portrait.specks)
  plate_height = if has_plate { 70.0 + extra_height(portrait) } else { 0.0 }
  lens = Lens(result.camera(), size - Vector { y: plate_height })
  sky.paint_space(pen, size, portrait.order.planet)
  rings.paint(pen, lens, portrait.order.planet, result, 1.0, result.best_time())
  if has_plate { paint_plate(pen, portrait) }
}

// A second launch takes another line.
fn extra_height(portrait: Portrait) -> F64 {
  if portrait.second is none { 0.0 } else { line_height }
}

fn paint_plate(pen: Pen, portrait: Portrait) {
  shade = pen.create_linear_gradient(0, 440, 0, size.y)
  shade.add_color_stop(0, color.space.css(alpha: 0.0))
  shade.add_color_stop(0.6, color.space.css(alpha: 0.85))
  pen.fill_style = shade
  pen.fill_rect(0, 440, size.x, size.y)
  pen.line_width = 1
  pen.stroke_style = color.gold.css(alpha: 0.4)
  pen.stroke_rect(14, 14, size.x - 28.0, size.y - 28.0)

  census = portrait.census()
  faint = color.hex(0x9aa1c2)
  top = 490.0 - extra_height(portrait)
  write(pen, portrait.order.planet.label.upper_ascii(), top, "600 13px {serif}", color.gold)
  write(pen, words.caption(census), top + 32.0, "28px {serif}", color.white)
  write(pen, words.tally(census), top + 57.0, "14px {serif}", faint)
  for i, line in words.launches(portrait.launch, portrait.second) {
    write(pen, line, top + 76.0 + F64(i) * line_height, "italic 14px {serif}", faint)
  }
}

fn write(pen: Pen, text: Str, y: F64, font: Str, ink: Color) {
  pen.font = font
  pen.text_align = :center
  pen.fill_style = ink.css()
  pen.fill_text(text, size.x / 2.0, y, max_width: size.x - 80.0)
}
