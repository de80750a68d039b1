// Shorthand for the canvas, which all the painting shares.
import browser
import math { tau }
import ../rules/vector { Vector }
import ../rules/wrap { Wrap }

pub type Pen = CanvasRenderingContext2D

pub const gold = "#e3b657"
pub const dark_gold = "#9a6f26"
pub const cream = "#fbf0d9"
pub const ribbon_red = "#e8263a"
pub const ribbon_shade = "#9c1024"

// Each wrap has one color, on its button, in the list and along the chalk line.
pub table color_of(wrap: Wrap) -> Literal {
  :arms  => "#ffd873"
  :knees => "#8fe8b8"
  :waist => "#9bd4ff"
  :hitch => "#ff9d6e"
  :knot  => "#e3b3ff"
}

// Wipes the canvas, matches it to the screen's pixels, and returns a pen on which it's `width`
// wide.
pub fn fresh(canvas: HTMLCanvasElement, width: F64, height: F64) -> Pen? {
  pen = try canvas.get_context("2d")
  scale = F64(canvas.client_width) * min(window.device_pixel_ratio, 2.0) / width
  pixels_wide = (width * scale).round().to_int_clamped(1, 4096)
  if canvas.width != pixels_wide {
    canvas.width = pixels_wide
    canvas.height = (F64(pixels_wide) * height / width).round().to_int_clamped(1, 4096)
  }

  pen.set_transform(F64(pixels_wide) / width, 0, 0, F64(canvas.height) / height, 0, 0)
  pen.clear_rect(0, 0, width, height)
  pen.line_cap = :round
  pen.line_join = :round
  pen
}

// Paints with the origin moved to `place`, and then puts the pen back as it was.
pub fn placed(pen: Pen, place: Vector, turn: F64 = 0.0, size: F64 = 1.0, paint: fn()) {
  pen.save()
  pen.translate(place.x, place.y)
  pen.rotate(turn)
  pen.scale(size, size)
  paint()
  pen.restore()
}

// Paints the left half of something, and then its mirror image.
pub fn mirrored(pen: Pen, width: F64, paint: fn()) {
  paint()
  pen.save()
  pen.transform(-1, 0, 0, 1, width, 0)
  paint()
  pen.restore()
}

// Paints as if on a piece of card that stands a little in front of what's behind it.
pub fn cut_out(pen: Pen, paint: fn()) {
  pen.save()
  pen.shadow_color = "rgb(5 8 20 / 0.45)"

  // A shadow is measured in the canvas's own pixels, whatever the scale.
  pen.shadow_blur = F64(pen.canvas.width) / 70.0
  paint()
  pen.restore()
}

// An outline is written as an SVG path.
pub fn fill(pen: Pen, outline: Str, color: Str) {
  pen.fill_style = color
  pen.fill(Path2D(outline))
}

pub fn stroke(pen: Pen, outline: Str, color: Str, width: F64) {
  pen.stroke_style = color
  pen.line_width = width
  pen.stroke(Path2D(outline))
}

pub fn oval(pen: Pen, center: Vector, across: F64, down: F64, color: Str) {
  pen.fill_style = color
  pen.begin_path()
  pen.ellipse(center.x, center.y, across, down, 0, 0, tau)
  pen.fill()
}

pub fn dot(pen: Pen, center: Vector, radius: F64, color: Str) {
  oval(pen, center, radius, radius, color)
}

pub fn line(pen: Pen, points: [Vector], color: Str, width: F64) {
  pen.stroke_style = color
  pen.line_width = width
  pen.begin_path()
  for point in points { pen.line_to(point.x, point.y) }
  pen.stroke()
}

// A soft light. `tint` is its red, green and blue, as in "255 220 160".
pub fn glow(pen: Pen, center: Vector, radius: F64, tint: Str, strength: F64) {
  light = pen.create_radial_gradient(center.x, center.y, 0, center.x, center.y, radius)
  light.add_color_stop(0, "rgb({tint} / {strength})")
  light.add_color_stop(0.5, "rgb({tint} / {strength * 0.35})")
  light.add_color_stop(1, "rgb({tint} / 0)")
  pen.fill_style = light
  pen.fill_rect(center.x - radius, center.y - radius, radius * 2.0, radius * 2.0)
}

// Evenly spaced colors from one point to another.
pub fn blend(pen: Pen, from: Vector, to: Vector, colors: [Str]) -> CanvasGradient {
  gradient = pen.create_linear_gradient(from.x, from.y, to.x, to.y)
  for i, color in colors {
    gradient.add_color_stop(F64(i) / F64(colors.size - 1), color)
  }

  gradient
}
