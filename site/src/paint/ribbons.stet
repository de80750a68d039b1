import ../rules/vector { Vector, at }
import ./pen { Pen, dot, fill, line, ribbon_red, ribbon_shade, stroke }

const sheen = "#ff8a8a"

// A length of satin that twists as it goes, showing its darker side by turns.
pub fn paint_ribbon(pen: Pen, points: [Vector], breadth: F64, twist: F64) {
  var along = twist
  for i in 1..points.size {
    along += points[i].distance_to(points[i - 1]) / (breadth * 5.0)
    color = if along.cos() > 0.0 { ribbon_red } else { "#c21a2f" }
    line(pen, points[i - 1..i + 1], color, breadth * (0.45 + 0.55 * along.cos().abs()))
  }
}

pub fn taut(from: Vector, to: Vector) -> List<Vector> {
  List.filled_by(81, i => from + (to - from) * (F64(i) / 80.0))
}

// One band for each wrap. They crowd together once they have filled their room.
pub fn paint_coils(pen: Pen, count: Size, across: F64 = 10.0, room: F64 = 20.0) {
  spacing = min(4.6, room / F64(max(count, 1)))
  for i in 0..count {
    y = (F64(i) - F64(count - 1) / 2.0) * spacing
    band = "M{-across / 2.0} {y - 1.0}Q0 {y + 2.0} {across / 2.0} {y + 0.6}"
    stroke(pen, band, ribbon_shade, 4.4)
    stroke(pen, band, ribbon_red, 3.0)
    stroke(pen, "M{-across * 0.3} {y - 0.6}L{-across * 0.05} {y}", sheen, 0.8)
  }
}

pub fn paint_hitch(pen: Pen) {
  curl = "M4 5L-3-2a3.6 3.6 0 1 1 6 0L-4 5"
  stroke(pen, curl, ribbon_shade, 3.4)
  stroke(pen, curl, ribbon_red, 2.0)
}

pub fn paint_bow(pen: Pen) {
  loops = "M0 0C-10-10-11 6 0 0C10-10 11 6 0 0M0 0l-3 8M0 0l4 7"
  fill(pen, loops, ribbon_shade)
  stroke(pen, loops, ribbon_red, 1.8)
  dot(pen, at(0.0, 0.0), 1.8, sheen)
}
