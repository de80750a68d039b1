// The stagehand's chalk marks, which help the player to aim.
import browser
import ../rules/drop { Drop, Step, reach, widest_pull }
import ../rules/theater { centimeters, floor, place_of, rigging, widest_gap, width }
import ../rules/vector { Vector, at }
import ../rules/verdict { Landing }
import ./pen { Pen, blend, color_of, cream, dot, gold, line, placed, stroke }

const ticks_between_dots = 5

// Her toes have to stop in this band.
pub fn paint_band(pen: Pen) {
  top = floor - centimeters(widest_gap)
  pen.fill_style =
    blend(pen, at(0.0, top), at(0.0, floor), ["rgb(255 196 60 / 0.62)", "rgb(255 196 60 / 0.12)"])
  pen.fill_rect(0, top, width, floor - top)
  line(pen, [at(0.0, top), at(width, top)], gold, 2.0)
}

// A pair of slippers shows where her toes will stop.
pub fn paint_landing(pen: Pen, landing: Landing) {
  (gap, color) = match landing {
    :too_high(gap) => (gap, cream)
    :just_above(gap) => (gap, "#ffe08a")
    :on_the_stage => (0, "#ff6b6b")
  }

  placed(pen, at(rigging.x, floor - centimeters(gap)), () => {
    stroke(pen, "M-46 0H46", color, 4.0)
    if landing == :on_the_stage {
      stroke(pen, "M-13-36l26 26M13-36l-26 26", color, 6.0)
    } else {
      stroke(
        pen,
        "M-12-46Q-18-16-9-5Q-1-16-4-46M12-46Q18-16 9-5Q1-16 4-46M-14-24l11 3M14-24l-11 3",
        color,
        2.2,
      )
    }
  })
}

// The arc along which she can be pulled.
pub fn paint_pull_range(pen: Pen, drop: Drop) {
  color = "rgb(255 245 220 / 0.3)"
  arc = List.filled_by(29, i => place_of(drop.ribbon.above, F64(i * 5 - widest_pull).to_radians()))
  line(pen, arc, color, 2.5)
  for side in [-1.0, 1.0] {
    angle = side * F64(widest_pull).to_radians()
    placed(pen, place_of(drop.ribbon.above, angle), turn: -angle, () => {
      stroke(pen, "M{-side * 12.0}-9L0 0L{-side * 12.0} 9", color, 3.0)
    })
  }
}

// The dots are evenly spaced in time. They fade at the end if the path goes on beyond them.
pub fn paint_forecast(pen: Pen, path: [Step], known_ticks: Int, roses: [Vector]) {
  known = path[..min(known_ticks, path.size)]
  for i in 0..known.size by ticks_between_dots {
    wrap = known[i].wrap else continue
    pen.global_alpha = if known.size < path.size {
      min(F64(known.size - i) / 50.0, 1.0)
    } else {
      1.0
    }

    dot(pen, known[i].place, 5.6, "rgb(10 14 30 / 0.45)")
    dot(pen, known[i].place, 4.0, color_of(wrap))
  }

  pen.global_alpha = 1
  for rose in roses {
    if known.any(step => step.place.distance_to(rose) <= reach) {
      placed(pen, rose, () => stroke(pen, "M-54 0a54 54 0 0 0 108 0a54 54 0 0 0-108 0", cream, 3.0))
    }
  }
}

// The way that she has come, in a stroke for each kind of wrap.
pub fn paint_trail(pen: Pen, path: [Step]) {
  pen.global_alpha = 0.6
  var start = 0
  for end in 1..path.size {
    if path[end].wrap == path[start].wrap and end < path.size - 1 { continue }
    if path[start].wrap is some(wrap) {
      line(pen, path[start..end + 1].map(step => step.place), color_of(wrap), 3.5)
    }

    start = end
  }

  pen.global_alpha = 1
}

// The trail of her last try is a pale, broad smear, so it can't be taken for the dotted line.
pub fn paint_last_try(pen: Pen, path: [Step]) {
  trail = path.filter(step => step.wrap is not none).map(step => step.place)
  line(pen, trail, "rgb(235 235 255 / 0.25)", 16.0)
}

// The gap between her and a rose that she missed. Its dark edge shows on any scenery.
pub fn paint_shortfall(pen: Pen, waist: Vector, rose: Vector) {
  for (color, breadth) in [("rgb(10 14 30 / 0.6)", 9.0), ("#ffffff", 5.0)] {
    line(pen, [waist, rose], color, breadth)
    for end in [waist, rose] { dot(pen, end, breadth / 2.0 + 4.0, color) }
  }
}
