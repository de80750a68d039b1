import browser
import math { tau }
import ../motion/petals { Petal }
import ../rules/vector { Vector, at }
import ./pen { Pen, dot, fill, glow, gold, line, oval, placed, stroke }

// A rose that's waiting on its thread. It nods, but stays where the rules have it.
pub fn paint_hung_rose(pen: Pen, place: Vector, seconds: F64) {
  line(pen, [at(place.x, 60.0), place], "rgb(255 240 210 / 0.28)", 1.5)
  glow(pen, place, 70.0, "255 225 190", 0.4)
  placed(
    pen,
    place,
    turn: 0.14 * (seconds * 1.7 + place.x).sin(),
    size: 1.15,
    () => paint_rose(pen),
  )
}

fn paint_rose(pen: Pen) {
  stroke(pen, "M0 10Q-3 30 4 46", "#5fa052", 3.5)
  fill(pen, "M0 32Q-22 36-28 18Q-8 14 0 32ZM1 28Q20 32 27 15Q8 12 1 28Z", "#6fb65e")
  for i in 0..5 {
    dot(pen, at(0.0, -11.5).turned(F64(i) * tau / 5.0), 11.0, "#d62c5b")
  }

  for i in 0..4 {
    dot(pen, at(0.0, 6.0).turned(F64(i) * tau / 4.0 + 0.4), 9.0, "#f7597f")
  }

  stroke(pen, "M1 0a2.5 2.5 0 1 1-4-2a6 6 0 0 1 10 4a9 9 0 0 1-17 2M-9-8q8-7 17 0", "#a3153f", 1.8)
}

// The roses that she has caught, with their stems meeting at the origin.
pub fn paint_bouquet(pen: Pen, count: Size) {
  for i in 0..count {
    placed(pen, Vector {}, turn: (F64(i) - F64(count - 1) / 2.0) * 0.55, () => {
      placed(pen, at(0.0, -19.0), size: 0.46, () => paint_rose(pen))
    })
  }
}

pub fn paint_petals(pen: Pen, petals: [Petal]) {
  for petal in petals {
    pen.global_alpha = min(petal.seconds_left * 2.0, 1.0)
    color = ["#f7597f", "#d62c5b", "#ffb3c4", gold][petal.shade % 4]
    placed(pen, petal.place, turn: petal.twirl, () => {
      oval(pen, Vector {}, 8.0, 2.0 + 3.5 * petal.twirl.cos().abs(), color)
    })
  }

  pen.global_alpha = 1
}
