// The acrobat, her ribbon and the roses that she has still to catch.
import ../motion/acrobat { Acrobat }
import ../rules/drop { Drop }
import ../rules/theater { floor, rigging }
import ../rules/vector { at }
import ./doll { paint_doll }
import ./pen { Pen, glow, oval }
import ./ribbons { paint_ribbon, taut }
import ./roses { paint_hung_rose }

pub fn paint_performance(pen: Pen, drop: Drop, acrobat: Acrobat) {
  glow(pen, acrobat.place, 230.0, "255 240 205", 0.26)
  shadow(pen, acrobat)
  for rose in drop.roses {
    if not rose.is_caught { paint_hung_rose(pen, rose.place, acrobat.clock) }
  }

  paint_ribbon(pen, taut(rigging, acrobat.waist()), 9.0, 0.0)
  paint_ribbon(pen, acrobat.tail.points(), 8.0, acrobat.clock * 1.5)
  paint_doll(pen, acrobat.place, acrobat.puppet, drop.ribbon.still_on(), roses: drop.roses_caught())
}

// Her shadow draws in and darkens as she nears the boards.
fn shadow(pen: Pen, acrobat: Acrobat) {
  nearness = (acrobat.place.y / floor).powi(3)
  color = "rgb(30 14 4 / {0.08 + nearness * 0.5})"
  oval(pen, at(acrobat.place.x, floor + 2.0), 90.0 - nearness * 60.0, 7.0, color)
}
