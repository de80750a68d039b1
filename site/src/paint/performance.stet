// Everything on the stage that moves.
import ../motion/acrobat { Acrobat }
import ../rules/drop { Drop, Step }
import ../rules/theater { floor, rigging }
import ../rules/vector { at }
import ../rules/verdict { landing_of }
import ./chalk
import ./doll { paint_doll }
import ./pen { Pen, glow, oval }
import ./ribbons { paint_ribbon, taut }
import ./roses { paint_hung_rose }

// The chalk goes behind her. Before she's let go it looks ahead, and afterward it looks back.
pub fn paint_marks(pen: Pen, drop: Drop, path: [Step], known_ticks: Int, is_waiting: Bool) {
  chalk.paint_band(pen)
  if not is_waiting {
    chalk.paint_trail(pen, path[..min(drop.ticks, path.size)])
    return
  }

  chalk.paint_pull_range(pen, drop)
  if drop.ribbon.wound() > 0 { chalk.paint_landing(pen, landing_of(drop.ribbon)) }
  chalk.paint_forecast(pen, path, known_ticks, drop.roses.map(rose => rose.place))
}

pub fn paint_performance(pen: Pen, drop: Drop, acrobat: Acrobat) {
  glow(pen, acrobat.place, 230.0, "255 240 205", 0.26)
  shadow(pen, acrobat)
  for rose in drop.roses {
    if not rose.is_caught { paint_hung_rose(pen, rose.place, acrobat.clock) }
  }

  paint_ribbon(pen, taut(rigging, acrobat.waist()), 9.0, 0.0)
  paint_ribbon(pen, acrobat.tail.points(), 8.0, acrobat.clock * 1.5)
  paint_doll(pen, acrobat.place, acrobat.puppet, drop.ribbon.still_on(), roses: drop.roses_caught())
}

// Her shadow draws in and darkens as she nears the boards.
fn shadow(pen: Pen, acrobat: Acrobat) {
  nearness = (acrobat.place.y / floor).powi(3)
  color = "rgb(30 14 4 / {0.08 + nearness * 0.5})"
  oval(pen, at(acrobat.place.x, floor + 2.0), 90.0 - nearness * 60.0, 7.0, color)
}
