// Which chalk marks are on the stage, and when. paint/chalk.stet has how each is drawn.
import ./paint/chalk
import ./paint/pen { Pen }
import ./rules/vector { Vector }
import ./show
import ./watching

// Before she's let go these look ahead, and afterward they look back.
pub fn paint_marks_behind_her(pen: Pen) {
  if show.is_waiting { chalk.paint_last_try(pen, show.last_path) }
  chalk.paint_band(pen)
  if not show.is_waiting {
    chalk.paint_trail(pen, show.path[..min(show.drop.ticks, show.path.size)])
    return
  }

  chalk.paint_pull_range(pen, show.drop)
  if show.drop.ribbon.wound() > 0 { chalk.paint_landing(pen, show.landing) }
  chalk.paint_forecast(pen, show.path, show.rehearsal.known_ticks(), show.act.roses)
}

// At a missed rose's moment in a replay, a line joins her waist to it.
pub fn paint_marks_over_her(pen: Pen, waist: Vector) {
  if not watching.is_open { return }
  for miss in show.misses {
    if miss.moment == show.drop.ticks { chalk.paint_shortfall(pen, waist, miss.place) }
  }
}
