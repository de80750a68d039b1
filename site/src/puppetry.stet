// Moves the acrobat and the petals on the stage, to follow the drop that's shown.
import ./motion/acrobat { Acrobat }
import ./motion/petals { Petals }
import ./rules/drop { Drop }
import ./show
import ./watching

const petals_a_star = 50

pub type Puppetry {
  pub readonly acrobat: Acrobat,
  pub readonly petals: Petals = Petals(),
  // These are as they were a frame ago, to tell what has happened since.
  last_drop: Drop,
  last_cuts: Int,
}

pub fn Puppetry.new() -> Puppetry {
  Puppetry { acrobat: Acrobat(show.drop), last_drop: show.drop, last_cuts: watching.cuts }
}

pub fn Puppetry.follow_the_show(edit self, seconds: F64) {
  if watching.cuts == @last_cuts { @scatter_petals() } else { @cut() }
  (@last_drop, @last_cuts) = (show.drop, watching.cuts)
  @acrobat.follow(show.drop, seconds)
  @petals.drift(seconds)
}

fn Puppetry.cut(edit self) {
  @acrobat.cut_to(show.drop)
  @petals.clear()
}

fn Puppetry.scatter_petals(edit self) {
  if show.is_waiting { @petals.clear() }
  for rose in show.drop.roses {
    if rose.is_caught and not @last_drop.roses.has(rose) { @petals.burst(rose.place) }
  }

  verdict = show.verdict else return
  if @last_drop.is_over() or Window.matches_media("(prefers-reduced-motion: reduce)") { return }
  @petals.shower(petals_a_star * verdict.stars())
}
