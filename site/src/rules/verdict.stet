// How a finished drop is judged.
import ./drop { Drop }
import ./ribbon { Ribbon }
import ./theater { headroom, widest_gap }
import ./tricks { Showpiece }

// A gap no wider than this earns a star of its own.
pub const whisker = 150

pub type Stars = Int where 0 <= it <= 3

// A gap is the millimeters between her toes and the stage.
pub type Landing = too_high(gap: Int) | just_above(gap: Int) | on_the_stage

// Where she'll end up, once all that's wound has come off.
pub fn landing_of(ribbon: Ribbon) -> Landing {
  // It depends only on her perch and on what went on, and not on how much has come off.
  spec left_over = headroom - ribbon.perch - ribbon.went_on.sum(wrap => wrap.length)
  claim match result {
    :too_high(gap) => gap == left_over and gap > 500
    :just_above(gap) => gap == left_over and 0 < gap <= 500
    :on_the_stage => left_over <= 0
  }

  gap = headroom - ribbon.above - ribbon.wound()
  if gap <= 0 {
    :on_the_stage
  } else if gap <= widest_gap {
    :just_above(gap)
  } else {
    :too_high(gap)
  }
}

pub data Verdict { landing: Landing, roses_missed: Size, has_showpiece: Bool }

pub fn Verdict.is_a_success(self) -> Bool { @roses_missed == 0 and @landing is :just_above(_) }
pub fn Verdict.is_by_a_whisker(self) -> Bool { @landing is :just_above(gap) and gap <= whisker }

pub fn Verdict.stars(self) -> Stars {
  if not @is_a_success() { return 0 }
  1 + (if @has_showpiece { 1 } else { 0 }) + (if @is_by_a_whisker() { 1 } else { 0 })
}

// There's no verdict until she's still.
pub fn judge(drop: Drop, showpiece: Showpiece) -> Verdict? {
  claim (result is none) == (drop.phase is :unrolling | :paused(_) | :settling(_))

  // She earns stars just when she has every rose, and is at rest within half a meter of the stage.
  claim if result is some(verdict) {
    (verdict.stars() > 0)
      == (drop.phase == :at_rest
        and 0 < headroom - drop.ribbon.above <= 500
        and every rose in drop.roses { rose.is_caught })
  }

  // A success earns one more for the showpiece, and one more for stopping within 15 centimeters.
  spec for_showpiece = if showpiece.was_completed(drop.ribbon) { 1 } else { 0 }
  spec for_whisker = if headroom - drop.ribbon.above <= 150 { 1 } else { 0 }
  claim if result is some(verdict) and verdict.stars() > 0 {
    verdict.stars() == 1 + for_showpiece + for_whisker
  }

  // The playbill's three goals and the review's count of roses are read from these.
  claim if result is some(verdict) {
    verdict.is_a_success() == (verdict.stars() > 0)
      and verdict.has_showpiece == showpiece.was_completed(drop.ribbon)
      and verdict.is_by_a_whisker() == (drop.phase == :at_rest and for_whisker == 1)
      and verdict.roses_missed == drop.roses.size - drop.roses.count(rose => rose.is_caught)
  }

  // She lands where the forecast said, and the gap that's reported is the one under her toes.
  claim if result is some(verdict) { verdict.landing == landing_of(drop.ribbon) }
  claim match result?.landing {
    some(:too_high(gap) | :just_above(gap)) =>
      drop.phase == :at_rest and gap == headroom - drop.ribbon.above
    some(:on_the_stage) => drop.phase == :fallen
    none => true
  }

  if not drop.is_over() { return none }
  Verdict {
    landing: if drop.phase == :fallen { :on_the_stage } else { landing_of(drop.ribbon) },
    roses_missed: drop.roses.count(rose => not rose.is_caught),
    has_showpiece: showpiece.was_completed(drop.ribbon),
  }
}
