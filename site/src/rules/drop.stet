// One fall, from the moment that she's let go until she's still. It moves in fixed ticks and has no
// chance in it, so the same wraps and the same pull give the same fall on every screen.
import math { tau }
import ./ribbon { Ribbon, ribbon_length }
import ./theater { centimeters, headroom, wings }
import ./vector { Vector }
import ./verdict { landing_of }
import ./wrap { Wrap }

pub const ticks_a_second = 120
pub const tick_seconds = 1.0 / 120.0
pub const widest_pull = 70

// She catches a rose that comes this near to her waist.
pub const reach = 62.0

const pause_ticks = 84
const settling_ticks = 240
const gravity = 1500.0
const air_drag = 0.1

// No drop lasts longer than this, and only claims use it. `ticks_to_go` allows 100 ticks for each
// millimeter of ribbon, and one more for each is plenty for her last swing.
pub const most_ticks = 101 * ribbon_length

// How far she's pulled aside, in degrees. Left is negative.
pub type Pull = Int where -widest_pull <= it <= widest_pull

pub data Rose { place: Vector, is_caught: Bool = false }

pub type Phase = unrolling | paused(ticks_left: Int) | settling(ticks_left: Int) | at_rest | fallen

pub type Drop {
  pub readonly ribbon: Ribbon,
  pub readonly pull: Pull,
  pub readonly roses: List<Rose>,
  pub readonly phase: Phase = :unrolling,
  pub readonly ticks: Int = 0,
  // The ribbon's angle from straight down, and her speed along its arc.
  pub readonly angle: F64,
  pub readonly swing: F64 = 0.0,
  // How fast the ribbon is running off her, in millimeters a second.
  pub readonly pace: F64 = 0.0,
}
  // She never stops with ribbon still round her, or with her feet on the stage.
  claim if @phase is :settling(_) | :at_rest { @ribbon.came_off.size == @ribbon.went_on.size }
  claim if @phase is :at_rest { @ribbon.above < headroom }
  // She has never fallen on a ribbon that's too short to reach the stage.
  claim if @phase is :fallen { @ribbon.above >= headroom }
  // She pauses only on a slipknot's last millimeter, and for no more than seven tenths of a second.
  claim if @phase is :paused(left) {
    @ribbon.outermost() == some(Wrap.knot)
      and @ribbon.loosened == Wrap.knot.length - 1
      and 1 <= left <= 84
  }
  // The count of ticks can't overflow.
  claim 0 <= @ticks and @ticks + ticks_to_go(@phase, @ribbon) <= most_ticks

spec fn has_just_shed(wrap: Wrap, before: Ribbon, after: Ribbon) -> Bool {
  after.came_off == before.came_off + [wrap]
}

// No more ticks than this are still to come. Each millimeter allows for a slipknot's pause.
spec fn ticks_to_go(phase: Phase, ribbon: Ribbon) -> Int {
  match phase {
    :unrolling => 100 * ribbon.wound() + settling_ticks + 2
    :paused(left) => 100 * (ribbon.wound() - 1) + settling_ticks + 2 + left
    :settling(left) => max(left, 0) + 1
    :at_rest | :fallen => 0
  }
}

pub spec fn is_within_reach(rose: Vector, waist: Vector) -> Bool {
  (across, down) = (waist.x - rose.x, waist.y - rose.y)
  (across * across + down * down).sqrt() <= 62.0
}

pub fn Drop.new(take ribbon: Ribbon, pull: Pull, roses: [Vector] = []) -> Drop {
  claim identical(result.ribbon, old ribbon) and result.pull == pull and result.phase == :unrolling
  claim result.ticks == 0

  // Every rose is hung where it was asked for, and she starts with none of them.
  claim result.roses.size == roses.size
  claim every i, rose in result.roses { identical(rose.place, roses[i]) and not rose.is_caught }

  Drop { ribbon, pull, roses: roses.map(place => Rose { place }), angle: F64(pull).to_radians() }
}

pub fn Drop.is_over(self) -> Bool { @phase is :at_rest | :fallen }
pub fn Drop.is_coming_down(self) -> Bool { @phase is :unrolling | :paused(_) }
pub fn Drop.place(self) -> Vector { theater.place_of(@ribbon.above, @angle) }
pub fn Drop.roses_caught(self) -> Size { @roses.count(rose => rose.is_caught) }

// The wrap that she's performing.
pub fn Drop.move(self) -> Wrap? {
  if @is_coming_down() { @ribbon.outermost() } else { none }
}

// She starts by rolling the way that she swings, and each hitch turns that round.
pub fn Drop.is_clockwise(self) -> Bool {
  (@pull <= 0) == (@ribbon.came_off.count(wrap => wrap == :hitch) % 2 == 0)
}

// How far she has turned from upright, in radians. It's read off the ribbon, so the turns that are
// seen are the turns that are counted.
pub fn Drop.rotation(self) -> F64 {
  claim if @is_clockwise() { 0.0 <= result < tau } else { -tau < result <= 0.0 }
  claim (result != 0.0)
    == (@ribbon.loosened > 0 and @ribbon.outermost() is some(:arms | :knees | :waist))

  wrap = @ribbon.outermost() else return 0.0
  if not wrap.is_turn { return 0.0 }
  turned = tau * F64(@ribbon.loosened) / F64(wrap.length)
  if @is_clockwise() { turned } else { -turned }
}

pub fn Drop.tick(edit self) {
  // Falling never changes what was wound, and never takes her back up.
  claim @ribbon.went_on == old @ribbon.went_on and @ribbon.above >= old @ribbon.above

  // Once it's over, or she has hit the stage, no further turn is counted.
  claim if old @is_over() { identical(self, old self) }

  // She has fallen just when her toes have reached the stage, allowing for the ribbon's slant.
  claim if not old @is_over() {
    (@phase == :fallen)
      == (@ribbon.above >= headroom and F64(@ribbon.above) * @angle.cos() >= F64(headroom))
  }

  // She comes to rest straight below the rigging.
  claim if not old @is_over() and @phase == :at_rest { @angle == 0.0 }

  // The announcer and the painters tell that she has been let go by the count of ticks.
  claim if not old @is_over() { @ticks == old @ticks + 1 }

  // Every tick brings the end nearer.
  claim if not old @is_over() {
    0 <= ticks_to_go(@phase, @ribbon) < ticks_to_go(old @phase, old @ribbon)
  }

  // The forecast is the same at every tick.
  claim landing_of(@ribbon) == landing_of(old @ribbon)

  // A slipknot holds her for 84 ticks, unless she swings into the stage. Nothing else stops her
  // fall while there's ribbon on her.
  claim if old @phase == :unrolling and @phase is :paused(left) { left == 84 }
  claim if old @phase is :paused(left) {
    @ribbon.above == old @ribbon.above + (if left == 1 { 1 } else { 0 })
  }

  claim if old @phase is :paused(left) and @phase != :fallen {
    @phase == if left == 1 { :unrolling } else { :paused(left - 1) }
  }

  claim if old @phase == :unrolling and old @ribbon.wound() > 0 {
    @ribbon.above > old @ribbon.above or @phase is :paused(_) | :fallen
  }

  // Whatever has come off is named as a trick, so a slipknot comes off just as its pause ends.
  claim has_just_shed(:knot, old @ribbon, @ribbon) == (old @phase == :paused(1))

  // A hitch reverses her spin and her swing, and no other wrap does.
  claim (@is_clockwise() != old @is_clockwise()) == has_just_shed(:hitch, old @ribbon, @ribbon)
  claim if old @is_coming_down() {
    swing = if has_just_shed(:hitch, old @ribbon, @ribbon) { -(old @swing) } else { old @swing }
    identical((@angle, @swing), swayed(@ribbon.above, old @angle, swing))
  }

  // The roses stay where they were hung. She catches just those that come within 62 centimeters of
  // her waist, and keeps them.
  claim @roses.size == old @roses.size
  claim every i, rose in old @roses { identical(@roses[i].place, rose.place) }
  claim every i, rose in old @roses {
    is_in_reach = not old @is_over() and is_within_reach(rose.place, @place())
    @roses[i].is_caught == (rose.is_caught or is_in_reach)
  }

  match @phase {
    :unrolling => @unroll()
    :paused(left) => @pause(left)
    :settling(left) => @settle(left)
    :at_rest | :fallen => return
  }

  @ticks += 1
  (@angle, @swing) = swayed(@ribbon.above, @angle, @swing)
  catch_roses(edit @roses, @place())
  if @is_on_the_stage() { @phase = :fallen }
}

pub fn Drop.played_out(self) -> Drop {
  claim terminates
  claim never panics
  claim result.is_over() and result.ribbon.went_on == @ribbon.went_on
  claim landing_of(result.ribbon) == landing_of(@ribbon)

  var drop = self
  while not drop.is_over() {
    decreases ticks_to_go(drop.phase, drop.ribbon)

    drop.tick()
  }

  drop
}

fn Drop.unroll(edit self) {
  proved require @phase == :unrolling

  wrap = @ribbon.outermost() else {
    @phase = :settling(settling_ticks)
    return
  }

  // She takes a moment to reach each wrap's pace, as a yo-yo does.
  @pace += (F64(wrap.pace) - @pace) * 7.0 * tick_seconds
  amount = (@pace * tick_seconds).round().to_int_clamped(1, wrap.length)
  remaining = wrap.length - @ribbon.loosened

  // A slipknot catches on its last millimeter, so it isn't off until its pause is over.
  if wrap == :knot and amount >= remaining {
    _ = @ribbon.let_out(remaining - 1)
    @pace = 0.0
    @phase = :paused(pause_ticks)
  } else if @ribbon.let_out(amount) == some(Wrap.hitch) {
    @swing = -@swing
  }
}

fn Drop.pause(edit self, ticks_left: Int) {
  proved require @phase == :paused(ticks_left)

  if ticks_left > 1 {
    @phase = :paused(ticks_left - 1)
  } else {
    @phase = :unrolling
    _ = @ribbon.let_out(1)
  }
}

// Her swing fades away over the ticks that are left, so that the audience isn't kept waiting.
fn Drop.settle(edit self, ticks_left: Int) {
  proved require @phase == :settling(ticks_left)

  if ticks_left > 1 {
    fade = 1.0 - 2.0 / F64(ticks_left)
    (@angle, @swing) = (@angle * fade, @swing * fade)
    @phase = :settling(ticks_left - 1)
  } else {
    (@angle, @swing) = (0.0, 0.0)
    @phase = if @ribbon.above < headroom { :at_rest } else { :fallen }
  }
}

// Unlike a real pendulum, she keeps her speed as the ribbon lengthens, so she uses the whole stage.
// It gives her angle and her swing a tick later.
fn swayed(above: Int, angle: F64, swing: F64) -> (F64, F64) {
  // Once she hangs still, she stays so.
  claim if above > 0 and angle == 0.0 and swing == 0.0 { result == (0.0, 0.0) }

  radius = centimeters(above)
  next_swing = swing - (gravity * angle.sin() + swing * air_drag) * tick_seconds
  next_angle = angle + next_swing / radius * tick_seconds
  if (radius * next_angle.sin()).abs() > wings {
    at_the_curtain = (wings / radius).asin().copysign(next_angle)
    return (at_the_curtain, (next_swing * 0.5).copysign(-at_the_curtain))
  }

  (next_angle, next_swing)
}

fn catch_roses(edit roses: List<Rose>, waist: Vector) {
  claim roses.size == old roses.size
  claim every i, rose in old roses { identical(roses[i].place, rose.place) }
  claim every i, rose in old roses {
    roses[i].is_caught == (rose.is_caught or is_within_reach(rose.place, waist))
  }

  for edit rose in roses {
    if rose.place.distance_to(waist) <= reach { rose.is_caught = true }
  }
}

// The second test implies the first, but the prover doesn't know that a cosine is at most 1.
fn Drop.is_on_the_stage(self) -> Bool {
  @ribbon.above >= headroom and F64(@ribbon.above) * @angle.cos() >= F64(headroom)
}

pub data Step { place: Vector, wrap: Wrap? }

// Where she is and what she's doing, at each tick of the way down.
pub fn Drop.path(self) -> List<Step> {
  var drop = self
  var path = List<Step>()
  loop {
    path.push(Step { place: drop.place(), wrap: drop.move() })
    if not drop.is_coming_down() { return path }
    drop.tick()
  }
}
