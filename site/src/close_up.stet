// A close-up of the acrobat, on which the ribbon can be wound by hand.
import browser
import math { tau }
import ./frame_clock { FrameClock }
import ./grip { one_pointer }
import ./motion/puppet { Puppet, pose_in, rotation_in, short_steps }
import ./paint/doll { paint_doll }
import ./paint/pen { Pen, color_of, fill, fresh, glow, placed }
import ./paint/ribbons { paint_ribbon, taut }
import ./rules/hand { Hand, part_at }
import ./rules/vector { Vector, at }
import ./rules/wrap { Wrap }
import ./show
import ./watching

const width = 190.0
const height = 250.0
const waist = Vector { x: 95.0, y: 125.0 }
const twirl_seconds = 0.4

live grip = one_pointer<Hand>()
var hovered: Wrap? = none

pub view CloseUp() {
  <canvas
    role="img"
    aria-label="A close-up of the acrobat"
    on.mount={await animate(element)}
    on.pointerdown={press(event)}
    on.pointermove={move(event)}
    on.pointerup={release(event)}
    on.pointercancel={@grip.release()}
    on.pointerleave={@hovered = none}
  ></canvas>
}

fn place_of(event: PointerEvent) -> Vector { at(event.x, event.y) * (width / event.width) - waist }

// A second finger takes over here, where on the stage it's ignored.
fn press(event: PointerEvent) {
  if event.button == 0 { @grip.hold(event, Hand(place_of(event))) }
}

fn move(event: PointerEvent) {
  @hovered = part_at(place_of(event))
  var hand = @grip.held_by(event) else return
  if hand.move_to(place_of(event)) is some(wrap) { show.wind(wrap) }
  @grip.hold(event, hand)
}

fn release(event: PointerEvent) {
  hand = @grip.held_by(event) else return
  if hand.is_a_tap { show.wind(part_at(hand.place)) }
  @grip.release()
}

fn animate(canvas: HTMLCanvasElement) {
  var puppet = Puppet()
  var wrap_count = show.rehearsal.cues.size
  var twirl_left = 0.0
  var cuts_seen = watching.cuts
  var clock = await FrameClock.start()
  loop {
    seconds = await clock.next_frame()

    // She turns once on the spot as each wrap goes on.
    if show.rehearsal.cues.size == wrap_count + 1 { twirl_left = twirl_seconds }
    twirl_left = max(twirl_left - seconds, 0.0)
    if cuts_seen != watching.cuts {
      puppet = Puppet.posed(pose_in(show.drop), rotation_in(show.drop))
    }

    (wrap_count, cuts_seen) = (show.rehearsal.cues.size, watching.cuts)
    for step in short_steps(seconds) {
      puppet.take_pose(pose_in(show.drop), twirl_left * 900.0, step)
      puppet.turn_to(rotation_in(show.drop), step)
    }

    pen = fresh(canvas, width, height) else return
    placed(pen, waist, () => paint(pen, puppet, tau * twirl_left / twirl_seconds))
  }
}

fn paint(pen: Pen, puppet: Puppet, twirl: F64) {
  glow(pen, Vector {}, 130.0, "255 230 190", 0.22)
  if @hovered is some(part) and show.is_waiting {
    pen.global_alpha = 0.16
    fill(pen, "M-95 {height_of(part) - 19.0}h190v38h-190Z", color_of(part))
    pen.global_alpha = 1
  }

  paint_ribbon(pen, taut(at(0.0, -waist.y), -puppet.hub.turned(puppet.rotation)), 6.0, 0.0)
  pen.save()
  pen.scale(twirl.cos(), 1)
  paint_doll(pen, Vector {}, puppet, show.drop.ribbon.still_on(), roses: show.drop.roses_caught())
  pen.restore()
  if @grip.held is some(hand) {
    from = at(0.0, height_of(part_at(hand.place)))
    paint_ribbon(pen, taut(from, hand.place), 5.0, 0.0)
  }
}

table height_of(part: Wrap) -> F64 {
  :arms  => -39.0
  :knees => 44.0
  _      => 2.0
}
