// The acrobat as she's seen on the stage. She follows a Drop, and adds what's only for show.
import ../rules/drop { Drop }
import ../rules/theater { centimeters }
import ../rules/vector { Vector }
import ./puppet { Puppet, pose_in }
import ./streamer { Streamer }

pub type Acrobat {
  pub readonly place: Vector,
  pub readonly puppet: Puppet = Puppet(),
  pub readonly tail: Streamer,
  pub readonly clock: F64 = 0.0,
}

pub fn Acrobat.new(drop: Drop) -> Acrobat {
  Acrobat { place: drop.place(), tail: Streamer(drop.place(), centimeters(drop.ribbon.tail)) }
}

pub fn Acrobat.waist(self) -> Vector { @place - @puppet.hub.turned(@puppet.rotation) }

pub fn Acrobat.follow(edit self, drop: Drop, seconds: F64) {
  // The springs need short steps, however slow the screen is.
  steps = (seconds * 120.0).ceil().to_int_clamped(0, 60)
  for _ in 0..steps { @step(drop, seconds / F64(steps)) }
}

fn Acrobat.step(edit self, drop: Drop, seconds: F64) {
  @clock += seconds

  // Between drops she's hoisted back at leisure, and in one she keeps right up.
  haste = if drop.ticks == 0 { 12.0 } else { 100.0 }
  shift = (drop.place() - @place) * (haste * seconds)
  @place += shift
  @puppet.take_pose(pose_in(drop), shift.x / seconds + 50.0 * (@clock * 1.6).sin(), seconds)
  rotation = if drop.phase == :fallen { 0.0 } else { drop.rotation() - drop.angle * 0.45 }
  @puppet.turn_to(rotation, seconds)
  @tail.follow(@waist(), centimeters(drop.ribbon.tail), @clock, seconds)
}
