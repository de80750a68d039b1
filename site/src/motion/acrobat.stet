// The acrobat as she's seen on the stage. She follows a Drop, and adds what's only for show.
import ../rules/drop { Drop }
import ../rules/theater { centimeters }
import ../rules/vector { Vector }
import ./puppet { Puppet, pose_in, rotation_in, short_steps }
import ./streamer { Streamer }

pub type Acrobat {
  pub readonly place: Vector,
  pub readonly puppet: Puppet = Puppet(),
  pub readonly tail: Streamer,
  pub readonly clock: F64 = 0.0,
}

pub fn Acrobat.new(drop: Drop) -> Acrobat {
  Acrobat { place: drop.place(), tail: Streamer(drop.place(), centimeters(drop.ribbon.tail)) }
}

pub fn Acrobat.waist(self) -> Vector { @place - @puppet.hub.turned(@puppet.rotation) }

pub fn Acrobat.follow(edit self, drop: Drop, seconds: F64) {
  for step in short_steps(seconds) { @step(drop, step) }
}

// Puts her there at once, for a jump in a replay.
pub fn Acrobat.cut_to(edit self, drop: Drop) {
  @place = drop.place()
  @puppet = Puppet.posed(pose_in(drop), leaning_rotation(drop))
  @tail = Streamer(@waist(), centimeters(drop.ribbon.tail))
}

fn leaning_rotation(drop: Drop) -> F64 { rotation_in(drop, lean: -drop.angle * 0.45) }

fn Acrobat.step(edit self, drop: Drop, seconds: F64) {
  @clock += seconds

  // Between drops she's hoisted back at leisure, and in one she keeps right up.
  haste = if drop.ticks == 0 { 12.0 } else { 100.0 }
  shift = (drop.place() - @place) * (haste * seconds)
  @place += shift
  @puppet.take_pose(pose_in(drop), shift.x / seconds + 50.0 * (@clock * 1.6).sin(), seconds)
  @puppet.turn_to(leaning_rotation(drop), seconds)
  @tail.follow(@waist(), centimeters(drop.ribbon.tail), @clock, seconds)
}
