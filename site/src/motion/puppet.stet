// The acrobat's joints. Each is a spring that's drawn toward a pose and shaken by her movement.
// None of this affects where she falls.
import math { tau }
import ../rules/drop { Drop }
import ../rules/vector { Vector, at }

pub type Joint =
  | spine
  | neck
  | left_shoulder
  | left_elbow
  | right_shoulder
  | right_elbow
  | left_hip
  | left_knee
  | right_hip
  | right_knee

// There's an angle for each Joint, in degrees toward the right. The hub is what she turns about.
pub table Pose | angles: List<F64>                                 | hub: Vector {
  ready        | [0, 0, -90, -4, 90, 4, 1, 0, -1, 0]               | at(0.0, 0.0)
  star         | [0, 0, -122, -6, 122, 6, -36, 0, 36, 0]           | at(0.0, -14.0)
  tuck         | [-30, -22, 72, 22, 52, 14, 118, -138, 106, -130]  | at(14.0, -2.0)
  pirouette    | [0, 6, -150, -62, 150, 62, 3, 0, 58, -112]        | at(0.0, 0.0)
  flung        | [22, 24, -140, -30, -70, -40, -48, -46, -14, -30] | at(0.0, 0.0)
  splits       | [0, -8, -138, 14, 138, -14, -88, 0, 88, 0]        | at(0.0, 0.0)
  flourish     | [6, -12, -84, -16, 146, 26, 2, 0, 34, -84]        | at(0.0, 0.0)
  heap         | [-16, -32, -8, 22, 34, -16, -82, -10, 76, 20]     | at(0.0, -62.0)
}

pub fn pose_in(drop: Drop) -> Pose {
  if drop.ticks == 0 { return :ready }
  match drop.move() {
    some(:arms) => :star
    some(:knees) => :tuck
    some(:waist) => :pirouette
    some(:hitch) => :flung
    some(:knot) => :splits
    none => if drop.phase == :fallen { :heap } else { :flourish }
  }
}

// How far she's turned from upright. A crash ends her turn, and she sits up.
pub fn rotation_in(drop: Drop, lean: F64 = 0.0) -> F64 {
  if drop.phase == :fallen { 0.0 } else { drop.rotation() + lean }
}

// Springs need short steps, however slow the screen is.
pub fn short_steps(seconds: F64) -> List<F64> {
  count = (seconds * 120.0).ceil().to_int_clamped(0, 60)
  List.filled(count, seconds / F64(count))
}

data Spring { value: F64 = 0.0, speed: F64 = 0.0 }

fn Spring.pull_toward(edit self, target: F64, seconds: F64) {
  @speed += ((target - @value) * 190.0 - @speed * 13.0) * seconds
  @value += @speed * seconds
}

fn springs_at(pose: Pose) -> List<Spring> {
  pose.angles.map(degrees => Spring { value: degrees.to_radians() })
}

pub type Puppet {
  joints: List<Spring> = springs_at(:ready),
  spin: F64 = 0.0,
  pub readonly hub: Vector = Vector {},
  pub readonly rotation: F64 = 0.0,
}

pub fn Puppet.new() -> Puppet { Puppet {} }

// She's already still in this pose.
pub fn Puppet.posed(pose: Pose, rotation: F64) -> Puppet {
  Puppet { joints: springs_at(pose), hub: pose.hub, rotation }
}

pub fn Puppet.angle(self, joint: Joint) -> F64 { @joints[Int(joint)].value }

// Her limbs trail behind as she moves across the stage at `drift`.
pub fn Puppet.take_pose(edit self, pose: Pose, drift: F64, seconds: F64) {
  trail = (-drift / 2200.0).clamp(-0.35, 0.35)
  for i in 0..@joints.size {
    @joints[i].pull_toward(pose.angles[i].to_radians() + trail, seconds)
  }

  @hub += (pose.hub - @hub) * min(seconds * 12.0, 1.0)
}

// She turns by the shorter way, and any change in her spin rattles her joints.
pub fn Puppet.turn_to(edit self, rotation: F64, seconds: F64) {
  remaining = (rotation - @rotation + tau / 2.0).floor_mod(tau) - tau / 2.0
  spin = remaining * min(40.0, 1.0 / seconds)
  for edit joint in @joints { joint.speed += (spin - @spin).clamp(-3.0, 3.0) * 0.3 }
  @spin = spin
  @rotation += spin * seconds
}
