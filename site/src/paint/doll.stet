// The wooden acrobat, and the ribbon that's wound on her. Her waist is at the origin.
import ../motion/puppet { Puppet }
import ../rules/vector { Vector, at }
import ../rules/wrap { Wrap }
import ./pen { Pen, cream, dot, fill, gold, oval, placed, ribbon_red, stroke }
import ./ribbons { paint_bow, paint_coils, paint_hitch }
import ./roses { paint_bouquet }

const wood = "#f0c88e"
const grain = "#d9a462"
const edge = "#6b4020"
const hair = "#4a2616"
const costume = "#35b0ab"

pub fn paint_doll(pen: Pen, place: Vector, puppet: Puppet, wraps: [Wrap], roses: Size = 0) {
  placed(pen, place, turn: puppet.rotation, () => placed(pen, -puppet.hub, () => {
    knees = count_of(:knees, wraps)
    leg(pen, at(-6.5, 14.0), puppet.angle(:left_hip), puppet.angle(:left_knee), knees)
    leg(pen, at(6.5, 14.0), puppet.angle(:right_hip), puppet.angle(:right_knee), knees)
    skirt(pen)
    bent(
      pen,
      Vector {},
      puppet.angle(:spine),
      () => upper_body(pen, puppet, count_of(:arms, wraps), roses),
    )
    paint_coils(pen, count_of(:waist, wraps), across: 19.0, room: 24.0)
    ties(pen, wraps)
  }))
}

fn count_of(kind: Wrap, wraps: [Wrap]) -> Size { wraps.count(wrap => wrap == kind) }

// A joint's angle is toward the right for something that hangs, which is counterclockwise.
fn bent(pen: Pen, joint: Vector, angle: F64, paint: fn()) {
  placed(pen, joint, turn: -angle, paint)
}

fn carved(pen: Pen, outline: Str, color: Str) {
  fill(pen, outline, color)
  stroke(pen, outline, edge, 0.9)
}

// A turned piece of wood that hangs from a pin at the origin.
fn limb(pen: Pen, length: F64, top: F64, bottom: F64) {
  carved(
    pen,
    "M{-top} 0a{top} {top} 0 0 1 {top * 2.0} 0Q{top * 1.2} {length * 0.4} {bottom} {length}"
      + "a{bottom} {bottom} 0 0 1 {-bottom * 2.0} 0Q{-top * 1.2} {length * 0.4} {-top} 0Z",
    wood,
  )
  stroke(pen, "M{top * 0.5} 4Q{top * 0.7} {length * 0.4} {bottom * 0.4} {length - 2.0}", grain, 1.3)
  dot(pen, Vector {}, 1.3, edge)
}

fn leg(pen: Pen, hip: Vector, hip_angle: F64, knee_angle: F64, coils: Size) {
  bent(pen, hip, hip_angle, () => {
    limb(pen, 31.0, 6.0, 4.2)
    bent(pen, at(0.0, 31.0), knee_angle, () => {
      limb(pen, 28.0, 4.4, 2.7)
      carved(pen, "M-3.4 28Q0 31 3.4 28Q4.6 35 1.4 40H-1.4Q-4.6 35-3.4 28Z", costume)
    })

    placed(pen, at(0.0, 28.0), () => paint_coils(pen, coils, across: 12.0, room: 20.0))
  })
}

fn arm(
  pen: Pen,
  shoulder: Vector,
  shoulder_angle: F64,
  elbow_angle: F64,
  coils: Size,
  roses: Size = 0,
) {
  bent(pen, shoulder, shoulder_angle, () => {
    limb(pen, 23.0, 4.2, 3.3)
    placed(pen, at(0.0, 12.0), () => paint_coils(pen, coils, across: 10.0, room: 17.0))
    bent(pen, at(0.0, 23.0), elbow_angle, () => {
      limb(pen, 19.0, 3.4, 2.3)
      placed(pen, at(0.0, 26.0), turn: -2.0, () => paint_bouquet(pen, roses))
      carved(pen, "M-2.2 20Q-5 25 0 31Q5 25 2.2 20Z", wood)
      placed(pen, at(0.0, 11.0), () => paint_coils(pen, coils, across: 8.5, room: 15.0))
    })
  })
}

fn skirt(pen: Pen) {
  carved(
    pen,
    "M-8 2H8L27 17a5.4 5 0 0 1-10 4a6 5 0 0 1-11.3 2a6 5 0 0 1-11.4 0a6 5 0 0 1-11.3-2a5.4 5 0 0 1-10-4Z",
    cream,
  )
  carved(pen, "M-8 1H8L18 12Q9 18 0 17Q-9 18-18 12Z", costume)
  for x in [-11.0, -4.0, 4.0, 11.0] { dot(pen, at(x, 13.5 - x.abs() * 0.2), 1.2, gold) }
}

fn upper_body(pen: Pen, puppet: Puppet, coils: Size, roses: Size) {
  bent(pen, at(0.0, -44.0), puppet.angle(:neck), () => head(pen))
  carved(pen, "M-14-41Q0-48 14-41L9-14H-9Z", wood)
  carved(pen, "M-13-34Q-6-39 0-32Q6-39 13-34Q12-18 7 2H-7Q-12-18-13-34Z", costume)
  stroke(pen, "M-4-28l8 5-8 5 8 5M4-28l-8 5 8 5-8 5", gold, 1.0)
  arm(
    pen,
    at(-14.5, -39.0),
    puppet.angle(:left_shoulder),
    puppet.angle(:left_elbow),
    coils,
    roses: roses,
  )
  arm(pen, at(14.5, -39.0), puppet.angle(:right_shoulder), puppet.angle(:right_elbow), coils)
  if coils > 0 {
    stroke(pen, "M-24-41Q0-30 24-41", ribbon_red, 1.6 + F64(coils) * 0.6)
  }
}

fn head(pen: Pen) {
  carved(pen, "M-3 2V-8H3V2Z", grain)
  dot(pen, at(0.0, -33.0), 6.5, hair)
  carved(pen, "M-12.5-18a12.5 13.5 0 0 0 25 0a12.5 12.5 0 0 0-25 0Z", wood)
  fill(pen, "M-13-15C-17-36 17-36 13-15Q5-18 0-25Q-5-18-13-15Z", hair)
  stroke(pen, "M-6-30.5Q0-33 6-30.5", gold, 2.0)
  for side in [-1.0, 1.0] {
    oval(pen, at(side * 4.6, -15.5), 1.3, 1.8, hair)
    dot(pen, at(side * 7.4, -11.0), 2.5, "#f08f80")
  }

  stroke(pen, "M-2.4-9.6Q0-7.4 2.4-9.6", "#b3243a", 1.3)
}

// Hitches are tied along one side of her skirt, and slipknots along the other.
fn ties(pen: Pen, wraps: [Wrap]) {
  for i in 0..count_of(:hitch, wraps) { placed(pen, tie_place(i, -1.0), () => paint_hitch(pen)) }
  for i in 0..count_of(:knot, wraps) { placed(pen, tie_place(i, 1.0), () => paint_bow(pen)) }
}

fn tie_place(index: Int, side: F64) -> Vector {
  steps = F64(index % 4)
  at(side * (12.0 + steps * 5.0), 7.0 + steps * 5.0)
}
