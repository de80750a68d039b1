// The painted card behind the acrobat. It's kept dark and cool, so that the ribbon stands out.
import browser
import random
import ../rules/acts { Scene }
import ../rules/theater { height, rigging, width }
import ../rules/vector { Vector, at }
import ./pen { Pen, blend, cut_out, dot, fill, glow, line, placed, stroke }

const boards_begin = 940.0

pub fn paint_scenery(pen: Pen, scene: Scene) {
  match scene {
    :garden => garden(pen)
    :sea => sea(pen)
    :dusk => dusk(pen)
    :night => night(pen)
  }

  boards(pen)
}

fn garden(pen: Pen) {
  sky(pen, ["#12333f", "#1f565c", "#3f7f76", "#9db98b"])
  clouds(pen, "#37706f")
  hills(pen, 770.0, 34.0, 150.0, "#477a62")
  cut_out(pen, () => placed(pen, at(860.0, 790.0), () => temple(pen)))
  hills(pen, 835.0, 26.0, 110.0, "#2f6150")
  trees(pen, "M0 0C-34-10-30-110 0-190C30-110 34-10 0 0Z", "#1c4840")
  hills(pen, 895.0, 7.0, 13.0, "#173c36")
}

fn temple(pen: Pen) {
  fill(pen, "M-52-84a52 46 0 0 1 104 0ZM-60-84h120v10h-120ZM-64-8h128v40h-128Z", "#86a88c")
  stroke(pen, "M-46-74v66M-16-74v66M16-74v66M46-74v66M0-130v-10", "#86a88c", 9.0)
}

fn sea(pen: Pen) {
  sky(pen, ["#132a4d", "#1e4a78", "#3f7ea0", "#a5c7bf"])
  clouds(pen, "#3a6a96")
  waves(pen, 770.0, 60.0, "#3d7c9c")
  cut_out(pen, () => placed(pen, at(340.0, 806.0), turn: -0.06, () => ship(pen)))
  waves(pen, 812.0, 80.0, "#2b648a")
  waves(pen, 852.0, 104.0, "#1f4e76")
  waves(pen, 892.0, 134.0, "#163a5e")
}

fn ship(pen: Pen) {
  fill(pen, "M-84-22H90L58 24H-60ZM-3-160h5v140h-5ZM2-160l30 8-30 8Z", "#253c55")
  fill(pen, "M8-138Q66-96 76-32H8ZM-9-124Q-30-70-72-32H-9Z", "#a9c4c6")
}

fn waves(pen: Pen, top: F64, span: F64, color: Str) {
  crests = "q{span / 2.0} {span * 0.5} {span} 0".repeat(22)
  cut_out(pen, () => fill(pen, "M{-span / 3.0} {top}{crests}V{height}H0Z", color))
  stroke(pen, "M{-span / 3.0} {top}{crests}", "rgb(220 240 245 / 0.3)", 2.5)
}

fn dusk(pen: Pen) {
  sky(pen, ["#1f1b45", "#3b2f66", "#6d4d7e", "#e0a070"])
  glow(pen, at(380.0, 790.0), 330.0, "255 200 130", 0.5)
  dot(pen, at(380.0, 790.0), 84.0, "#f2c485")
  clouds(pen, "#544478")
  rooftops(pen, 800.0, "#5a4270", 3)
  rooftops(pen, 872.0, "#2f2550", 8)
}

fn rooftops(pen: Pen, top: F64, color: Str, seed: Int) {
  var chance = random.new(seed)
  for i in 0..17 {
    corner = at(F64(i) * 72.0, top - 20.0 + chance.float() * 56.0)
    roof = [
      "l37-34 37 34",
      "h8a29 34 0 0 1 58 0h8",
      "h22l15-76 15 76h22",
      "h12v-20h14v20h48",
    ][chance.below(4)]
    cut_out(pen, () => fill(pen, "M{corner.x} {corner.y}{roof}V{height}h-74Z", color))
    for across in [16.0, 46.0] {
      if chance.below(3) == 0 { continue }
      fill(pen, "M{corner.x + across} {corner.y + 36.0}v-14a5 5 0 0 1 10 0v14Z", "#d9a566")
    }
  }
}

fn night(pen: Pen) {
  sky(pen, ["#090e26", "#131d47", "#22356b", "#48659a"])
  var chance = random.new(4)
  for _ in 0..130 {
    place = at(chance.float() * width, chance.float() * 760.0)
    dot(pen, place, 0.8 + chance.float() * 1.4, "rgb(205 220 255 / {0.2 + chance.float() * 0.4})")
  }

  glow(pen, at(950.0, 220.0), 260.0, "190 205 255", 0.3)
  hung(pen, at(950.0, 166.0), "M0 0a58 58 0 1 0 50 88A52 52 0 0 1 0 0Z", "#dfe2d2")
  for place in [at(215.0, 190.0), at(330.0, 140.0), at(820.0, 135.0)] {
    hung(pen, place, "M0 0l5 13 14 1-11 9 4 14-12-8-12 8 4-14-11-9 14-1Z", "#8d9ccb")
  }

  hills(pen, 780.0, 48.0, 120.0, "#2b3f73")
  hills(pen, 850.0, 24.0, 170.0, "#1d2c59")
  trees(pen, "M-52 0l30-56h-18l26-54h-14l28-66 28 66h-14l26 54h-18l30 56Z", "#121c40")
  hills(pen, 900.0, 8.0, 60.0, "#0f1838")
}

fn sky(pen: Pen, colors: [Str]) {
  pen.fill_style = blend(pen, at(0.0, 60.0), at(0.0, 860.0), colors)
  pen.fill_rect(0, 0, width, height)
}

// A piece of card on a thread from the rigging.
fn hung(pen: Pen, place: Vector, outline: Str, color: Str) {
  line(pen, [at(place.x, 0.0), place], "rgb(255 255 255 / 0.13)", 1.5)
  cut_out(pen, () => placed(pen, place, () => fill(pen, outline, color)))
}

fn clouds(pen: Pen, color: Str) {
  outline = "M-84 66a22 22 0 0 1 6-42a30 30 0 0 1 44-12a40 40 0 0 1 72 6a26 26 0 0 1 38 14a18 18 0 0 1 6 34Z"
  for place in [at(270.0, 165.0), at(965.0, 215.0), at(850.0, 150.0)] {
    hung(pen, place, outline, color)
  }
}

fn hills(pen: Pen, top: F64, rise: F64, span: F64, color: Str) {
  var outline = "M0 {height}"
  for step in 0..=300 {
    x = width * F64(step) / 300.0
    outline += "L{x} {top + rise * (x / span + top).sin()}"
  }

  cut_out(pen, () => fill(pen, "{outline}V{height}Z", color))
}

fn trees(pen: Pen, outline: Str, color: Str) {
  for (x, size) in [(170.0, 1.3), (240.0, 0.95), (310.0, 0.7), (975.0, 0.85), (1040.0, 1.25)] {
    cut_out(pen, () => placed(pen, at(x, 915.0), size: size, () => fill(pen, outline, color)))
  }
}

fn boards(pen: Pen) {
  pen.fill_style = blend(pen, at(0.0, boards_begin), at(0.0, 1000.0), ["#5d3c22", "#b98549"])
  pen.fill_rect(0, boards_begin, width, height - boards_begin)
  for i in -12..=12 {
    ends = [at(rigging.x + F64(i) * 50.0, boards_begin), at(rigging.x + F64(i) * 62.0, 1010.0)]
    line(pen, ends, "rgb(50 26 10 / 0.4)", 1.5)
  }
}
