// The front of the toy theater: its curtains, columns, crest and footlights.
import browser
import ../rules/theater { height, rigging, width }
import ../rules/vector { at }
import ./ringmaster { paint_ringmaster }
import ./pen {
  Pen, blend, cream, cut_out, dark_gold, dot, fill, glow, gold, mirrored, placed, stroke,
}

const lacquer = "#1c1430"
const velvet = "#3a2466"
const velvet_light = "#5d3f96"
const velvet_dark = "#1e1240"
const apron_top = 995.0

pub fn paint_proscenium(pen: Pen) {
  mirrored(pen, width, () => side_curtain(pen))
  valance(pen)
  mirrored(pen, width, () => column(pen))
  lintel(pen)
  apron(pen)
  pulley(pen)
  paint_ringmaster(pen)
}

fn side_curtain(pen: Pen) {
  outline = "M40 60H190C180 330 130 560 76 690C104 780 122 900 122 985Q80 998 40 990Z"
  cut_out(pen, () => fill(pen, outline, velvet))
  pen.save()
  pen.clip(Path2D(outline))
  for i in 0..7 {
    fold = F64(i)
    path = "M{52.0 + fold * 22.0} 60C{52.0 + fold * 20.0} 330 {50.0 + fold * 13.0} 560 {46.0 + fold * 4.5} 690"
      + "C{48.0 + fold * 8.0} 780 {48.0 + fold * 12.0} 900 {46.0 + fold * 12.0} 995"
    stroke(pen, path, if i % 2 == 0 { velvet_light } else { velvet_dark }, 7.0)
  }

  pen.restore()
  stroke(pen, "M190 60C180 330 130 560 76 690C104 780 122 900 122 985", gold, 3.5)
  stroke(pen, "M44 676Q66 704 82 688M78 692v44", gold, 6.0)
  fill(pen, "M78 730q12 8 11 40h-22q-1-32 11-40Z", gold)
}

fn valance(pen: Pen) {
  for i in 0..6 {
    placed(pen, at(48.0 + F64(i) * 184.0, 58.0), () => {
      cut_out(pen, () => fill(pen, "M0 0V16Q92 100 184 16V0Z", velvet))
      stroke(pen, "M14 10Q92 72 170 10M40 4Q92 36 144 4", velvet_light, 5.0)
      stroke(pen, "M26 8Q92 54 158 8", velvet_dark, 5.0)
      stroke(pen, "M0 16Q92 100 184 16", gold, 4.0)
    })
  }
}

fn column(pen: Pen) {
  cut_out(pen, () => fill(pen, "M0 0H52V{height}H0Z", lacquer))
  pen.fill_style = blend(pen, at(8.0, 0.0), at(46.0, 0.0), ["#a8916a", cream, "#d9c69f", "#8c7652"])
  pen.fill_rect(8, 100, 38, 850)
  stroke(pen, "M17 124V926M27 124V926M37 124V926", "rgb(90 62 24 / 0.4)", 2.5)
  fill(pen, "M0 62H58V78L48 108H6L0 78ZM4 940H50V958H58V{apron_top}H0V958H4Z", gold)
  stroke(pen, "M2 78H56M6 102H48M2 958H56M2 984H56", dark_gold, 2.5)
  for x in [12.0, 27.0, 42.0] { dot(pen, at(x, 90.0), 4.0, dark_gold) }
}

fn lintel(pen: Pen) {
  cut_out(pen, () => fill(pen, "M0 0H{width}V62H0Z", lacquer))
  stroke(pen, "M0 3H{width}M0 60H{width}", gold, 5.0)
  mirrored(pen, width, () => {
    for i in 0..7 {
      placed(pen, at(24.0 + F64(i) * 74.0, 32.0), () => {
        stroke(pen, "M0 8C16 14 22-14 42-14C60-14 60 10 46 10C36 10 36-3 45-3", dark_gold, 3.0)
        fill(pen, "M56 6q10-16 20-8q-6 12-20 8Z", gold)
      })
    }
  })

  crest = "M{rigging.x - 60.0} 62c-10-78 130-78 120 0q-60 22-120 0Z"
  cut_out(pen, () => fill(pen, crest, gold))
  for i in -3..=3 {
    placed(
      pen,
      at(rigging.x, 66.0),
      turn: F64(i) * 0.38,
      () => stroke(pen, "M0-14V-52", dark_gold, 3.0),
    )
  }
}

fn pulley(pen: Pen) {
  dot(pen, rigging - at(0.0, 9.0), 17.0, dark_gold)
  dot(pen, rigging - at(0.0, 9.0), 13.0, gold)
  dot(pen, rigging - at(0.0, 9.0), 4.0, lacquer)
}

fn apron(pen: Pen) {
  for i in 0..10 {
    lamp = at(132.0 + F64(i) * 104.0, apron_top)
    glow(pen, lamp - at(0.0, 10.0), 70.0, "255 226 150", 0.5)
    placed(pen, lamp, () => {
      fill(pen, "M-16 2a16 17 0 0 1 32 0Z", dark_gold)
      stroke(pen, "M0 0V-12M0 0l-9-8M0 0l9-8", gold, 2.0)
    })
  }

  fill(pen, "M0 {apron_top}H{width}V{height}H0Z", lacquer)
  stroke(pen, "M0 {apron_top + 2.0}H{width}M0 {height - 3.0}H{width}", gold, 5.0)
}
