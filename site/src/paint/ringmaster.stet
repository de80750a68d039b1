// The announcer, who stands in front of the stage with his megaphone.
import ../rules/vector { at }
import ./pen { Pen, cream, cut_out, dark_gold, dot, fill, gold, oval, placed, stroke }

pub fn paint_ringmaster(pen: Pen) {
  placed(pen, at(92.0, 1076.0), size: 1.12, () => {
    cut_out(pen, () => fill(pen, "M-40 0C-42-52-24-60 0-60C24-60 38-52 36 0Z", "#a81b30"))
    fill(pen, "M-10-60H12L2-20Z", cream)
    stroke(pen, "M-11-59L2-18L13-59M-34-48l14-7", gold, 3.0)
    fill(pen, "M1-55l-9-5v10ZM1-55l9-5v10Z", "#15101f")
    for y in [-12.0, -4.0] { dot(pen, at(2.0, y), 2.2, gold) }
    head(pen)
    megaphone(pen)
  })
}

fn head(pen: Pen) {
  dot(pen, at(0.0, -78.0), 20.0, "#f0c88e")
  dot(pen, at(-6.0, -74.0), 4.5, "#f08f80")
  for x in [1.0, 13.0] { oval(pen, at(x, -83.0), 1.8, 2.5, "#33203f") }
  stroke(pen, "M9-74q-8 6-13-2M9-74q8 5 12-3", "#4a2616", 3.2)
  cut_out(pen, () => fill(pen, "M-28-88L-19-94L-26-128L10-134L14-99L25-98Q0-90-28-88Z", "#15101f"))
  stroke(pen, "M-18-98L12-103", gold, 5.0)
}

fn megaphone(pen: Pen) {
  stroke(pen, "M24-44Q42-26 42-52", "#8c1427", 12.0)
  placed(pen, at(15.0, -67.0), turn: 0.3, () => {
    fill(pen, "M0-3L52-18V18L0 3Z", gold)
    oval(pen, at(52.0, 0.0), 6.0, 18.0, dark_gold)
  })

  dot(pen, at(41.0, -52.0), 6.5, cream)
}
