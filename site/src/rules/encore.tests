import ./verdict

test "every encore can be won with three stars, and is the same each time" (number: u16) {
  act = encore(number)
  drop = act.answer.drop(roses: act.roses).played_out()
  expect verdict.judge(drop, act.showpiece)?.stars() == some(3)
  expect act.roses.size >= 3 and act == encore(number)
}

test "the encores follow the finale" {
  expect [7, 8, 9].map(number => act_numbered(number).title)
    == ["The Grand Finale", "Encore 1", "Encore 2"]
}

test "the first encore asks for The Boomerang, among four roses" {
  act = act_numbered(8)
  expect act.showpiece.title == "The Boomerang"
  expect act.roses.map(rose => (rose.x.round(), rose.y.round()))
    == [(456.0, 389.0), (352.0, 478.0), (438.0, 651.0), (230.0, 684.0)]
}

fn deal_of(act: Act) -> Text {
  moves = act.answer.moves.map(wrap => wrap.name).join(" ")
  answer = "perch {act.answer.perch}, pull {act.answer.pull}, {moves}"
  showpiece = "{act.showpiece.title}, {act.showpiece.moves.map(wrap => wrap.name).join(" ")}"
  "{act.title} | {showpiece} | {answer} | {act.roses.map(rose => "{rose.x},{rose.y}").join(" ")}"
}

// Players' stars and windings are saved under these numbers. So if this fails, mend the code, and
// don't record the file again.
const first_hundred: Str = embed "golden/encores.txt"

test "the first 100 encores are dealt as they always have been" {
  recorded = first_hundred.lines()
  expect recorded.size == 100
  for i, deal in recorded { expect deal_of(act_numbered(8 + i)) == deal }
}
