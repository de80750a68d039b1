import ./verdict

test "every encore can be won with three stars, and is the same each time" (number: u16) {
  act = encore(number)
  drop = act.answer.drop(roses: act.roses).played_out()
  expect verdict.judge(drop, act.request)?.stars() == some(3)
  expect act.roses.size >= 3 and act == encore(number)
}

test "the encores follow the finale" {
  expect [7, 8, 9].map(number => act_numbered(number).title)
    == ["The Grand Finale", "Encore 1", "Encore 2"]
}
