import ./verdict

test "every act can be won with three stars" {
  for one in program {
    drop = one.answer.drop(roses: one.roses).played_out()
    expect verdict.judge(drop, one.showpiece)?.stars() == some(3)
  }
}

test "no act is won by dropping straight down" {
  for one in program {
    drop = Routine { ..one.answer, pull: 0 }.drop(roses: one.roses).played_out()
    expect drop.roses_caught() < one.roses.size
  }
}
