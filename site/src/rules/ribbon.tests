test "winding takes from the tail, and falling gives to the part above her" {
  var ribbon = Ribbon.wound_with(2000, [:waist, :arms])
  expect (ribbon.above, ribbon.wound(), ribbon.tail) == (2000, 1600, 6400)
  expect ribbon.let_out(1199) is none
  expect (ribbon.above, ribbon.wound(), ribbon.tail) == (3199, 401, 6400)
  expect ribbon.let_out(50) == some(Wrap.arms)
  expect ribbon.let_out(5000) == some(Wrap.waist)
  expect ribbon.let_out(5000) is none
  expect (ribbon.above, ribbon.wound(), ribbon.tail) == (3600, 0, 6400)
}

test "the last of the tail can be wound, and no more" {
  var ribbon = Ribbon(9600)
  expect not ribbon.wind(:knees)
  expect ribbon.wind(:waist)
  expect not ribbon.wind(:hitch)
  expect ribbon.went_on == [Wrap.waist] and ribbon.tail == 0
}

test "nothing can be wound in mid-air" {
  var ribbon = Ribbon.wound_with(2000, [:waist])
  _ = ribbon.let_out(1)
  expect not ribbon.wind(:waist)
}

test "every wrap comes off, last first, however the ribbon is let out" (
  wraps: List<Wrap>,
  step: u8,
) {
  var ribbon = Ribbon.wound_with(2000, wraps)
  var seen = List<Wrap>()
  while ribbon.wound() > 0 {
    if ribbon.let_out(Int(step) + 1) is some(wrap) { seen.push(wrap) }
    expect ribbon.wound() + ribbon.free() == 10_000
  }

  expect seen == ribbon.went_on.reversed()
}
