import ./drop { Pull }
import ./ribbon { Perch }
import ./vector { Vector, at }
import ./wrap { Wrap }

// Three cartwheels straight down, which take 3.6 meters.
fn verdict_from(
  perch: Perch,
  showpiece: Showpiece = :windmill,
  rose: Vector = at(600.0, 600.0),
) -> Verdict {
  drop = Drop(Ribbon.wound_with(perch, [:arms, :arms, :arms]), 0, roses: [rose])
  judge(drop.played_out(), showpiece) else panic("the drop is over")
}

test "the stars change at exactly the gaps that the page gives" {
  expect [3749, 3750, 4099, 4100, 4249, 4250].map(perch => verdict_from(perch).stars())
    == [0, 2, 2, 3, 3, 0]
  expect verdict_from(3749).landing == :too_high(501)
  expect verdict_from(4249).landing == :just_above(1)
  expect verdict_from(4250).landing == :on_the_stage
}

test "the act's showpiece is worth one star, and a missed rose costs them all" {
  expect verdict_from(4200, showpiece: :funnel).stars() == 2
  expect verdict_from(3800, showpiece: :funnel).stars() == 1
  expect verdict_from(4200, rose: at(200.0, 600.0)).stars() == 0
}

test "she lands where the ribbon said that she would" (wraps: List<Wrap>, pull: Pull) {
  ribbon = Ribbon.wound_with(2200, wraps + wraps)
  expect judge(Drop(ribbon, pull).played_out(), :funnel)?.landing == some(landing_of(ribbon))
}
