// How the page puts things into words.
import ./rules/drop { Pull }
import ./rules/verdict { Landing }

pub fn distance(millimeters: Int) -> Text {
  cm = (millimeters + 5) / 10
  if cm < 100 { "{cm} cm" } else { "{cm / 100}.{(cm % 100).zero_pad(2)} m" }
}

expect [0, 50, 994, 995, 1050, 10_000].map(distance)
  == ["0 cm", "5 cm", "99 cm", "1.00 m", "1.05 m", "10.00 m"]

pub fn pull(degrees: Pull) -> Text {
  if degrees == 0 { return "Straight down" }
  "{degrees.abs()}° {if degrees < 0 { "left" } else { "right" }}"
}

pub fn forecast(landing: Landing) -> Text {
  match landing {
    :too_high(gap) => "She'll stop {distance(gap)} up. Wind more."
    :just_above(gap) => "She'll stop {distance(gap)} above the stage."
    :on_the_stage => "Too much! She'll hit the stage."
  }
}
