import ./ribbon { Ribbon }

test "she plays her winding backward as she falls" {
  start = Drop(Ribbon.wound_with(2200, [:knees, :knees, :arms]), 0)
  end = start.played_out()
  expect between(start, end).map(note => note.pitch) == [-8, 4, 2, 0]
  expect between(end, end).is_empty()
}

expect [0, 1, 2, 3].map(stars => fanfare(stars).size) == [0, 4, 7, 10]
