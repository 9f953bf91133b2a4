import ./samples { museum_of, smooth }

fn sample() -> Museum {
  museum_of([
    smooth(:tiny, :dull),
    smooth(:tiny, :dull),
    smooth(:huge, :dull),
    smooth(:huge, :dull),
    smooth(:medium, :shiny),
  ])
}

test "a label gives the find's gallery, its distinctions and any doubt" {
  museum = sample()
  expect label(museum, museum.finds()[4]) == [
    `#5 "thing": medium, shiny, smooth, under the sofa.`,
    "  On show in Gallery 1, Somber Seeds of the Undersofa.",
    "  Such things are thought to be the seeds of future floor tiles.",
    "  It is the newest piece, the shiniest piece and the only medium piece in the museum; "
      + "also the largest piece in its gallery.",
    "  Attribution doubtful: it would fit Gallery 2 just as well.",
  ]
  expect label(museum, museum.finds()[1]).size == 3
}

test "doubt begins at 3 points from the centerpiece" {
  museum = museum_of([smooth(:tiny, :dull), smooth(:large, :dull), smooth(:tiny, :shiny)])
  expect doubt(museum.plan, museum.finds()[1]) == "is a full 3 points from its centerpiece"
  expect doubt(museum.plan, museum.finds()[2]) is none
}

test "an explanation shows the sums, sense by sense" {
  museum = sample()
  expect explanation(museum.plan, museum.finds()[4]) == [
    `#5 "thing" is medium, shiny, smooth, under the sofa. I measure the differences:`,
    `  From #1 "thing" of Gallery 1, 4 points: medium against tiny (2), shiny against dull (2).`,
    `  From #3 "thing" of Gallery 2, 4 points: medium against huge (2), shiny against dull (2).`,
    "A tie goes to the gallery that opened first, so it belongs in Gallery 1.",
  ]
  expect explanation(museum.plan, museum.finds()[3]).last()
    == "No other centerpiece comes as close, so it belongs in Gallery 2."
}
