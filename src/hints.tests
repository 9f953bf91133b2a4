import ./samples { clutter, museum_of, smooth }

test "a hint says how near the next split is" {
  things = [smooth(:tiny, :dull), smooth(:tiny, :dull), smooth(:large, :dull)]
  expect doubts(museum_of(things[..2])) == ["Doubts? None. The theory is flawless."]

  said = doubts(museum_of(things))
  expect said[1] == `  I attributed #3 "thing" in pencil.`
  expect said[2].starts_with("  With 2 points more in its favor, I would split Gallery 1")
}

test "a hint says how near the next merger is" {
  said = doubts(museum_of([smooth(:tiny, :dull), smooth(:huge, :glossy)]))
  expect said[1].starts_with("  With 2 points more in its favor, I would close Gallery 1")
}

test "what's hinted at is never already due" (seed: u32) {
  said = doubts(museum_of(clutter(seed, 20))).join("\n")
  expect not said.contains("With 0") and not said.contains("With -")
}
