const crumb = Traits { size: :tiny, shine: :dull, texture: :rough, location: :kitchen }

test "size and shine count by the step, texture counts 2 and location 1" {
  expect difference(crumb, Traits { ..crumb, size: :large }) == 3
  expect difference(crumb, Traits { ..crumb, shine: :shiny }) == 2
  expect difference(crumb, Traits { ..crumb, texture: :sticky }) == 2
  expect difference(crumb, Traits { ..crumb, location: :desk }) == 1

  opposite = Traits { size: :huge, shine: :sparkling, texture: :soft, location: :sofa }
  expect difference(crumb, opposite) == 10
}

test "each sense reports one of its own features" (traits: Traits, sense: Sense) {
  expect sense.features().has(traits.feature(sense))
  expect traits.feature(sense).sense() == sense
}

expect crumb.describe() == "tiny, dull, rough, in the kitchen"
