import ./senses { Bulk }

fn pebble(number: Int, size: Bulk) -> Find {
  traits = Traits { size, shine: :dull, texture: :smooth, location: :sofa }
  Find { number, name: "pebble", traits }
}

test "a find goes to the nearest centerpiece, and a tie to the earlier gallery" {
  finds = [pebble(1, :huge), pebble(2, :tiny), pebble(3, :small), pebble(4, :medium)]
  var plan = Plan.new()
  plan.open(finds[0])
  plan.open(finds[1])
  expect plan.exhibits(0, finds).map(find => find.number) == [1, 4]
  expect plan.exhibits(1, finds).map(find => find.number) == [2, 3]

  plan.recenter(1, finds[2])
  expect plan.exhibits(1, finds).map(find => find.number) == [2, 3, 4]
}

test "a closed gallery's finds move, and its number is retired" {
  var plan = Plan.new()
  plan.open(pebble(1, :huge))
  plan.open(pebble(2, :tiny))
  plan.close(1)
  expect plan.gallery_of(pebble(2, :tiny)).number == 1

  plan.open(pebble(2, :tiny))
  expect plan.gallery_of(pebble(2, :tiny)).number == 3
}
