import ./catalog { Find }
import ./senses { Traits }

test "no two centerpieces give the same title or the same theory" {
  var titles = Set<Text>(), theories = Set<List<Text>>(), count = 0
  for size in Bulk.all {
    for shine in Shine.all {
      for texture in Texture.all {
        for location in Place.all {
          traits = Traits { size, shine, texture, location }
          gallery = Gallery { number: 1, centerpiece: Find { number: 1, name: "thing", traits } }
          titles.add(title(gallery))
          theories.add(tenets(gallery))
          count += 1
        }
      }
    }
  }

  expect titles.size == count and theories.size == count
}
