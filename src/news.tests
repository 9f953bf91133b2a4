import ./samples { museum_of, smooth }
import ./senses { Traits }

// What's said when the last of these things is dropped.
fn latest_news(things: [Traits]) -> Text {
  var museum = museum_of(things[..things.size - 1])
  arrival = museum.acquire("new", things[things.size - 1])
  bulletin(museum, arrival).join("\n")
}

const speck = smooth(:tiny, :dull)
const slab = smooth(:large, :dull)

test "a stranger gets a new gallery, and a relative joins one" {
  expect latest_news([speck, smooth(:huge, :shiny)]).contains("A NEW GALLERY!")
  expect latest_news([speck, slab]).ends_with(`3 points from #1 "thing". I write that in pencil.`)
}

test "a split names what moves, and retracts the old theory" {
  said = latest_news([speck, slab, speck, slab])
  expect said.contains("SPLIT!")
  expect said.contains(`I move #2 "thing" from Gallery 1 to Gallery 2.`)
  expect said.contains("I once took such things for the seeds of future floor tiles.")
}

test "a merger names the gallery that closes, whichever it is" {
  far = smooth(:huge, :glossy)
  link = smooth(:medium, :dull)
  expect latest_news([speck, far, link]).contains("2 closes, and Gallery 1 becomes Somber Eggs")
  expect latest_news([far, speck, link]).contains("1 closes, and Gallery 2 becomes Somber Eggs")
}

test "a label is corrected when its record is beaten or tied" {
  correction = `Correction: #1 "thing" is no longer the largest piece in the museum.`
  beaten = latest_news([slab, speck, speck, speck, speck, smooth(:huge, :dull)])
  expect beaten.contains(correction) and beaten.contains("It is the largest piece in the museum.")

  tied = latest_news([slab, speck, speck, speck, speck, slab])
  expect tied.contains(correction) and not tied.contains("It is the largest")
}
