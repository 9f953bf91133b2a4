import ./samples { museum_of, smooth }

// No known collection sends a find back from its new gallery, so this arrival is made up.
test "a bet on a new gallery is lost, with the reason, if the find ends up in an older one" {
  var collection = museum_of([smooth(:tiny, :dull)]), book = Book.new()
  var arrival = collection.acquire("thing", smooth(:huge, :shiny))
  arrival.former_galleries.push(2)
  _ = book.place(:new)
  verdict = book.settle(arrival, collection) else panic("a bet is open")
  expect verdict.ends_with("It did not. It ended up in an older gallery. You 0, curator 1.")
}
