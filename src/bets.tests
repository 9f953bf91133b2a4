import ./conversation { Curator, last_reply }
import ./game { Game }
import ./samples { museum_of, smooth }
import ./senses { Traits }

const no_such_bet = "Bet on `new`, `split`, `merge`, or the number of a gallery that is open."

test "a bet is settled once, by the next drop" {
  var play = Game.new()
  expect play.hear(each("bet", "bet 1", "bet the farm")) == no_such_bet

  rounds = [
    ("new", "spill purse", "You 1, curator 0."),
    ("split", "drop earring", "You 2, curator 0."),
    ("1", "drop screw", "You 2, curator 1."),
    ("1", "drop button", "You 3, curator 1."),
  ]
  for (bet, action, score) in rounds {
    _ = play.hear("bet {bet}")
    reply = play.hear(action)
    expect reply.contains(score) and reply.count("You bet") == 1
  }

  expect not play.hear("drop sock").contains("You bet")
}

test "a later bet replaces an open one, but a refused bet or a cancel doesn't" {
  var play = Game.new().after(["drop penny", "bet new", "bet Gallery 1"])
  expect play.hear("bet 7") == no_such_bet
  expect play.hear("cancel").starts_with(`I have bumped into "cancel"`)

  news = play.hear("drop nickel")
  expect news.count("You bet") == 1 and news.contains("would end up in Gallery 1. It did.")
  expect news.ends_with("You 1, curator 0.")
  _ = play.hear("bet merger")
  expect play.hear("drop dime").ends_with("You 1, curator 1.")
}

// Each find's gallery, as `catalog` prints it.
fn Game.galleries_in_catalog(edit self) -> List<Text> {
  @paragraphs("catalog").filter_map(entry => "{(try entry.cut_text(", Gallery ").1).cut(':').0}")
}

// Plays these drops with one kind of bet on every one of them.
fn expect_fair_verdicts(things: [Traits]) {
  bet = each("new", "split", "merge")
  var play = Game.new()
  for traits in things {
    before = play.galleries_in_catalog()
    _ = play.hear("bet {bet}")
    reply = play.hear("drop thing: {traits.describe()}")
    var others = play.galleries_in_catalog()
    home = others.pop() else panic("something was dropped")
    is_deserved = match bet {
      "new" => not before.has(home) and not others.has(home)
      "split" => reply.contains("SPLIT!") or others.any(gallery => not before.has(gallery))
      else => reply.contains("MERGER!")
    }

    expect reply.contains("It did. ") == is_deserved
    needs_reason = bet == "new" and reply.contains("A NEW GALLERY!")
    expect reply.contains("Scholarship is subtle.") == (not is_deserved and not needs_reason)
  }
}

test "a verdict agrees with the catalog, and with any split or merger announced" (seed: u32) {
  expect_fair_verdicts(samples.familiar("penny") + samples.clutter(seed, 25))
}

// Drawn collections seldom go on reorganizing after "A NEW GALLERY!". A search came across these.
test "a verdict is fair when a new gallery is followed by another reorganization" {
  nouns = each(
    "pine cone, scarf, mitten, fork, mitten, key",
    "soap, thumbtack, ring, battery, spoon, scarf, nickel, cotton ball",
    "fork, spoon, ring, comb, gummy bear",
  )
  expect_fair_verdicts(samples.familiar(nouns))
}

test "a bet on a gallery is won exactly when the find ends up there" (seed: u32) {
  var play = Game.new()
  _ = play.hear("drop penny")
  for at, traits in samples.clutter(seed, 25) {
    galleries = play.snapshot().museum.plan.galleries.map(gallery => gallery.number)
    number = galleries[at % galleries.size]
    _ = play.hear("bet {number}")
    reply = play.hear("drop thing: {traits.describe()}")
    expect reply.contains("It did. ") == play.hear("why").ends_with(" in Gallery {number}.")
  }
}

test "a new gallery that the same drop moves others into counts as a split" {
  (bet, verdict) = each(
    ("new", "It did not. It has to share the new gallery. You 0, curator 1."),
    ("split", "It did. You have been reading my manual. You 1, curator 0."),
  )
  var play = Game.new()
  for thing in ["grape", "quarter", "nickel", "quarter"] { _ = play.hear("drop {thing}") }
  _ = play.hear("bet {bet}")
  expect play.hear("drop marshmallow").ends_with(verdict)
  expect play.hear("tour 2").contains(`On show: #1 "grape" and #5 "marshmallow".`)
}

test "a new gallery that a find keeps to itself is no split" {
  (bet, score) = each(("bet new", "You 2, curator 0."), ("bet split", "You 1, curator 1."))
  expect last_reply(["bet new", "drop penny", bet, "drop sock"]).ends_with(score)
  expect last_reply(["bet split", "drop penny"]).ends_with("You 0, curator 1.")
}

// No known collection sends a find back from its new gallery, so this arrival is made up.
test "a bet on a new gallery is lost, with the reason, if the find ends up in an older one" {
  var collection = museum_of([smooth(:tiny, :dull)]), book = Book.new()
  var arrival = collection.acquire("thing", smooth(:huge, :shiny))
  arrival.former_galleries.push(2)
  _ = book.place(:new)
  verdict = book.settle(arrival, collection) else panic("a bet is open")
  expect verdict.ends_with("It did not. It ended up in an older gallery. You 0, curator 1.")
}
