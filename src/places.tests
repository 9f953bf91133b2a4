// An adjective on a place, as in "under the big sofa", is refused and never given to the thing.
import ./conversation { Curator, last_reply }
import ./game { Game }
import ./household
import ./senses { Traits }

fn refusal_of(adjective: Str) -> Text {
  "A place takes no adjective, so I cannot use \"{adjective}\" there."
}

test "an adjective on a place is refused, and the bet stays open" {
  var play = Game.new().after(["spill purse", "bet split"])
  expect play.hear("drop earring under the big sofa") == refusal_of("big")
  expect play.hear("drop penny under my big bed") == refusal_of("big")
  expect play.hear("drop marble under dusty bed") == refusal_of("dusty")
  expect play.hear("sniff penny on the sticky floor") == refusal_of("sticky")

  news = play.hear("drop earring under the sofa")
  expect news.contains(`#6 "earring": tiny, sparkling, spiky, under the sofa.`)
  expect news.contains("SPLIT!") and news.ends_with("You 1, curator 0.")
}

test "an adjective on a place is refused in an answer, and the question stays open" {
  var play = Game.new().after(["drop kazoo", "tiny", "shiny", "smooth"])
  expect play.hear("under the big sofa") == refusal_of("big")
  expect play.hear("under the sofa").contains(`#1 "kazoo": tiny, shiny, smooth, under the sofa.`)
}

test "an adjective that isn't on the thing's place still describes it, or is part of its name" {
  var play = Game.new()
  expect play.hear("drop earring under the sofa, big")
    .contains(`#1 "earring": large, sparkling, spiky, under the sofa.`)
  expect play.hear("drop jack in the big bed: tiny, glossy, smooth, desk")
    .contains(`#2 "jack in the big bed": tiny, glossy, smooth, under the desk.`)
  expect play.hear("drop kazoo big shiny smooth sofa")
    .contains(`#3 "kazoo": large, shiny, smooth, under the sofa.`)
}

test "an adjective is on a place only if the place is known and a preposition leads to it" {
  var play = Game.new()
  for at, name in ["penny on a sticky rug", "key to the sticky desk"] {
    _ = play.hear("drop {name}")
    expect play.hear("tiny, dull, sofa")
      .contains("#{at + 1} \"{name}\": tiny, dull, sticky, under the sofa.")
  }

  expect play.hear("drop ship in a bottle big sofa") == refusal_of("big")
  _ = play.hear("drop ship in a bottle, big, sofa")
  expect play.hear("dull, smooth")
    .contains(`#3 "ship in a bottle": large, dull, smooth, under the sofa.`)
}

// Every way to say that a thing is in a place that has these modifiers.
fn places_with(modifiers: Str) -> List<Text> {
  prepositions = "in,on,under,beneath,behind,by,near,into,inside,onto,off,underneath,below,beside,"
    + "at,from,UNDER,on top of,next to,close to,above,against"
  var places = List<Text>()
  for preposition in prepositions.split(',') {
    for owner in ["", "the ", "a ", "my ", "the cat's "] {
      for place in ["sofa", "Bed", "floor", "kitchen floor", "living room", "room", "desk drawer"] {
        places.push("{preposition} {owner}{modifiers} {place}")
      }
    }
  }

  places
}

test "however a place is given an adjective, the line is refused for it" {
  var start = Game.new().after(["bet new", "drop tiny shiny smooth kazoo"])

  // The vacuum can't sense "old".
  (modifiers, adjective) = each(
    ("sticky", "sticky"),
    ("Big, dusty and soft", "Big"),
    ("old dusty", "dusty"),
    ("old, dusty", "dusty"),
    ("big old", "big"),
  )
  (head, tail) = each(
    ("drop earring ", ""),
    ("sniff big orb ", ", rough"),
    ("drop earring, ", ""),
    ("drop earring ", ": tiny, desk"),
    ("drop orb: tiny, dull, sticky, ", "."),
    ("drop earring in the hall ", ""),
    ("", ""),
  )
  for place in places_with(modifiers) {
    var play = copy start
    expect play.hear("{head}{place}{tail}") == refusal_of(adjective) and play == start
  }
}

test "any adjective that the vacuum senses is refused on any place that it knows" (
  thing: household.Thing,
  hinted: Traits,
) {
  adjective = each(hinted.size.name, hinted.shine.name, hinted.texture.name)
  place = hinted.location.name
  phrase = each("{adjective} {place}", "\"{adjective}\" {place}", "{place} {adjective} floor")
  expect last_reply(["drop {thing.noun()} on the {phrase}"]) == refusal_of(adjective)
}

test "before a colon and a full description, a place with an adjective is all name" {
  for place in places_with("big old dusty") {
    expect last_reply(["sniff jack {place}: tiny, glossy, smooth, desk"])
      == "\"jack {place}\" would read as tiny, glossy, smooth, under the desk."
  }
}
