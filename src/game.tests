import ./conversation { Curator, EndMark, last_reply }
import ./samples

test "an unfamiliar thing is asked about until it's described" {
  var game = Game.new()
  expect game.hear("drop a shiny kazoo").contains("the size of")
  expect game.hear("big, musical").contains(`no sensor for "musical"`)
  expect game.hear("smooth").contains("the size of")
  expect game.museum.finds().is_empty()

  expect game.hear("medium, in the hall").contains(`#1 "shiny kazoo"`)
  expect game.museum.finds()[0].traits.describe() == "medium, shiny, smooth, in the hallway"
  expect game.hear("tiny").contains("bumped into")
}

test "a thing that isn't taken in uses no catalog number" {
  expect last_reply(["drop kazoo", "cancel", "tiny"]).contains("bumped into")
  attempt = each("drop", "drop kazoo", "drop dime: tiny, huge", "sniff dime", "", "dance")
  expect last_reply([attempt, "DROP\tsock"]).contains(`#1 "sock"`)
}

expect last_reply(["sniff dime"]) == `"dime" would read as tiny, shiny, ridged, under the sofa.`
expect last_reply(["things"]).contains("dust bunny")

test "help lists every command" (verb: Verb) { expect last_reply(["?"]).contains("  {verb.name}") }

test "a newcomer is told how to keep a museum" {
  advice = each(last_reply(["help"]), welcome.join(" "))
  expect advice.contains("save ") and advice.contains("open ")
}

test "the galleries can be toured and listed" {
  expect last_reply([each("tour", "tour 1", "galleries", "catalog")]) == nothing_yet

  var game = Game.new().after(["drop dime", "drop sock"])
  expect game.hear("tour").count("On show") == 2
  expect game.hear("tour Gallery 2").contains("sock") and not game.hear("tour 2").contains("dime")
  expect game.hear("tour 3") == no_such_gallery
  expect game.hear("galleries").starts_with("Gallery 1, Gleaming Cogs of the Undersofa (1 piece)")
  expect game.hear("catalog").ends_with(`#2 "sock", Gallery 2: large, dull, soft, in the bedroom`)
}

test "one earring overturns the theory of coins" {
  var game = Game.new()
  _ = game.hear("spill the purse")
  expect game.museum.finds().size == 5 and game.museum.plan.galleries.size == 1
  expect game.hear("doubts").contains("With 1 point more in its favor, I would split Gallery 1")
  expect game.hear("label dime").contains("the smallest piece in the museum")

  expect game.hear("drop earring")
    .contains(`#3 "dime" and #5 "quarter" from Gallery 1 to Gallery 2`)
  label = game.hear("label dime")
  expect label.starts_with("#3 ") and label.contains("Centerpiece of Gallery 2")
  expect not label.contains("smallest")
}

expect last_reply(["spill beans"]).starts_with("You could spill the purse, ")
expect last_reply(["doubts"]) == nothing_yet

test "no conversation disturbs the catalog, but for what's taken back" (
  lines: List<(Verb, household.Thing?, Text)>,
) {
  var game = Game.new()
  for (verb, thing, text) in lines {
    if verb.needs_files() { continue }

    before = copy game.museum.finds()
    reply = game.hear("{verb.name} {thing?.noun() else text}")
    expect not reply.is_empty()
    if verb is :undo {
      expect game.museum.finds() == before.filter(find => not reply.contains(find.tag()))
    } else {
      expect game.museum.finds()[..before.size] == before
    }
  }
}

test "one hairpin merges three galleries, and the finds keep their numbers" {
  var game = Game.new()
  for thing in ["cotton ball", "pencil", "dime", "brooch"] { _ = game.hear("drop {thing}") }
  reply = game.hear("drop hairpin")
  expect reply.contains(`#5 "hairpin" is the missing link`)
  expect reply.contains("Gallery 3, Gleaming Cogs of the Undersofa, no longer earns its upkeep")
  expect game.hear("tour 1").contains(`#1 "cotton ball", #2 "pencil", #3 "dime"`)
  expect game.hear("tour 3") == no_such_gallery
}

test "a wholly unfamiliar thing takes four answers" {
  var game = Game.new(), reply = game.hear("drop kazoo")
  for at, answer in ["big", "dull", "furry", "under the bed"] {
    expect reply.starts_with("Describe the {Sense.all[at].name} ")
    reply = game.hear(answer)
  }

  expect reply.contains(`#1 "kazoo": large, dull, fuzzy, in the bedroom.`)
}

test "a full description decides the traits, whatever the name suggests" (
  thing: household.Thing,
  hinted: Traits,
  traits: Traits,
) {
  adjectives = each("", "{hinted.size.name} {hinted.shine.name} {hinted.texture.name} ")
  name = "{adjectives}{thing.noun()}"
  var game = Game.new()
  _ = game.hear("drop {name}: {traits.describe()}")
  expect game.museum.finds() == [Find { number: 1, name, traits }]
}

test "any name is either refused, or taken in with just the traits given" (
  name: Text,
  traits: Traits,
) {
  var game = Game.new()
  _ = game.hear("drop {name}: {traits.describe()}")
  expect game.pending is none and game.museum.finds().size <= 1
  for find in game.museum.finds() { expect find.traits == traits and not find.name.has('"') }
}

test "a full stop doesn't spoil a command or an answer" {
  var game = Game.new()
  expect game.hear("drop a penny in the kitchen.")
    .contains(`#1 "penny": small, glossy, smooth, in the kitchen.`)
  expect game.hear("drop sock: huge!").contains(`#2 "sock": huge, dull, soft, in the bedroom.`)
  _ = game.hear("drop kazoo")
  expect game.hear("medium, glossy, smooth, hallway.").contains(`#3 "kazoo"`)
  expect game.hear("drop dime.").contains(`#4 "dime"`)
  expect game.hear("tour!") == game.hear("tour")
  expect game.hear("why dime?") == game.hear("why 4")
  expect game.hear("?") == game.hear("help")
}

test "a mark that isn't at the end of the line stays" {
  expect last_reply(["drop Mr. Boo!: tiny, dull, soft, sofa."]).contains(`#1 "Mr. Boo!": tiny`)
  expect last_reply(["drop sock: huge. shiny"]).contains(`no sensor for "huge."`)
  expect last_reply(["drop. sock"]).contains(`bumped into "drop."`)
}

test "marks at the end change nothing about any command or answer" (marks: List<EndMark>) {
  var start = Game.new().after(["drop dime", "drop sock", "drop tiny kazoo"])

  var lines: List<Text> = ["?", "bye", "cancel", "shiny", "dull, soft, in the hall", "musical"]
  for verb in Verb.all.filter(verb => not verb.needs_files()) {
    for rest in ["", " 1", " dime", ` "dime"`, " new", " purse", " orb", " pen: in the hall"] {
      lines.push("{verb.name}{rest}")
    }
  }

  ending = marks.map(mark => mark.text).join("")
  for line in lines {
    var plain = copy start, marked = copy start
    expect marked.hear(line + ending) == plain.hear(line)
    expect marked == plain
  }
}

fn refusal_of(adjective: Str) -> Text {
  "A place takes no adjective, so I cannot use \"{adjective}\" there."
}

test "an adjective on a place is refused, and the bet stays open" {
  var game = Game.new().after(["spill purse", "bet split"])
  expect game.hear("drop earring under the big sofa") == refusal_of("big")
  expect game.hear("drop penny under my big bed") == refusal_of("big")
  expect game.hear("drop marble under dusty bed") == refusal_of("dusty")
  expect game.hear("sniff penny on the sticky floor") == refusal_of("sticky")

  news = game.hear("drop earring under the sofa")
  expect news.contains(`#6 "earring": tiny, sparkling, spiky, under the sofa.`)
  expect news.contains("SPLIT!") and news.ends_with("You 1, curator 0.")
}

test "an adjective on a place is refused in an answer, and the question stays open" {
  var game = Game.new().after(["drop kazoo", "tiny", "shiny", "smooth"])
  expect game.hear("under the big sofa") == refusal_of("big")
  expect game.hear("under the sofa").contains(`#1 "kazoo": tiny, shiny, smooth, under the sofa.`)
}

test "an adjective that isn't on the thing's place still describes it, or is part of its name" {
  var game = Game.new()
  expect game.hear("drop earring under the sofa, big")
    .contains(`#1 "earring": large, sparkling, spiky, under the sofa.`)
  expect game.hear("drop jack in the big bed: tiny, glossy, smooth, desk")
    .contains(`#2 "jack in the big bed": tiny, glossy, smooth, under the desk.`)
  expect game.hear("drop kazoo big shiny smooth sofa")
    .contains(`#3 "kazoo": large, shiny, smooth, under the sofa.`)
}

// Every way to say that a thing is in a place that has these modifiers.
fn places_with(modifiers: Str) -> List<Text> {
  prepositions = "in,on,under,beneath,behind,by,near,into,inside,onto,off,underneath,below,beside,"
    + "at,from,UNDER,on top of,next to,close to,above,against"
  var places = List<Text>()
  for preposition in prepositions.split(',') {
    for owner in ["", "the ", "a ", "my ", "the cat's "] {
      for place in ["sofa", "Bed", "floor", "kitchen floor", "living room", "room", "desk drawer"] {
        places.push("{preposition} {owner}{modifiers} {place}")
      }
    }
  }

  places
}

test "however a place is given an adjective, the line is refused for it" {
  var start = Game.new().after(["bet new", "drop tiny shiny smooth kazoo"])

  // The vacuum can't sense "old".
  (modifiers, adjective) = each(
    ("sticky", "sticky"),
    ("Big, dusty and soft", "Big"),
    ("old dusty", "dusty"),
    ("old, dusty", "dusty"),
    ("big old", "big"),
  )
  (head, tail) = each(
    ("drop earring ", ""),
    ("sniff big orb ", ", rough"),
    ("drop earring, ", ""),
    ("drop earring ", ": tiny, desk"),
    ("drop orb: tiny, dull, sticky, ", "."),
    ("drop earring in the hall ", ""),
    ("", ""),
  )
  for place in places_with(modifiers) {
    var game = copy start
    expect game.hear("{head}{place}{tail}") == refusal_of(adjective) and game == start
  }
}

test "that goes for all that the vacuum senses, in any place" (
  thing: household.Thing,
  hinted: Traits,
) {
  adjective = each(hinted.size.name, hinted.shine.name, hinted.texture.name)
  place = hinted.location.name
  phrase = each("{adjective} {place}", "\"{adjective}\" {place}", "{place} {adjective} floor")
  expect last_reply(["drop {thing.noun()} on the {phrase}"]) == refusal_of(adjective)
}

test "before a colon and a full description, such a place is all name" {
  for place in places_with("big old dusty") {
    expect last_reply(["sniff jack {place}: tiny, glossy, smooth, desk"])
      == "\"jack {place}\" would read as tiny, glossy, smooth, under the desk."
  }
}

test "a name with an owner is kept whole" {
  var game = Game.new()
  expect game.hear("drop my little bed").starts_with(`Describe the shine of "my little bed"`)
  expect game.hear("dull soft bedroom")
    .contains(`#1 "my little bed": small, dull, soft, in the bedroom.`)
  expect game.hear("drop cat's fluffy bed").starts_with(`Describe the size of "cat's fluffy bed"`)
  expect game.hear("huge dull kitchen")
    .contains(`#2 "cat's fluffy bed": huge, dull, fuzzy, in the kitchen.`)
}

test "help lists the commands in order, and then those for keeping, in the same columns" {
  var game = Game.new()
  expect game.paragraphs("help")[..20] == [
    "  drop THING      leave something on the floor",
    "  spill BOX       drop a whole purse, toolbox or the like",
    "  undo            take back the latest drop or spill",
    "  sniff THING     see what I would sense, without dropping it",
    "  things          list the boxes, and the familiar things in them",
    "  tour [N]        take the tour, or visit Gallery N",
    "  galleries       list the galleries and their centerpieces",
    "  catalog         list the finds",
    "  label FIND      read a label, by catalog number or name",
    "  why FIND        hear why it is where it is",
    "  bet OUTCOME     predict the next drop: a gallery number, new, split or merge",
    "  doubts          learn which theories are about to topple",
    "  method          learn exactly how I reason",
    "  help            show this list",
    "  quit            leave",
    "A museum is lost when you leave, unless it has a name:",
    "  save NAME       keep this museum, and every later change, as NAME.museum",
    "  open NAME       reopen one. Or give its name when you start me",
    "  save            hear this museum's name",
    "  open            list the museums in this folder",
  ]
}

test "a question outlasts a refused drop and other commands" {
  var game = Game.new()
  _ = game.hear("drop kazoo")
  expect game.hear("drop whistle: tiny, shiny, smooth, garage").contains(`no sensor for "garage"`)
  for line in ["sniff sock", "things", "bet new"] { _ = game.hear(line) }
  expect game.hear("teeny, matte").starts_with(`Describe the texture of "kazoo"`)

  news = game.hear("gooey, by the fridge")
  expect news.contains(`#1 "kazoo": tiny, dull, sticky, in the kitchen.`)
  expect news.ends_with("You 1, curator 0.")
}

test "an adjective is on a place only if the place is known and a preposition leads to it" {
  var game = Game.new()
  for at, name in ["penny on a sticky rug", "key to the sticky desk"] {
    _ = game.hear("drop {name}")
    expect game.hear("tiny, dull, sofa")
      .contains("#{at + 1} \"{name}\": tiny, dull, sticky, under the sofa.")
  }

  expect game.hear("drop ship in a bottle big sofa") == refusal_of("big")
  _ = game.hear("drop ship in a bottle, big, sofa")
  expect game.hear("dull, smooth")
    .contains(`#3 "ship in a bottle": large, dull, smooth, under the sofa.`)
}

test "a name goes by its ending, loses its article, and can't hold a comma or a colon" {
  expect last_reply(["sniff onion ring"])
    == `"onion ring" would read as small, sparkling, smooth, in the bathroom.`
  expect last_reply(["sniff A to Z atlas: large, dull, smooth, desk"]).starts_with(`"to Z atlas" `)
  expect last_reply(["sniff 1,000 piece puzzle: small, dull, soft, sofa"])
    .starts_with(`I have no sensor for "000".`)
  expect last_reply(["sniff 10:30 ticket: small, dull, soft, sofa"])
    .starts_with(`I have no sensor for "30".`)
}
