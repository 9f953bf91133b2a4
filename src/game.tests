import ./conversation { Curator, last_reply }

// Dropping things, and the curator's questions

test "an unfamiliar thing is asked about until it's described" {
  var game = Game.new()
  expect game.hear("drop a shiny kazoo").contains("the size of")
  expect game.hear("big, musical").contains(`no sensor for "musical"`)
  expect game.hear("smooth").contains("the size of")
  expect game.museum.finds().is_empty()

  expect game.hear("medium, in the hall").contains(`#1 "shiny kazoo"`)
  expect game.museum.finds()[0].traits.describe() == "medium, shiny, smooth, in the hallway"
  expect game.hear("tiny").contains("bumped into")
}

test "a wholly unfamiliar thing takes four answers" {
  var game = Game.new(), reply = game.hear("drop kazoo")
  for at, answer in ["big", "dull", "furry", "under the bed"] {
    expect reply.starts_with("Describe the {Sense.all[at].name} ")
    reply = game.hear(answer)
  }

  expect reply.contains(`#1 "kazoo": large, dull, fuzzy, in the bedroom.`)
}

test "a question outlasts a refused drop and other commands" {
  var game = Game.new()
  _ = game.hear("drop kazoo")
  expect game.hear("drop whistle: tiny, shiny, smooth, garage").contains(`no sensor for "garage"`)
  for line in ["sniff sock", "things", "bet new"] { _ = game.hear(line) }
  expect game.hear("teeny, matte").starts_with(`Describe the texture of "kazoo"`)

  news = game.hear("gooey, by the fridge")
  expect news.contains(`#1 "kazoo": tiny, dull, sticky, in the kitchen.`)
  expect news.ends_with("You 1, curator 0.")
}

test "a thing that isn't taken in uses no catalog number" {
  expect last_reply(["drop kazoo", "cancel", "tiny"]).contains("bumped into")
  attempt = each("drop", "drop kazoo", "drop dime: tiny, huge", "sniff dime", "", "dance")
  expect last_reply([attempt, "DROP\tsock"]).contains(`#1 "sock"`)
}

test "a full description decides the traits, whatever the name suggests" (
  thing: household.Thing,
  hinted: Traits,
  traits: Traits,
) {
  adjectives = each("", "{hinted.size.name} {hinted.shine.name} {hinted.texture.name} ")
  name = "{adjectives}{thing.noun()}"
  var game = Game.new()
  _ = game.hear("drop {name}: {traits.describe()}")
  expect game.museum.finds() == [Find { number: 1, name, traits }]
}

test "any name is either refused, or taken in with just the traits given" (
  name: Text,
  traits: Traits,
) {
  var game = Game.new()
  _ = game.hear("drop {name}: {traits.describe()}")
  expect game.pending is none and game.museum.finds().size <= 1
  for find in game.museum.finds() { expect find.traits == traits and not find.name.has('"') }
}

expect last_reply(["sniff dime"]) == `"dime" would read as tiny, shiny, ridged, under the sofa.`
expect last_reply(["things"]).contains("dust bunny")

expect last_reply(["spill beans"]).starts_with("You could spill the purse, ")
expect last_reply(["doubts"]) == nothing_yet

// Help

test "help lists every command" (verb: Verb) { expect last_reply(["?"]).contains("  {verb.name}") }

test "help lists the commands in order, and then those for keeping, in the same columns" {
  var game = Game.new()
  expect game.paragraphs("help")[..20] == [
    "  drop THING      leave something on the floor",
    "  spill BOX       drop a whole purse, toolbox or the like",
    "  undo            take back the latest drop or spill",
    "  sniff THING     see what I would sense, without dropping it",
    "  things          list the boxes, and the familiar things in them",
    "  tour [N]        take the tour, or visit Gallery N",
    "  galleries       list the galleries and their centerpieces",
    "  catalog         list the finds",
    "  label FIND      read a label, by catalog number or name",
    "  why FIND        hear why it is where it is",
    "  bet OUTCOME     predict the next drop: a gallery number, new, split or merge",
    "  doubts          learn which theories are about to topple",
    "  method          learn exactly how I reason",
    "  help            show this list",
    "  quit            leave",
    "A museum is lost when you leave, unless it has a name:",
    "  save NAME       keep this museum, and every later change, as NAME.museum",
    "  open NAME       reopen one. Or give its name when you start me",
    "  save            hear this museum's name",
    "  open            list the museums in this folder",
  ]
}

test "a newcomer is told how to keep a museum" {
  advice = each(last_reply(["help"]), welcome.join(" "))
  expect advice.contains("save ") and advice.contains("open ")
}

// The collection

test "the galleries can be toured and listed" {
  expect last_reply([each("tour", "tour 1", "galleries", "catalog")]) == nothing_yet

  var game = Game.new().after(["drop dime", "drop sock"])
  expect game.hear("tour").count("On show") == 2
  expect game.hear("tour Gallery 2").contains("sock") and not game.hear("tour 2").contains("dime")
  expect game.hear("tour 3") == no_such_gallery
  expect game.hear("galleries").starts_with("Gallery 1, Gleaming Cogs of the Undersofa (1 piece)")
  expect game.hear("catalog").ends_with(`#2 "sock", Gallery 2: large, dull, soft, in the bedroom`)
}

test "one earring overturns the theory of coins" {
  var game = Game.new()
  _ = game.hear("spill the purse")
  expect game.museum.finds().size == 5 and game.museum.plan.galleries.size == 1
  expect game.hear("doubts").contains("With 1 point more in its favor, I would split Gallery 1")
  expect game.hear("label dime").contains("the smallest piece in the museum")

  expect game.hear("drop earring")
    .contains(`#3 "dime" and #5 "quarter" from Gallery 1 to Gallery 2`)
  label = game.hear("label dime")
  expect label.starts_with("#3 ") and label.contains("Centerpiece of Gallery 2")
  expect not label.contains("smallest")
}

test "one hairpin merges three galleries, and the finds keep their numbers" {
  var game = Game.new()
  for thing in ["cotton ball", "pencil", "dime", "brooch"] { _ = game.hear("drop {thing}") }
  reply = game.hear("drop hairpin")
  expect reply.contains(`#5 "hairpin" is the missing link`)
  expect reply.contains("Gallery 3, Gleaming Cogs of the Undersofa, no longer earns its upkeep")
  expect game.hear("tour 1").contains(`#1 "cotton ball", #2 "pencil", #3 "dime"`)
  expect game.hear("tour 3") == no_such_gallery
}

test "no conversation disturbs the catalog, but for what's taken back" (
  lines: List<(Verb, household.Thing?, Text)>,
) {
  var game = Game.new()
  for (verb, thing, text) in lines {
    if verb.needs_files() { continue }

    before = copy game.museum.finds()
    reply = game.hear("{verb.name} {thing?.noun() else text}")
    expect not reply.is_empty()
    if verb is :undo {
      expect game.museum.finds() == before.filter(find => not reply.contains(find.tag()))
    } else {
      expect game.museum.finds()[..before.size] == before
    }
  }
}
