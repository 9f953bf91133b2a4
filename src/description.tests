import ./conversation { Curator, last_reply }
import ./game { Game }

fn reading(text: Str) -> Text {
  description = parse(text)
  if description.traits() is some(traits) { return "{description.name}: {traits.describe()}" }
  sense = description.first_missing() else panic("something is missing")
  "{description.name}: needs {sense.name}"
}

test reading {
  "a penny"                                  => "penny: small, glossy, smooth, under the sofa"
  "Sticky  Penny on the Kitchen floor"       => "Sticky Penny: small, glossy, sticky, in the kitchen"
  "sticky penny: rough"                      => "sticky penny: small, glossy, rough, under the sofa"
  "kazoo:big and shiny, smooth, hall"        => "kazoo: large, shiny, smooth, in the hallway"
  "kazoo big shiny smooth hall"              => "kazoo: large, shiny, smooth, in the hallway"
  "furry orb in the living room, huge, dull" => "furry orb: huge, dull, fuzzy, under the sofa"
  "kazoo"                                    => "kazoo: needs size"
  "tiny pointy gâteau"                       => "tiny pointy gâteau: needs shine"
  "toy sofa"                                 => "toy sofa: needs size"
  "ship in a bottle"                         => "ship in a bottle: needs size"
}

test "a name runs up to its colon" {
  expect reading("Iron Giant: huge, shiny, smooth, sofa")
    == "Iron Giant: huge, shiny, smooth, under the sofa"
  expect reading("Mr. Fluffy: huge, dull, soft, bedroom")
    == "Mr. Fluffy: huge, dull, soft, in the bedroom"
  expect reading("key to the office: medium, shiny, ridged, hallway")
    == "key to the office: medium, shiny, ridged, in the hallway"
  expect reading("Iron Giant: shiny") == "Iron Giant: needs texture"
  expect parse("jack in the box: large, glossy, smooth, bedroom").name == "jack in the box"
  expect parse(each("jack in the box", "jack in the box: large")) fails :unknown_word("box")
}

test "a place may come before the colon, if none comes after it" {
  expect reading(each("penny in the kitchen: sticky", "penny in kitchen: sticky"))
    == "penny: small, glossy, sticky, in the kitchen"
  expect parse("penny in the garage: sticky") fails :unknown_word("garage")
}

test "a name isn't cut off in the middle of a phrase" {
  expect reading("a penny from the kitchen") == "penny: small, glossy, smooth, in the kitchen"
  expect reading("a sock onto the floor") == "sock: large, dull, soft, in the bedroom"
  expect reading("key to the office") == "key to the office: needs size"
  expect reading("letter from the bank") == "letter from the bank: needs size"
  expect reading("toy room tiny dull soft hall") == "toy room: tiny, dull, soft, in the hallway"
  expect parse("a big fluffy bed")
    == Description { name: "big fluffy bed", size: :large, texture: :fuzzy }
}

test "a place may be the player's own, if the vacuum knows it" {
  expect reading("penny in my bedroom") == "penny: small, glossy, smooth, in the bedroom"
  expect reading("letter from my aunt") == "letter from my aunt: needs size"
  expect reading("penny in my garage") == "penny in my garage: needs size"
  expect reading("my desk lamp") == "my desk lamp: needs size"
  expect parse(each("penny: my", "penny: my tiny", "penny: in my garage")) fails :unknown_word("my")
}

test "a comma between a name's adjectives counts as a space" {
  expect reading(each("a big, shiny penny", `a "big, shiny" penny`))
    == "big shiny penny: large, shiny, smooth, under the sofa"
  expect reading("tiny, huge sock") == "tiny huge sock: huge, dull, soft, in the bedroom"
  expect reading("a big, fluffy bed") == "big fluffy bed: needs shine"
}

test "a comma that isn't between a name's adjectives ends the name" {
  text = each(
    "giant, huge, dull, soft, sofa",
    "giant, huge dull soft sofa",
    "giant, dull, soft under the sofa",
    "giant, dull and soft, my sofa",
    "giant, dull, soft my sofa",
    "giant, dull: soft sofa",
  )
  expect reading(text) == "giant: huge, dull, soft, under the sofa"
  expect parse("big, shiny, penny") fails :unknown_word("penny")
  expect parse("big, red penny") fails :unknown_word("red")
  expect parse("old big, shiny penny") fails :unknown_word("penny")
  expect parse("a, shiny penny") fails :no_name
}

test "a plural is familiar, and named as typed" {
  expect reading("pennies") == "pennies: small, glossy, smooth, under the sofa"
  expect reading("fuzzy dice") == "fuzzy dice: small, glossy, fuzzy, under the sofa"
}

expect parse(`"penny"`) == parse("penny")
expect parse(`x" is the only "piece`).name == "x is the only piece"

test "an unclear description is refused" {
  expect parse(each("", "the", ": tiny")) fails :no_name
  expect parse("penny in the garage") fails :unknown_word("garage")
  expect parse("penny: valuable") fails :unknown_word("valuable")
  expect parse("kazoo: tiny, huge") fails :contradiction(:size(:tiny), :size(:huge))
}

test "any text is either refused or names something" (text: Text) {
  description = parse(text) catch _ { return }
  expect not description.name.is_empty()
}

// Names are drawn from every kind of word that means something to the reader, and two that don't.
type Term =
  | kazoo
  | penny
  | giant
  | fluffy
  | shiny
  | bed
  | office
  | room
  | the
  | my
  | under
  | from
  | to

fn phrase_of(words: [Term]) -> Text { words.map(word => "{word.name}").join(" ") }

test "with a full description after a colon, any name is kept and has no say" (
  first: Term,
  rest: List<Term>,
  traits: Traits,
) {
  name = phrase_of([first] + rest)
  description = parse("a {name}: {traits.describe()}")
  expect description.name == name and description.traits() == traits
}

test "a thing can be put in any place, by any of the usual words" (
  thing: household.Thing,
  location: Place,
) {
  prepositions =
    "in into inside on onto off under underneath beneath below behind beside by near at from"
  for preposition in prepositions.words() {
    for article in ["", "the ", "a ", "my "] {
      description = parse("{thing.noun()} {preposition} {article}{location.name}")
      expect description.name == thing.noun()
      expect description.traits() == Traits { ..thing.traits(), location }
    }
  }
}

test "a name that only mentions a place is kept whole, and gives no location" (hinted: Traits) {
  adjectives = [hinted.size.name, hinted.shine.name, hinted.texture.name][..each(0..=3)].join(" ")
  start = "{adjectives} {each("", "toy ", "key to the ", "leg of a ")}"
  name = "{start.trim_start()}{hinted.location.name}"
  description = parse(name)
  expect description.name == name and description.location is none
}

fn outcome(text: Str) -> Text {
  reading(text) catch confusion { "{confusion}" }
}

test "before a known place, `my` reads as `the` does" (
  first: Term,
  before: List<Term>,
  place: Place,
  after: List<Term>,
) {
  start = "a {phrase_of([first] + before)}{each("", " in", " from", ",", ":", ": on")}"
  end = "{place.name}{each("", ",", ":")} {phrase_of(after)}"

  // Where the word is part of the name, it stays as typed.
  expect outcome("{start} MY {end}").replace("MY", "THE") == outcome("{start} THE {end}")
}

type Adjective = tiny | big | giant | dull | glittery | soft | fluffy

table Joint | typed: Str | plain: Str {
  comma     | ", "       | " "
  tight     | ","        | " "
  loose     | " , "      | " "
  space     | " "        | " "
  comma_and | ", and "   | " and "
}

test "adjectives before a noun read the same with commas as without" (
  first: Adjective,
  rest: List<(Joint, Adjective)>,
  thing: household.Thing,
) {
  start = "{each("", "a ")}{first.name}"
  typed = rest.map(((joint, adjective)) => "{joint.typed}{adjective.name}").join("")
  plain = rest.map(((joint, adjective)) => "{joint.plain}{adjective.name}").join("")
  for noun in [thing.noun(), "kazoo", "red ball", "desk lamp", "floor mat"] {
    for details in ["", " in my hall", ", sticky", ": rough", ": tiny, dull, soft, sofa", ", odd"] {
      expect outcome("{start}{typed} {noun}{details}") == outcome("{start}{plain} {noun}{details}")
    }
  }
}

test "an adjective is the whole name, if a full description follows its comma" (
  name: Adjective,
  traits: Traits,
) {
  words = Sense.all.map(sense => traits.feature(sense).word())
  for details in [traits.describe(), words.join(", "), words.join(" ")] {
    expect reading("{name.name}, {details}") == "{name.name}: {traits.describe()}"
  }
}

test "details may follow a place, or a name that has a preposition in it" (traits: Traits) {
  words = Sense.all.map(sense => traits.feature(sense).word())
  for name in ["ship in a bottle", "ship in a big bottle", "note from the kitchen staff"] {
    for details in [traits.describe(), words.join(", "), words.join(" ")] {
      for mark in ["", ",", ":"] {
        expect reading("{name}{mark} {details}") == "{name}: {traits.describe()}"
      }
    }

    for details in [
      ", {words[0]}, {words[3]}",
      ", {words[0]}, my {words[3]}",
      ": {words[0]} {words[3]}",
    ] {
      partial = parse("{name}{details}")
      expect (partial.name, partial.size, partial.location) == (name, traits.size, traits.location)
    }
  }

  expect reading("clip on, {words.join(" ")}") == "clip on: {traits.describe()}"
  for text in [
    "orb in the {words[3]} {words[..3].join(" ")}",
    "orb in the {words[3]}, {words[..3].join(" ")}, floor",
    "orb on the floor {words[0]} {words[3]} {words[1]} {words[2]}",
  ] {
    expect reading(text) == "orb: {traits.describe()}"
  }
}

test "an owner adds to the front of a name, and changes nothing else" (
  first: Adjective,
  rest: List<(Joint, Adjective)>,
) {
  adjectives = first.name + rest.map(((joint, other)) => "{joint.typed}{other.name}").join("")
  owner = each("my", "Your", "his", "her", "our", "their", "cat's", "MY CAT'S", "Zoë’s")
  for noun in ["bed", "kazoo", "penny", "desk lamp"] {
    for details in ["", " in my hall", " sticky", ", sticky", ": rough"] {
      text = "{adjectives} {noun}{details}"
      plain = parse(text) catch confusion {
        expect outcome("{owner} {text}") == "{confusion}"
        continue
      }

      expect parse("{owner} {text}") == Description { ..plain, name: "{owner} {plain.name}" }
    }
  }
}

test "double quotes are left out before the name's comma or colon, but not after it" {
  expect parse(`penny in the "kitchen"`) == parse("penny in the kitchen")
  expect parse(each(`penny: "big"`, `penny, "big"`)) fails :unknown_word(`"big"`)
}

test "only a name ends at a colon, so an answer can't have one" {
  var thing = parse("kazoo")
  expect thing.add_answer("tiny: shiny") fails :unknown_word("tiny:")
  expect parse("kazoo: tiny: shiny") == parse("kazoo: tiny, shiny")
}

test "a name with an owner is kept whole" {
  var play = Game.new()
  expect play.hear("drop my little bed").starts_with(`Describe the shine of "my little bed"`)
  expect play.hear("dull soft bedroom")
    .contains(`#1 "my little bed": small, dull, soft, in the bedroom.`)
  expect play.hear("drop cat's fluffy bed").starts_with(`Describe the size of "cat's fluffy bed"`)
  expect play.hear("huge dull kitchen")
    .contains(`#2 "cat's fluffy bed": huge, dull, fuzzy, in the kitchen.`)
}

test "a name goes by its ending, loses its article, and can't hold a comma or a colon" {
  expect last_reply(["sniff onion ring"])
    == `"onion ring" would read as small, sparkling, smooth, in the bathroom.`
  expect last_reply(["sniff A to Z atlas: large, dull, smooth, desk"]).starts_with(`"to Z atlas" `)
  expect last_reply(["sniff 1,000 piece puzzle: small, dull, soft, sofa"])
    .starts_with(`I have no sensor for "000".`)
  expect last_reply(["sniff 10:30 ticket: small, dull, soft, sofa"])
    .starts_with(`I have no sensor for "30".`)
}
