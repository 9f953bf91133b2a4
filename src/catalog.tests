// Looking a find up, with `label` and `why`.
import ./conversation { Curator, EndMark, last_reply }
import ./game { Game }
import ./household

test "a find is named by its number or its name, or else it's the latest" {
  var play = Game.new()
  verb = each("label", "why")
  expect play.hear(verb) == last_reply(["catalog"])

  for thing in ["sock", "sock", "red sock", "Lucky Penny", "dime"] { _ = play.hear("drop {thing}") }
  for (reference, number) in [("1", 1), ("#3", 3), ("sock", 2), (`"PENNY"`, 4), ("", 5)] {
    expect play.hear("{verb} {reference}").starts_with("#{number} ")
  }

  for missing in ["0", "-1", "6", "99999999999999999999", "enny"] {
    expect play.hear("{verb} {missing}") == "My catalog has no \"{missing}\"."
  }
}

test "a bare number is a catalog number, even if it's a name too" {
  var play = Game.new()
  for name in ["the 2", "orb"] { _ = play.hear("drop {name}: tiny, dull, soft, sofa") }
  expect play.hear("label {each("2", "#2", "2?", "the #2")}").starts_with(`#2 "orb"`)
  expect play.hear("label {each(`"2"`, "the 2")}").starts_with(`#1 "2"`)
}

test "an article doesn't lose the find" {
  var play = Game.new().after(["drop dime", "drop sock"])
  expect play.hear("label the dime") == play.hear("label 1")
  expect play.hear(each("why dime?", "why The dime?", `why "the dime"`)) == play.hear("why 1")
  expect play.hear("label the") == `My catalog has no "the".`
}

test "a find whose whole name is what was typed comes first" {
  var play = Game.new()
  for name in ["the The End", "End", "Boo!", "Boo"] {
    _ = play.hear("drop {name}: tiny, dull, soft, sofa")
  }

  expect play.snapshot().museum.finds().map(find => find.name) == ["The End", "End", "Boo!", "Boo"]
  (reference, number) =
    each(("The End", 1), ("The End.", 1), ("an End", 2), ("Boo!", 3), ("the Boo!", 3), ("Boo?", 4))
  expect play.hear("label {reference}") == play.hear("label {number}")
}

test "a whole name comes before the end of one, which may have an article too" {
  var play = Game.new()
  for name in ["cat in the hat", "red hat", "Friday the 13"] {
    _ = play.hear("drop {name}: tiny, dull, soft, sofa")
  }

  expect play.hear("label the hat").starts_with("#1 ")
  expect play.hear("label the 13").starts_with("#3 ")

  _ = play.hear("drop hat: tiny, dull, soft, sofa")
  expect play.hear("label the hat").starts_with("#4 ")
}

test "a name keeps its own marks, and is found by them" (marks: List<EndMark>) {
  name = "Boo{marks.map(mark => mark.text.trim()).join("")}!"
  (whole, rival) = each((name, "Boo"), ("Big {name}", "Little Boo"), (name[3..], "Boo"))
  var play = Game.new()
  for given in [whole, rival] { _ = play.hear("drop {given}: tiny, dull, soft, sofa") }
  expect play.hear("{each("label", "why")} {whole.trim_prefix("Big ")}")
    .starts_with("#1 \"{whole}\"")
}

test "a find is found by the words that dropped it" (thing: household.Thing, marks: List<EndMark>) {
  ending = marks.map(mark => mark.text).join("")
  verb = each("label", "why")
  for article in ["a", "an", "the", "THE", "some", "Another"] {
    var play = Game.new()
    _ = play.hear("drop {article} {thing.noun()}{ending}")
    _ = play.hear("drop old kazoo: tiny, dull, soft, sofa")
    expect play.hear("{verb} {article} {thing.noun()}{ending}") == play.hear("{verb} 1")
    for other in ["kazoo", `"old kazoo"`, "#1", "unicorn"] {
      expect play.hear("{verb} {article} {other}{ending}") == play.hear("{verb} {other}")
    }
  }
}

// With so few parts, one name is often another's end, or another without its article or mark.
table NamePart | text: Str {
  the          | " The"
  my           | " my"
  bed          | " bed"
  mark         | "!"
}

type NameParts = List<NamePart> where 1 <= it.size <= 3

test "a whole name finds its latest bearer, whatever else is there" (drawn: [NameParts; 8]) {
  names = drawn.map(parts => "{parts.map(part => part.text).join("").trim()}")
  var play = Game.new()
  for name in names { _ = play.hear("drop a {name}: tiny, dull, soft, sofa") }
  for name in names {
    latest = names.find_last_where(other => other == name) else panic("it's one of them")
    expect play.hear("label {name}").starts_with("#{latest + 1} \"{name}\"")
  }
}

test "a name with quotes or commas is found as it was typed" {
  names = [
    (`12" ruler`, `#1 "12 ruler"`),
    (`"Jaws" poster`, `#2 "Jaws poster"`),
    (`my "lucky" penny`, `#3 "my lucky penny"`),
    ("big, shiny penny", `#4 "big shiny penny"`),
  ]
  var play = Game.new()
  for (typed, _) in names { _ = play.hear("drop {typed}: large, glossy, smooth, desk") }

  verb = each("label", "why")
  for (typed, tag) in names { expect play.hear("{verb} {typed}").starts_with(tag) }
  expect play.hear("{verb} 12 ruler").starts_with(`#1 "12 ruler"`)
  expect play.hear("{verb} 12") == `My catalog has no "12".`
}

// All that a drop leaves out of a name, or that a lookup gives a meaning to, and two plain words.
table Scrap | text: Str {
  space     | " "
  quote     | `"`
  comma     | ","
  stop      | "."
  hash      | "#"
  the       | "The "
  digit     | "2"
  big       | "big"
  orb       | "Örb"
}

fn expect_found_by_its_words(typed: Str) {
  var play = Game.new()
  _ = play.hear("drop {typed}: tiny, dull, soft, sofa")
  [find] = copy play.snapshot().museum.finds() else return
  _ = play.hear("drop sock")

  // A name may be followed by details, as in "big, big". Those words aren't the name.
  letters = typed.replace(",", "").replace(`"`, "").replace(" ", "")
  if letters.trim_prefix("The").size > find.name.replace(" ", "").size { return }

  for words in [typed.trim(), find.name, "\"{find.name}\""] {
    if words.trim_prefix("#").to_int() is not none { continue }  // That's a catalog number.
    for verb in ["label", "why"] { expect play.hear("{verb} {words}") == play.hear("{verb} 1") }
  }
}

test "whatever name a drop accepts is found by the same words" (scraps: List<Scrap>) {
  expect_found_by_its_words(scraps.map(scrap => scrap.text).join(""))
}

test "every short name that a drop accepts is found by the same words" {
  start = each(Scrap.all).text + each(Scrap.all).text
  for third in Scrap.all {
    for fourth in Scrap.all {
      expect_found_by_its_words("{start}{third.text}{fourth.text}")
    }
  }
}
