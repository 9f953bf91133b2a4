import ./conversation { Curator, EndMark, last_reply }
import ./game { Game }

test "every verb is read in any case, and its argument with and without the marks at the end" {
  verb = each(Verb.all)
  expect parse("{verb.name.upper_ascii()}{each("", ".", "?!")}") == :command(Command { verb })
  expect parse(" {verb.name}\tMr.  Boo! ")
    == :command(Command { verb, argument: "Mr. Boo", marked_argument: "Mr. Boo!" })
}

test "help and quit have other names" {
  expect parse(each("?", "? .")) == parse("help")
  expect parse("? drop") == parse("help drop")
  expect parse(each("exit", "Bye")) == parse("quit")
}

test parse {
  ""              => Line.blank
  ". !"           => Line.blank
  "tiny,  shiny." => Line.remark("tiny, shiny")
  "save \u{1b}"   => Line.unprintable
}

test "a full stop doesn't spoil a command or an answer" {
  var play = Game.new()
  expect play.hear("drop a penny in the kitchen.")
    .contains(`#1 "penny": small, glossy, smooth, in the kitchen.`)
  expect play.hear("drop sock: huge!").contains(`#2 "sock": huge, dull, soft, in the bedroom.`)
  _ = play.hear("drop kazoo")
  expect play.hear("medium, glossy, smooth, hallway.").contains(`#3 "kazoo"`)
  expect play.hear("drop dime.").contains(`#4 "dime"`)
  expect play.hear("tour!") == play.hear("tour")
  expect play.hear("why dime?") == play.hear("why 4")
  expect play.hear("?") == play.hear("help")
}

test "a mark that isn't at the end of the line stays" {
  expect last_reply(["drop Mr. Boo!: tiny, dull, soft, sofa."]).contains(`#1 "Mr. Boo!": tiny`)
  expect last_reply(["drop sock: huge. shiny"]).contains(`no sensor for "huge."`)
  expect last_reply(["drop. sock"]).contains(`bumped into "drop."`)
}

test "marks at the end change nothing about any command or answer" (marks: List<EndMark>) {
  var start = Game.new().after(["drop dime", "drop sock", "drop tiny kazoo"])

  var lines: List<Text> = ["?", "bye", "cancel", "shiny", "dull, soft, in the hall", "musical"]
  for verb in Verb.all.filter(verb => not verb.needs_files()) {
    for rest in ["", " 1", " dime", ` "dime"`, " new", " purse", " orb", " pen: in the hall"] {
      lines.push("{verb.name}{rest}")
    }
  }

  ending = marks.map(mark => mark.text).join("")
  for line in lines {
    var plain = copy start, marked = copy start
    expect marked.hear(line + ending) == plain.hear(line)
    expect marked == plain
  }
}
