test "every verb is read in any case, and its argument with and without the marks at the end" {
  verb = each(Verb.all)
  expect parse("{verb.name.upper_ascii()}{each("", ".", "?!")}") == :command(Command { verb })
  expect parse(" {verb.name}\tMr.  Boo! ")
    == :command(Command { verb, argument: "Mr. Boo", marked_argument: "Mr. Boo!" })
}

test "help and quit have other names" {
  expect parse(each("?", "? .")) == parse("help")
  expect parse(each("exit", "Bye")) == parse("quit")
}

test parse {
  ""              => Line.blank
  ". !"           => Line.blank
  "tiny,  shiny." => Line.remark("tiny, shiny")
  "save \u{1b}"   => Line.unprintable
}
