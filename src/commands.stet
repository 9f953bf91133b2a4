// Reads a typed line as a command, if it is one.
import unicode
import ./english { without_end_marks }

// In the order that `help` lists them.
pub table Verb | usage: Str    | purpose: Str {
  drop         | "drop THING"  | "leave something on the floor"
  spill        | "spill BOX"   | "drop a whole purse, toolbox or the like"
  undo         | "undo"        | "take back the latest drop or spill"
  sniff        | "sniff THING" | "see what I would sense, without dropping it"
  things       | "things"      | "list the boxes, and the familiar things in them"
  tour         | "tour [N]"    | "take the tour, or visit Gallery N"
  galleries    | "galleries"   | "list the galleries and their centerpieces"
  catalog      | "catalog"     | "list the finds"
  label        | "label FIND"  | "read a label, by catalog number or name"
  why          | "why FIND"    | "hear why it is where it is"
  bet          | "bet OUTCOME" | "predict the next drop: a gallery number, new, split or merge"
  doubts       | "doubts"      | "learn which theories are about to topple"
  method       | "method"      | "learn exactly how I reason"
  help         | "help"        | "show this list"
  quit         | "quit"        | "leave"
  save         | "save NAME"   | "keep this museum, and every later change, as NAME.museum"
  open         | "open NAME"   | "reopen one. Or give its name when you start me"
}

table alias(word: Str) -> Verb? {
  "?"             => :help
  "exit" or "bye" => :quit
  else            => none
}

// A Visit carries these out, and a Game all the others.
pub fn Verb.needs_files(self) -> Bool { self is :save | :open }

pub data Command {
  verb: Verb,
  // What follows the verb, without any marks at its end.
  argument: Text = "",
  // The same with those marks, since a find's name may end in one, as "Boo!" does.
  marked_argument: Text = "",
}

pub type Line =
  | blank
  | unprintable
  | command(Command)
  | remark(Text)  // Anything else, without the marks at its end. It may answer a question.

pub fn Line.needs_files(self) -> Bool { self is :command(command) and command.verb.needs_files() }

pub fn parse(typed: Str) -> Line {
  words = unicode.words(typed)
  if words.any(word => word.chars.any(c => c.is_unsafe_to_print())) { return :unprintable }

  marked = words.join(" ")
  plain = without_end_marks(marked)
  if plain.is_empty() {
    return if marked.starts_with("?") { :command(Command { verb: :help }) } else { :blank }
  }

  (first, argument) = plain.cut(' ')
  keyword = first.lower_ascii()
  verb = Verb.from_name(keyword) else alias(keyword) else return :remark(plain)
  :command(Command { verb, argument: argument else "", marked_argument: marked.cut(' ').1 else "" })
}
