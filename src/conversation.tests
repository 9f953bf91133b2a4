// How tests talk to the curator, whether in a Game, which has no files, or in a Visit.
import ./commands
import ./game { Game }
import ./visit { Visit }

pub trait Curator { paragraphs(edit self, line: Str) -> List<Text> }

Game is Curator {
  fn paragraphs(edit self, line: Str) -> List<Text> { @respond(commands.parse(line)) }
}

Visit is Curator {
  fn paragraphs(edit self, line: Str) -> List<Text> { @respond(line) }
}

pub fn Curator.hear(edit self, line: Str) -> Text { @paragraphs(line).join("\n") }

pub fn Curator.after(take self, lines: [Str]) -> Self {
  for line in lines { _ = @paragraphs(line) }
  self
}

// The reply to the last of these lines, in a new game.
pub fn last_reply(lines: [Str]) -> Text {
  var game = Game.new().after(lines[..lines.size - 1])
  game.hear(lines[lines.size - 1])
}

// What may trail after a command or an answer.
pub table EndMark | text: Str {
  stop            | "."
  question        | "?"
  exclamation     | "!"
  space           | " "
}
