import cli
import io
import ./game
import ./prose
import ./visit { Visit }

// Museum Under the Sofa. Drop things on the floor, and a robot vacuum curates them. Once it's
// running, type `help`.
data Options {}

Options is cli.Cli

fn say(paragraphs: [Text]) {
  for paragraph in paragraphs {
    for row in prose.wrap(paragraph) { Console.print(row) }
  }

  if not paragraphs.is_empty() { Console.print("") }
}

fn play() {
  has_prompt = Terminal.is_terminal(:input) and Terminal.is_terminal(:output)
  var stay = Visit.new(), input = io.stdin()
  say(game.welcome)
  while not stay.is_over() {
    if has_prompt { io.write_stdout("> ") }
    line = input.read_line() else return
    say(stay.respond(line.utf8_lossy()))
  }
}

fn main() -> u8 {
  _ = cli.read<Options>("museum") catch e { return cli.report(e) }
  play() catch e { return io.report(1, "museum: {e}") }
  0
}
