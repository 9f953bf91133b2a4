import cli
import io
import system
import ./game
import ./prose
import ./vault
import ./visit { Visit }

// Museum Under the Sofa. Drop things on the floor, and a robot vacuum curates them. Once it's
// running, type `help`.
data Options {
  name: cli.Setting?,  // a saved museum to reopen
}

Options is cli.Cli { name as "NAME" }

// A name may begin with a hyphen, so a museum's own name comes before any option.
fn museum_to_open() -> Text? {
  if Env.args() is [only] and only.starts_with("-") and vault.has_museum(only) { return "{only}" }
  options = cli.read<Options>("museum")
  Text((try options.name).text())
}

fn say(paragraphs: [Text]) {
  for paragraph in paragraphs {
    for row in prose.wrap(paragraph) { Console.print(row) }
  }

  if not paragraphs.is_empty() { Console.print("") }
}

fn play(edit stay: Visit, greeting: [Text]) {
  has_prompt = Terminal.is_terminal(:input) and Terminal.is_terminal(:output)
  var input = io.stdin()
  say(greeting)
  while not stay.is_over() {
    if has_prompt { io.write_stdout("> ") }
    line = input.read_line() else return
    say(stay.respond(line.utf8_lossy()))
  }
}

fn main() -> u8 {
  wanted = museum_to_open() catch e { return cli.report(e) }
  var stay = Visit.new()
  greeting = if wanted is some(name) {
    stay.open(name) catch e {
      return io.report(1, "museum: {system.unquoted_line(e.message)}")
    }
  } else {
    game.welcome
  }

  play(edit stay, greeting) catch e { return io.report(1, "museum: {e}") }
  0
}
