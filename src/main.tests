// These tests run the real main on a simulated machine.
import server/scenarios { becomes_true, read_file_bytes, run_command, start_command, write_file }

fn with_museum(scene: fn()) { scenarios.run(main, autostart: false, scene) }

test "a visit ends at quit, or with the input" with scenarios {
  with_museum(() => {
    ended = run_command("", input: "drop sock")
    expect ended.exit_code == 0 and ended.stdout.contains(`#1 "sock"`)

    quit = run_command("", input: "quit\ndrop sock\n")
    expect quit.exit_code == 0 and quit.stdout.ends_with("Returning to dock.\n\n")
    expect run_command("--nonsense").exit_code == 2
  })
}

test "broken text doesn't end the visit or reach the terminal" with scenarios {
  with_museum(() => {
    visit = run_command("", input: concat([[0xff, '\n', 0x1b], "[2J\r\ndrop sock\r\n"]))
    expect visit.stdout.contains(`#1 "sock"`) and not visit.stdout.has(0x1b)
  })
}

test "at a terminal, each line is answered as it's typed" with scenarios {
  with_museum(() => {
    visit = start_command("", has_terminal: true)
    expect becomes_true(1s, () => visit.terminal_output().ends_with("> "))
    visit.type_text("drop sock\n")
    expect becomes_true(1s, () => visit.terminal_output().contains(`#1 "sock"`))
    visit.type_text("quit\n")
    expect visit.wait_for_exit(1s) == 0
  })
}

fn unwrapped(output: Str) -> Text { output.words().list().join(" ") }

// What the curator says to these lines, in a run that has to end well.
fn said(arguments: Str, lines: [Str]) -> Text {
  run = run_command(arguments, input: lines.join("\n"))
  expect run.exit_code == 0
  unwrapped(run.stdout)
}

fn save_coins() {
  _ = said("", ["spill purse", "save Coins.", "bet split", "quit"])
}

test "a museum, its bet and its score outlast the program" with scenarios {
  with_museum(() => {
    save_coins()
    expect read_file_bytes("coins.museum") is not none

    welcome = `Whirr. Welcome back to "coins". The collection stands at`
    expect said("Coins", [])
      == "{welcome} 5 pieces in 1 gallery. The score: You 0, curator 0. "
        + "You have bet that the next drop will cause a split."

    news = said("coins", ["drop earring"])
    expect news.contains(`#6 "earring"`)
    expect news.contains(`I open Gallery 2, Gleaming Cogs of the Undersofa, around #3 "dime".`)
    expect news.contains(`I move #3 "dime" and #5 "quarter" from Gallery 1 to Gallery 2.`)
    expect news.ends_with("You 1, curator 0.")
    expect said("coins", []) == "{welcome} 6 pieces in 2 galleries. The score: You 1, curator 0."
  })
}

test "a closed gallery's number is still used up on the next visit" with scenarios {
  with_museum(() => {
    _ = said("", ["save desk", "drop pen", "drop screw", "drop paperclip"])
    news = said("", ["open desk", "drop towel"])
    expect news.contains(`#4 "towel"`) and news.contains("It is the centerpiece of Gallery 3,")

    rows =
      run_command("desk", input: "galleries").stdout.lines().map(row => Text(row)).last_items(5)
    expect rows[0].starts_with("Gallery 1,") and rows[1].starts_with("  around #3 ")
    expect rows[2].starts_with("Gallery 3,") and rows[3].starts_with("  around #4 ")
  })
}

test "a museum that's damaged is refused, at the start and in play" with scenarios {
  with_museum(() => {
    save_coins()
    var file = read_file_bytes("coins.museum") else panic("it was saved")
    middle = file.size / 2
    match each("halved", "emptied", "changed") {
      "halved" => file.truncate(middle)
      "emptied" => file.clear()
      else => file[middle] ^= 1
    }

    write_file("coins.museum", file)
    refusal = `I cannot open "coins". Its file is damaged`
    start = run_command("coins", input: "drop sock")
    expect start.exit_code == 1 and start.stdout == "" and start.stderr.contains(refusal)

    talk = said("", ["open coins", "drop sock"])
    expect talk.contains(refusal) and talk.contains(`#1 "sock"`)
    expect read_file_bytes("coins.museum") == file
  })
}

test "the program doesn't start on a museum that isn't there" with scenarios {
  with_museum(() => {
    name = each("nowhere", "../nowhere", "")
    start = run_command("'{name}'", input: "drop sock")
    expect start.exit_code == 1 and start.stderr.starts_with("museum: I cannot open \"{name}\".")
    expect read_file_bytes("nowhere.museum") is none
  })
}

test "a name that begins with a hyphen can be the argument" with scenarios {
  with_museum(() => {
    name = each("-", "--", "-x", "--help")
    _ = said("", ["save {name}"])
    expect said(name, []).starts_with("Whirr. Welcome back to \"{name}\".")
  })
}
