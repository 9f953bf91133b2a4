// These tests run the real main on a simulated machine.
import sim
import tasks
import server/scenarios {
  HostProcess, becomes_true, main_host, power_loss, read_file_bytes, remove_file, run_command,
  set_disk_fault, start_command, write_file,
}

fn with_museum(scene: fn()) { scenarios.run(main, autostart: false, scene) }

test "a visit ends at quit, or with the input" with scenarios {
  with_museum(() => {
    ended = run_command("", input: "drop sock")
    expect ended.exit_code == 0 and ended.stdout.contains(`#1 "sock"`)

    quit = run_command("", input: "quit\ndrop sock\n")
    expect quit.exit_code == 0 and quit.stdout.ends_with("Returning to dock.\n\n")
    expect run_command("--nonsense").exit_code == 2
  })
}

test "exit and bye end a visit as quit does" with scenarios {
  with_museum(() => {
    left = run_command("", input: "{each("exit", "bye")}\ndrop sock\n")
    expect left.exit_code == 0
    expect left.stdout.ends_with("\n\nThe museum is closing. Returning to dock.\n\n")
  })
}

test "broken text doesn't end the visit or reach the terminal" with scenarios {
  with_museum(() => {
    visit = run_command("", input: concat([[0xff, '\n', 0x1b], "[2J\r\ndrop sock\r\n"]))
    expect visit.stdout.contains(`#1 "sock"`) and not visit.stdout.has(0x1b)
  })
}

test "at a terminal, each line is answered as it's typed" with scenarios {
  with_museum(() => {
    visit = start_command("", has_terminal: true)
    expect becomes_true(1s, () => visit.terminal_output().ends_with("> "))
    visit.type_text("drop sock\n")
    expect becomes_true(1s, () => visit.terminal_output().contains(`#1 "sock"`))
    visit.type_text("quit\n")
    expect visit.wait_for_exit(1s) == 0
  })
}

fn unwrapped(output: Str) -> Text { output.words().list().join(" ") }

// What the curator says to these lines, in a run that has to end well.
fn said(arguments: Str, lines: [Str]) -> Text {
  run = run_command(arguments, input: lines.join("\n"))
  expect run.exit_code == 0
  unwrapped(run.stdout)
}

fn save_coins() {
  _ = said("", ["spill purse", "save Coins.", "bet split", "quit"])
}

test "a museum, its bet and its score outlast the program" with scenarios {
  with_museum(() => {
    save_coins()
    expect read_file_bytes("coins.museum") is not none

    welcome = `Whirr. Welcome back to "coins". The collection stands at`
    expect said("Coins", [])
      == "{welcome} 5 pieces in 1 gallery. The score: You 0, curator 0. "
        + "You have bet that the next drop will cause a split."

    news = said("coins", ["drop earring"])
    expect news.contains(`#6 "earring"`)
    expect news.contains(`I open Gallery 2, Gleaming Cogs of the Undersofa, around #3 "dime".`)
    expect news.contains(`I move #3 "dime" and #5 "quarter" from Gallery 1 to Gallery 2.`)
    expect news.ends_with("You 1, curator 0.")
    expect said("coins", []) == "{welcome} 6 pieces in 2 galleries. The score: You 1, curator 0."
  })
}

test "a closed gallery's number is still used up on the next visit" with scenarios {
  with_museum(() => {
    _ = said("", ["save desk", "drop pen", "drop screw", "drop paperclip"])
    news = said("", ["open desk", "drop towel"])
    expect news.contains(`#4 "towel"`) and news.contains("It is the centerpiece of Gallery 3,")

    rows =
      run_command("desk", input: "galleries").stdout.lines().map(row => Text(row)).last_items(5)
    expect rows[0].starts_with("Gallery 1,") and rows[1].starts_with("  around #3 ")
    expect rows[2].starts_with("Gallery 3,") and rows[3].starts_with("  around #4 ")
  })
}

test "a museum that's damaged is refused, at the start and in play" with scenarios {
  with_museum(() => {
    save_coins()
    var file = read_file_bytes("coins.museum") else panic("it was saved")
    middle = file.size / 2
    match each("halved", "emptied", "changed") {
      "halved" => file.truncate(middle)
      "emptied" => file.clear()
      else => file[middle] ^= 1
    }

    write_file("coins.museum", file)
    refusal = `I cannot open "coins". Its file is damaged`
    start = run_command("coins", input: "drop sock")
    expect start.exit_code == 1 and start.stdout == "" and start.stderr.contains(refusal)

    talk = said("", ["open coins", "drop sock"])
    expect talk.contains(refusal) and talk.contains(`#1 "sock"`)
    expect read_file_bytes("coins.museum") == file
  })
}

test "the program doesn't start on a museum that isn't there" with scenarios {
  with_museum(() => {
    name = each("nowhere", "../nowhere", "")
    start = run_command("'{name}'", input: "drop sock")
    expect start.exit_code == 1 and start.stderr.starts_with("museum: I cannot open \"{name}\".")
    expect read_file_bytes("nowhere.museum") is none
  })
}

test "a name that begins with a hyphen can be the argument" with scenarios {
  with_museum(() => {
    name = each("-", "--", "-x", "--help")
    _ = said("", ["save {name}"])
    expect said(name, []).starts_with("Whirr. Welcome back to \"{name}\".")
  })
}

// Types a line at a copy that stays running, and returns its reply.
fn ask(running: HostProcess, line: Str) -> Text {
  expect becomes_true(1s, () => running.stdout().ends_with("\n\n"))
  heard = running.stdout().size
  running.type_text("{line}\n")
  expect becomes_true(1s, () => running.stdout()[heard..].ends_with("\n\n"))
  unwrapped(running.stdout()[heard..])
}

test "Ctrl-C or a kill loses only a half-described thing" with scenarios {
  with_museum(() => {
    first = start_command("")
    for line in ["drop Boo! Café: tiny, dull, soft, sofa", "drop kazoo", "save attic"] {
      _ = ask(first, line)
    }

    expect ask(first, "medium, glossy, smooth, hallway").contains(`#2 "kazoo"`)
    expect ask(first, "drop gizmo").starts_with("Describe the size")
    first.signal(each(:kill, :int))
    expect first.wait_for_exit(1s) is not none

    talk = said("attic", ["label Boo! Café", "drop sock"])
    expect talk.contains("stands at 2 pieces") and not talk.contains("Describe")
    expect talk.contains(`curator 0. #1 "Boo! Café"`) and talk.contains(`#3 "sock"`)
  })
}

test "the chance to undo outlasts the program, and so does the undo" with scenarios {
  with_museum(() => {
    _ = said("", ["spill purse", "drop earring", "save coins", "quit"])
    second = start_command("coins")
    expect ask(second, "undo").contains(`I take back #6 "earring".`)
    second.signal(:kill)
    expect second.wait_for_exit(1s) is not none

    talk = said("coins", ["undo", "drop sock"])
    expect talk.contains("5 pieces in 1 gallery") and talk.contains("taken back already")
    expect talk.contains(`#7 "sock"`)
  })
}

test "a museum is refused until the copy that's using it ends or moves on" with scenarios {
  with_museum(() => {
    first = start_command("")
    second = start_command("")
    for line in ["save coins", "drop penny"] { _ = ask(first, line) }
    expect ask(second, "open coins").starts_with(`I cannot open "coins". It is in use`)
    expect run_command("coins").exit_code == 1
    _ = ask(second, "save socks")
    expect ask(second, "drop sock").contains(`#1 "sock"`)

    if each(true, false) {
      first.signal(:kill)
      expect first.wait_for_exit(1s) is not none
    } else {
      _ = ask(first, "save pennies")
    }

    expect ask(second, "open coins").contains("1 piece in 1 gallery")
    expect ask(second, "catalog").starts_with(`#1 "penny"`)
    expect said("socks", ["catalog"]).contains(`#1 "sock"`)
  })
}

test "play goes on after a disk has been full or broken" with scenarios {
  with_museum(() => {
    running = start_command("")
    for line in ["save coins", "drop penny", "bet new"] { _ = ask(running, line) }
    set_disk_fault(each(:full, :error))
    refusal = ask(running, "spill laundry")
    expect refusal.starts_with("That could not be kept") and not refusal.has('#')
    expect ask(running, "catalog").count("#") == 1

    set_disk_fault(:ok)
    news = ask(running, "drop sock")
    expect news.contains(`#2 "sock"`) and news.contains("Gallery 2")
    expect news.ends_with("You 1, curator 0.")
    _ = ask(running, "quit")
    expect running.wait_for_exit(1s) == 0
    expect said("coins", []).contains("2 pieces")
  })
}

test "a museum whose file was removed isn't given up, and save writes it again" with scenarios {
  with_museum(() => {
    running = start_command("")
    for line in ["save loft", "save attic", "spill purse"] { _ = ask(running, line) }
    remove_file("attic.museum")
    refusal = ask(running, "open loft")
    expect refusal.starts_with(`I cannot open "loft".`) and refusal.ends_with("`save` them first.")
    expect ask(running, "catalog").count("#") == 5

    save = each("save", "save attic")
    set_disk_fault(:full)
    expect ask(running, save) == `This museum, "attic", is not saved. The disk is full.`
    set_disk_fault(:ok)
    expect ask(running, save).starts_with(`This museum is saved as "attic"`)

    running.signal(:kill)
    expect running.wait_for_exit(1s) is not none
    expect said("attic", []).contains("5 pieces in 1 gallery")
  })
}

test "a folder in place of the museum's file stops play only until it's removed" with scenarios {
  with_museum(() => {
    running = start_command("")
    for line in ["save loft", "save attic", "drop penny"] { _ = ask(running, line) }
    remove_file("attic.museum")
    main_host().edit_disk(disk => { disk.folders["attic.museum"] = true })

    reason = "There is something in the way that is not a plain file."
    expect ask(running, "save") == "This museum, \"attic\", is not saved. {reason}"
    expect ask(running, "drop sock")
      == "That could not be kept in \"attic\", so it never happened. {reason}"
    expect ask(running, "open attic") == "I cannot open \"attic\". {reason}"
    expect ask(running, "open loft")
      .starts_with(`I cannot open "loft". The finds here would be lost`)
    expect ask(running, "open") == `You could open "loft".`

    main_host().edit_disk(disk => { _ = disk.folders.swap_remove("attic.museum") })
    expect ask(running, "drop sock").contains(`#2 "sock"`)
    running.signal(:kill)
    expect running.wait_for_exit(1s) is not none
    expect said("attic", []).contains("2 pieces in 2 galleries")
  })
}

test "whatever fails, what was announced is kept, and a spill is whole" with scenarios {
  with_museum(() => {
    run = simulate(() => run_command("", input: "save coins\nbet new\nspill purse\n"))
    heard = unwrapped(run.stdout)
    power_loss()
    if read_file_bytes("coins.museum") is none {
      expect not heard.contains("is saved as")
      return
    }

    kept = said("coins", [])
    has_spill = kept.contains("5 pieces")
    expect has_spill or kept.contains("0 pieces")
    if heard.contains(`#1 "penny"`) { expect has_spill }
    if heard.contains("You say that") {
      expect kept.contains(if has_spill { "You 1, curator 0." } else { "You have bet" })
    }
  })
}

test "whatever fails, an undo that was announced is kept, and is whole" with scenarios {
  with_museum(() => {
    _ = said("", ["spill purse", "spill toolbox", "save coins"])
    run = simulate(() => run_command("coins", input: "undo\n"))
    power_loss()
    talk = said("coins", ["undo"])
    is_undone = talk.contains("taken back already")
    expect talk.contains("stands at 12 pieces") != is_undone and talk.contains("stands at 5 pieces")
    if run.stdout.contains("I take back") { expect is_undone }
  })
}

test "of several copies that race for a name or a museum, none loses a find" with scenarios {
  with_museum(() => {
    _ = said("", ["save shared"])
    (command, name) = each(("open shared", "shared"), ("save fresh", "fresh"))
    things = ["penny", "sock", "fork"]
    runs = simulate(only: [], () => {
      tasks.map(things, thing => run_command("", input: "{command}\ndrop {thing}\n"))
    })

    catalog = said(name, ["catalog"])
    for at, thing in things {
      expect catalog.contains(thing) == not runs[at].stdout.contains("I cannot")
    }
  })
}

test "a museum that's put in at any moment of a change is left as it is" with scenarios {
  with_museum(() => {
    _ = said("", ["spill toolbox", "save tools"])
    tools = read_file_bytes("tools.museum") else panic("it was saved")
    running = start_command("")
    _ = ask(running, "save attic")
    if each(false, true) { remove_file("attic.museum") }

    operation = each(1..=50)
    (reply, put_in) = sim.pause_at_file_operation(
      operation,
      1m,
      () => ask(running, "drop sock"),
      _ => write_file("attic.museum", tools),
    )
    if operation == 50 { expect put_in is none }  // So no moment was left out.
    if put_in is not none { expect read_file_bytes("attic.museum") == tools }
    expect reply.contains(`#1 "sock"`) or reply.contains("Something else has changed its file.")
  })
}
