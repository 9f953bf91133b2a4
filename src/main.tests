// These tests run the real main on a simulated machine.
import server/scenarios { becomes_true, run_command, start_command }

fn with_museum(scene: fn()) { scenarios.run(main, autostart: false, scene) }

test "a visit ends at quit, or with the input" with scenarios {
  with_museum(() => {
    ended = run_command("", input: "drop sock")
    expect ended.exit_code == 0 and ended.stdout.contains(`#1 "sock"`)

    quit = run_command("", input: "quit\ndrop sock\n")
    expect quit.exit_code == 0 and quit.stdout.ends_with("Returning to dock.\n\n")
    expect run_command("--nonsense").exit_code == 2
  })
}

test "broken text doesn't end the visit or reach the terminal" with scenarios {
  with_museum(() => {
    visit = run_command("", input: concat([[0xff, '\n', 0x1b], "[2J\r\ndrop sock\r\n"]))
    expect visit.stdout.contains(`#1 "sock"`) and not visit.stdout.has(0x1b)
  })
}

test "at a terminal, each line is answered as it's typed" with scenarios {
  with_museum(() => {
    visit = start_command("", has_terminal: true)
    expect becomes_true(1s, () => visit.terminal_output().ends_with("> "))
    visit.type_text("drop sock\n")
    expect becomes_true(1s, () => visit.terminal_output().contains(`#1 "sock"`))
    visit.type_text("quit\n")
    expect visit.wait_for_exit(1s) == 0
  })
}
