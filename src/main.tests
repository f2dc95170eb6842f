// These tests run the real main on a simulated machine.
import server/scenarios { becomes_true, run_command, start_command }

fn with_game(scene: fn()) { scenarios.run(main, autostart: false, scene) }

test "the options choose the case, and the end of input ends the game" with scenarios {
  with_game(() => {
    result = run_command("--level hike --case 12")
    expect result.exit_code == 0 and result.stderr == ""
    expect result.stdout.starts_with("WHICH WAY IS DOWN")
      and result.stdout.contains("Case: hike 12")
    expect run_command("").stdout.contains("Case: stroll ")
  })
}

test "a case that isn't named is picked afresh, at the start and by new" with scenarios {
  with_game(() => {
    runs = List.filled_by(2, _ => run_command("", input: "new\nnew\n").stdout)
    headings =
      runs.join("").lines().filter(line => line.starts_with("Case: ")).map(line => copy line)
    expect Set.of(headings).size == 6
  })
}

test "each new on a line picks a case of its own" with scenarios {
  with_game(() => {
    shown = run_command("", input: "new; new; new\n").stdout
    headings = shown.lines().filter(line => line.starts_with("Case: ")).map(line => copy line)
    expect Set.of(headings).size == 4
  })
}

test "a line prints what its commands would on separate lines, up to quit" with scenarios {
  with_game(() => {
    joined = run_command("--case 1", input: "new stroll 1; roll AB; quit; roll BC\nhint\n")
    expect joined == run_command("--case 1", input: "new stroll 1\nroll AB\nquit\n")
    expect joined.exit_code == 0 and joined.stdout.ends_with("Balls left: 1.\n\n")
  })
}

test "the short options name a case too" with scenarios {
  with_game(() => {
    result = run_command("-l hike -c 12")
    expect result.stdout.contains("Case: hike 12 ")
    expect result == run_command("--level hike --case 12")
  })
}

test "lines that end in CR LF get the same answers as those that end in LF" with scenarios {
  with_game(() => {
    lines = "pines = walls + 3\nroll BC; hint\n\ndance\nA 69\nquit\nroll AB\n"
    usual = run_command("--case 1", input: lines)
    expect usual.stdout.contains("(A 69)")
    expect run_command("--case 1", input: lines.replace("\n", "\r\n")) == usual
  })
}

test "a last line with no newline is answered" with scenarios {
  with_game(() => {
    result = run_command("--case 1", input: "roll AB")
    expect result.stdout.ends_with("\n\nThe ball rolls from A down to B. Balls left: 1.\n\n")
    expect result.exit_code == 0
  })
}

test "a wrong option is refused" with scenarios {
  with_game(() => {
    expect run_command("--level sprint").exit_code == 2
    expect run_command("--case 0").exit_code == 2
  })
}

test "each line is answered as it arrives, until quit" with scenarios {
  with_game(() => {
    game = start_command("--case 1")
    expect becomes_true(1s, () => game.stdout().contains("Case: stroll 1"))
    game.type_text("rules\n")
    expect becomes_true(1s, () => game.stdout().contains("true rise = looks - tilt"))
    game.type_text("quit\n")
    expect game.wait_for_exit(1s) == 0
  })
}
