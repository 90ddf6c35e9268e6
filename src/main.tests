// Tests of the command line itself. Those of each command's answers are in commands/, by subject.
import server/scenarios { CommandResult, run_command, start_command }
import ./commands/helpers { header, refused, with_tool }

test "made-up journeys can be split" with scenarios {
  with_tool(() => {
    made_up = run_command("invent --customers 20 --seed 3").stdout
    expect made_up != run_command("invent --customers 20").stdout
    expect run_command("split -", input: made_up).stdout.contains("c0020,c0020-1,")
    expect run_command("invent --customers 0") == CommandResult { stdout: header }
    expect run_command("invent --customers -1").exit_code == 2
  })
}

test "a reader that goes away ends the tool with 141" with scenarios {
  with_tool(() => {
    process = start_command("split example.csv")
    process.close_output()
    expect process.wait_for_exit(1m) == 141
  })
}

test "an option that's given twice is refused before any file is read" with scenarios {
  (command, option, first, second) = each(
    ("split missing", "--policy", "shares.txt", "windows.txt"),
    ("split missing", "--from", "2026-03-01", "2026-03-05"),
    ("split missing", "--before", "2026-03-01", "2026-03-05"),
    ("compare missing", "--policy", "shares.txt", "windows.txt"),
    ("compare missing", "--from", "2026-03-01", "2026-03-05"),
    ("compare missing", "--before", "2026-03-01", "2026-03-05"),
    ("explain missing A1", "--policy", "shares.txt", "windows.txt"),
    ("invent", "--customers", "1", "2"),
    ("invent", "--seed", "1", "2"),
  )
  twice = "{option} {each(first, second, "junk")} {option}{each(" ", "=")}{second}"
  with_tool(() => {
    expect run_command("{command} {twice}") == refused(2, "{option} was given twice (see --help)")
  })
}
