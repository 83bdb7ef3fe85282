// The command line.
import io
import server/scenarios { CommandResult, main_host, run_command }
import ../test_helpers/machine { new_game, on_machine }

fn has_logbook_folder() -> Bool {
  main_host().run_function(() => io.exists("/state/shipflip") catch e { panic("{e}") })
}

test "with no arguments, the game starts and makes the logbook's folder" with scenarios {
  on_machine(() => {
    _ = new_game()
    expect has_logbook_folder()
  })
}

test "--help prints the usage, and makes no folder" with scenarios {
  on_machine(() => {
    help = run_command("--help")
    expect help.exit_code == 0 and help.stdout.starts_with("usage: shipflip") and help.stderr == ""
    expect not has_logbook_folder()
  })
}

test "an unknown option is refused, and makes no folder" with scenarios {
  on_machine(() => {
    expect run_command("--fast")
      == CommandResult { exit_code: 2, stderr: "shipflip: unknown option --fast (see --help)\n" }
    expect not has_logbook_folder()
  })
}
