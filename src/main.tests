// These tests run the commands on a simulated machine.
import server/scenarios {
  CommandResult, check_all_or_nothing, check_concurrent, run_command, write_file,
}

const list_file = "/home/clerk/.config/sure-enough/protected"

fn with_tool(scene: fn()) {
  files: [(Str, [u8])] = [(list_file, "gnucash\n")]
  scenarios.run(main, autostart: false, settings: ["HOME=/home/clerk"], files: files, scene)
}

test "commands are protected once each, and can be unprotected" with scenarios {
  with_tool(() => {
    expect run_command("protect qgis gnucash melt") == CommandResult {}
    expect run_command("unprotect qgis") == CommandResult {}
    expect run_command("protected") == CommandResult { stdout: "gnucash\nmelt\n" }
    expect run_command("unprotect qgis")
      == CommandResult { exit_code: 1, stderr: "sure-enough: \"qgis\" isn't protected\n" }
  })
}

test "what can't be a command is refused" with scenarios {
  with_tool(() => {
    for words in ["protect", "protect ''", "protect /opt/accounts/", "protect 'a\nb'"] {
      expect run_command(words).exit_code == 2
    }
  })
}

test "the list can be edited by hand" with scenarios {
  with_tool(() => {
    write_file(list_file, "\u{feff}qgis \r\n\n  melt")
    expect run_command("protected").stdout == "qgis\nmelt\n"
  })
}

test "a list that can't be read isn't overwritten" with scenarios {
  with_tool(() => {
    write_file(list_file, [0xff])
    expect run_command("protect qgis").exit_code == 1
    expect run_command("protected").exit_code == 1
  })
}

table Concurrent | arguments: Str {
  protect_qgis   | "protect qgis"
  protect_melt   | "protect melt"
  unprotect      | "unprotect gnucash"
  list           | "protected"
}

test "two commands at once act as if one ran after the other" with scenarios {
  (first, second) = (each(Concurrent.all), each(Concurrent.all))
  with_tool(() => check_concurrent(first.arguments, second.arguments))
}

test "whatever fails, the list is the old one or the new one" with scenarios {
  with_tool(() => check_all_or_nothing("protect qgis melt", reads: ["protected"]))
}

test "history shows what has been learned" with scenarios {
  with_tool(() => {
    expect run_command("history") == CommandResult {}
    write_file(
      "/home/clerk/.local/state/sure-enough/history.json",
      `{"commands":{"melt":{"runs":["other","background"]},"git":{"launches_interactive":true}}}`,
    )
    expect run_command("history").stdout
      == "git: launches interactive programs\nmelt: background work in 1 of 2 recent runs\n"
  })
}

test "times and pids that are out of range are refused" with scenarios {
  with_tool(() => {
    for option in [
      "--interval 99ms", "--interval 2h", "--patience 0s", "--patience 25h", "--under 0",
    ] {
      expect run_command("watch {option}").exit_code == 2
    }
  })
}
