// These tests run the commands on a simulated machine.
import server/scenarios {
  CommandResult, check_all_or_nothing, check_concurrent, main_host, read_file, run_command,
  write_file,
}
import ./fake_files {
  Task, boot_file, forgotten_file, history_file, list_file, log_file, marks_file,
}
import ./fake_kernel { FakeKernel, link_to }
import ./kernel { Kernel }

with Kernel = FakeKernel {}

fn with_tool(scene: fn()) {
  files: [(Str, [u8])] = [(list_file, "gnucash\n")]
  scenarios.run(main, autostart: false, settings: ["HOME=/home/clerk"], files: files, scene)
}

test "commands are protected once each, and can be unprotected" with scenarios {
  with_tool(() => {
    expect run_command("protect qgis gnucash melt qgis") == warning_of(["qgis", "gnucash", "melt"])
    expect run_command("unprotect qgis") == CommandResult {}
    expect run_command("protected") == CommandResult { stdout: "gnucash\nmelt\n" }
    expect run_command("unprotect qgis")
      == CommandResult { exit_code: 1, stderr: "sure-enough: \"qgis\" isn't protected\n" }
  })
}

test "what can't be a command is refused" with scenarios {
  with_tool(() => {
    for words in ["protect", "protect ''", "protect /opt/accounts/", "protect 'a\nb'"] {
      expect run_command(words).exit_code == 2
    }
  })
}

test "the list can be edited by hand" with scenarios {
  with_tool(() => {
    write_file(list_file, "\u{feff}qgis \r\n\n  melt")
    expect run_command("protected").stdout == "qgis\nmelt\n"
  })
}

test "a list that can't be read isn't overwritten" with scenarios {
  with_tool(() => {
    write_file(list_file, [0xff])
    expect run_command("protect qgis").exit_code == 1
    expect run_command("protected").exit_code == 1
  })
}

// The simulated machine runs its commands as user 0.
fn start_process(pid: Int, command_line: Str, parent: Int = 1, user: Int = 0) {
  task = Task { pid, name: command_line.cut(' ').0, parent, user }
  for folder in ["/proc/{pid}", "/proc/{pid}/task/{pid}"] {
    for (name, contents) in task.files() { write_file("{folder}/{name}", contents) }
  }

  write_file("/proc/{pid}/cmdline", command_line.replace(" ", "\0"))
  Kernel.links["{pid}/exe"] = link_to("/usr/bin/{task.name}")
}

fn warning_of(commands: [Str]) -> CommandResult {
  lines = commands.map(command => {
    "sure-enough: {command} is protected, but nothing has been seen to go by it. "
      + "If it's a wrapper, protect what it runs.\n"
  })

  CommandResult { stderr: lines.join("") }
}

test "protecting a wrapper that has turned into another program brings a warning" with scenarios {
  with_tool(() => {
    start_process(20, "python3 work.py")
    expect run_command("protect payroll work.py") == warning_of(["payroll"])
    expect run_command("protect payroll") == warning_of(["payroll"])
    expect run_command("protected").stdout == "gnucash\npayroll\nwork.py\n"
  })
}

test "a running process's title has been seen, though only its first word" with scenarios {
  with_tool(() => {
    start_process(20, "perl")
    write_file("/proc/20/cmdline", "payroll.pl: March")
    expect run_command("protect payroll.pl March") == warning_of(["March"])
  })
}

test "a whole title has been seen, but not its first word with the colon" with scenarios {
  with_tool(() => {
    start_process(20, "perl")
    write_file("/proc/20/cmdline", "Wages: March")
    expect run_command("protect 'Wages: March'") == CommandResult {}
    expect run_command("protect Wages:") == warning_of(["Wages:"])
  })
}

test "a name in the history has been seen, and a misspelled one hasn't" with scenarios {
  with_tool(() => {
    write_file(history_file, `{"commands":{"python3.11 year end.py":{},"gnucash":{}}}`)
    expect run_command("protect 'year end.py'") == CommandResult {}
    expect run_command("protect gnucahs") == warning_of(["gnucahs"])
  })
}

// Where "python3.11 /srv/roll.py north" may be found.
type Place = nowhere | running | other_user | protect_itself | parent | grandparent | history

// Whether each is a name for that command while it's running, and once it's only in the history.
const spellings: [(Str, Bool, Bool)] = [
  ("python3.11 roll.py", true, true),
  ("python3.11", true, true),
  ("/usr/bin/python3.11", true, true),
  ("roll.py", true, true),
  ("/srv/roll.py", true, true),
  ("north", true, false),
  ("roll.py north", true, false),
  ("python3", false, false),
  ("roll", false, false),
  ("python3.11 maps.py", false, false),
]

fn command_at(place: Place, at: Place) -> Str {
  if at == place { "python3.11 /srv/roll.py north" } else { "cat" }
}

const first_command_pid = 4_000_000

test "it warns of just the commands that nothing else has gone by" with scenarios {
  place = each(Place.all)
  with_tool(() => {
    start_process(20, command_at(place, :grandparent))
    start_process(21, command_at(place, :parent), parent: 20)
    start_process(22, command_at(place, :running), parent: 21)
    start_process(23, command_at(place, :other_user), user: 1001)
    start_process(first_command_pid, command_at(place, :protect_itself), parent: 21)
    if place is :history {
      write_file(history_file, `{"commands":{"python3.11 roll.py":{}}}`)
    }

    unseen = spellings.filter(((_, if_running, if_ended)) => {
      not (place is :running and if_running) and not (place is :history and if_ended)
    })

    given = spellings.map(spelling => "'{spelling.0}'").join(" ")
    expect run_command("protect {given}") == warning_of(unseen.map(spelling => spelling.0))
  })
}

test "a damaged history doesn't keep a command from being protected" with scenarios {
  with_tool(() => {
    start_process(20, "melt")
    write_file(history_file, "\{")
    expect run_command("protect qgis melt") == warning_of(["qgis"])
    expect run_command("protected").stdout == "gnucash\nqgis\nmelt\n"
  })
}

// Leaves the record of a watcher that saw payroll.py start work.py, as process 41.
fn save_origin(start_time: Int = 0) {
  marks = `{"was_interactive":false,"has_launched_interactive":false,"ancestors":[],`
    + `"started_by":[],"lineage":["python3 payroll.py","python3 work.py"],`
    + `"protected_above":["north"],"protected_below":[]}`
  entry = `[{"pid":41,"start_time":` + "{start_time}},{marks}]"
  write_file(boot_file, "7a363577\n")
  write_file(marks_file, `{"boot_id":"7a363577","processes":[` + entry + "]}")
}

test "a command that a running process is known to come from has been seen" with scenarios {
  with_tool(() => {
    start_process(41, "python3 work.py")
    save_origin()
    expect run_command("protect payroll.py north south") == warning_of(["south"])
  })
}

type Loss = ended | pid_reused | not_own | rebooted | damaged

test "a saved process vouches for nothing once it has ended, or may be another one" with scenarios {
  loss = each(Loss.all)
  with_tool(() => {
    pid = if loss is :ended { 42 } else { 41 }
    start_process(pid, "python3 work.py", user: if loss is :not_own { 1001 } else { 0 })
    save_origin(start_time: if loss is :pid_reused { 900 } else { 0 })
    if loss is :rebooted { write_file(boot_file, "e40066bf\n") }
    if loss is :damaged { write_file(marks_file, "\{") }
    saved = read_file(marks_file)
    expect run_command("protect payroll.py") == warning_of(["payroll.py"])
    expect run_command("protected").stdout == "gnucash\npayroll.py\n"
    expect read_file(marks_file) == saved
  })
}

test "the process that runs `protect` vouches for what it came from, and not for itself"
    with scenarios {
  with_tool(() => {
    start_process(41, "python3 work.py")
    start_process(first_command_pid, "cat", parent: 41)
    save_origin()
    expect run_command("protect payroll.py work.py") == warning_of(["work.py"])
  })
}

table Concurrent | arguments: Str {
  protect_qgis   | "protect qgis"
  protect_melt   | "protect melt"
  unprotect      | "unprotect gnucash"
  list           | "protected"
}

test "two commands at once act as if one ran after the other" with scenarios {
  (first, second) = (each(Concurrent.all), each(Concurrent.all))
  with_tool(() => check_concurrent(first.arguments, second.arguments))
}

test "whatever fails, the list is the old one or the new one" with scenarios {
  with_tool(() => check_all_or_nothing("protect qgis melt", reads: ["protected"]))
}

test "history shows what has been learned" with scenarios {
  with_tool(() => {
    expect run_command("history") == CommandResult {}
    write_file(
      history_file,
      `{"commands":{"melt":{"runs":["other","background"]},"git":{"launches_interactive":true}}}`,
    )
    expect run_command("history").stdout
      == "git: launches interactive programs\nmelt: background work in 1 of 2 recent runs\n"
  })
}

const forget_encoder = "forget 'python3.11 encode.py'"
const encoder_line = "python3.11 encode.py: launches interactive programs\n"
const tiles_line = "python3.11 tiles.py: background work in 2 of 2 recent runs\n"

const two_commands = `{"commands":{"python3.11 encode.py":{"launches_interactive":true},`
  + `"python3.11 tiles.py":{"runs":["background","background"]}}}`

fn with_history(saved: Str, scene: fn()) {
  files: [(Str, [u8])] = [(list_file, "gnucash\n"), (history_file, saved)]
  scenarios.run(main, autostart: false, settings: ["HOME=/home/clerk"], files: files, scene)
}

fn not_in_history(name: Str) -> CommandResult {
  CommandResult { exit_code: 1, stderr: "sure-enough: \"{name}\" isn't in the history\n" }
}

test "a forgotten command's line leaves the history, and nothing else changes" with scenarios {
  with_history(two_commands, () => {
    write_file(log_file, "Leaving python3.11 encode.py (pid 20) alone\n")
    expect run_command(forget_encoder) == CommandResult {}
    expect run_command("history") == CommandResult { stdout: tiles_line }
    expect run_command(forget_encoder) == not_in_history("python3.11 encode.py")
    expect read_file(list_file) == "gnucash\n"
    expect read_file(log_file) == "Leaving python3.11 encode.py (pid 20) alone\n"
    expect run_command("protect encode.py tiles.py") == warning_of(["encode.py"])
  })
}

test "forget takes one name, whole" with scenarios {
  with_history(two_commands, () => {
    for name in ["encode.py", "python3.11", "python3.11 encode.py ", ""] {
      expect run_command("forget '{name}'") == not_in_history(name)
    }

    for words in ["forget", "forget python3.11 encode.py"] {
      expect run_command(words).exit_code == 2
    }

    expect run_command("history").stdout == encoder_line + tiles_line
  })
}

test "a name is given as it's shown, unless that could mean two commands" with scenarios {
  with_history(`{"commands":{"-x":{},"a\tb":{},"c\td":{},"c\nd":{}}}`, () => {
    expect run_command("forget -- -x") == CommandResult {}
    expect run_command("forget 'a\u{fffd}b'") == CommandResult {}
    expect run_command("forget 'c\u{fffd}d'").exit_code == 1
    expect run_command("forget 'c\td'") == CommandResult {}
    expect run_command("history").stdout == "c\u{fffd}d: no earlier runs\n"
  })
}

test "another command is still shown to have started the one that's forgotten" with scenarios {
  with_history(`{"commands":{"make":{"has_started":["gnucash"]},"gnucash":{}}}`, () => {
    expect run_command("forget gnucash") == CommandResult {}
    expect run_command("history").stdout == "make: no earlier runs; has started gnucash\n"
    expect run_command("protected").stdout == "gnucash\n"
  })
}

const forget_month = "forget month.py"

const month_history = `{"commands":{"month.py":{"runs":["other"],"launches_interactive":true,`
  + `"has_started":["qgis","melt","gnucash"]}}}`

fn kept(commands: [Str]) -> CommandResult {
  lines = commands.map(command => {
    "sure-enough: kept that month.py has started {command}, which is protected\n"
  })

  CommandResult { stderr: lines.join("") }
}

test "that it has started a protected command is kept, until that's unprotected" with scenarios {
  with_history(month_history, () => {
    write_file(list_file, "qgis\ngnucash\nffmpeg\n")
    for _ in 0..2 {
      expect run_command(forget_month) == kept(["gnucash", "qgis"])
      expect run_command("history").stdout
        == "month.py: no earlier runs; has started gnucash; has started qgis\n"
    }

    // It's the list at each `forget` that counts, so melt doesn't come back.
    write_file(list_file, "qgis\nmelt\n")
    expect run_command("history").stdout.contains("gnucash")
    expect run_command(forget_month) == kept(["qgis"])
    expect run_command("history").stdout == "month.py: no earlier runs; has started qgis\n"
    expect run_command("unprotect qgis") == CommandResult {}
    expect run_command(forget_month) == CommandResult {}
    expect run_command("history") == CommandResult {}
  })
}

test "nothing is forgotten while the protected list can't be read" with scenarios {
  with_history(month_history, () => {
    before = run_command("history")
    write_file(list_file, [0xff])
    result = run_command(forget_month)
    expect result.exit_code == 1 and result.stderr.contains("can't read the protected list")
    expect run_command("history") == before and read_file(forgotten_file) is none
  })
}

test "what an earlier release listed as forgotten is still gone" with scenarios {
  with_history(month_history, () => {
    write_file(forgotten_file, `{"commands":["month.py"]}`)
    expect run_command("history") == CommandResult {}
  })
}

test "what's kept doesn't depend on how it overlaps a change to the list" with scenarios {
  other = each(forget_month, "unprotect gnucash", "protect qgis")
  with_history(month_history, () => check_concurrent(forget_month, other))
}

test "nothing is forgotten if there's no history, or a file is damaged" with scenarios {
  with_tool(() => {
    expect run_command("forget ffmpeg") == not_in_history("ffmpeg")
    write_file(history_file, `{"commands":{"ffmpeg":{}}}`)
    damaged = each(history_file, forgotten_file)
    write_file(damaged, "\{")
    result = run_command("forget ffmpeg")
    expect result.exit_code == 1 and result.stderr.contains("is damaged")
    expect read_file(damaged) == "\{"
  })
}

test "history shows nothing while the list of what's forgotten is damaged" with scenarios {
  with_history(two_commands, () => {
    write_file(forgotten_file, "\{")
    result = run_command("history")
    expect result.exit_code == 1 and result.stdout.is_empty()
    expect result.stderr.contains("forgotten.json") and result.stderr.contains("is damaged")
    expect read_file(forgotten_file) == "\{"
  })
}

test "nothing is forgotten if nothing can be written, whichever step finds that out"
    with scenarios {
  failing = each(0..12)
  with_history(two_commands, () => {
    main_host().edit_disk(disk => { disk.failing_changes = [failing] })
    result = run_command(forget_encoder)
    if failing == 0 {
      expect result.exit_code == 1 and not result.stderr.is_empty()
    }

    if failing == 11 { expect result.exit_code == 0 }  // So no step was left out.
    kept = if result.exit_code == 0 { "" } else { encoder_line }
    expect run_command("history").stdout == kept + tiles_line
  })
}

test "whatever fails, a command is forgotten wholly or not at all" with scenarios {
  with_history(two_commands, () => check_all_or_nothing(forget_encoder, reads: ["history"]))
}

test "forgetting takes turns with other commands" with scenarios {
  other = each(forget_encoder, "forget 'python3.11 tiles.py'", "history", "protect qgis")
  with_history(two_commands, () => check_concurrent(forget_encoder, other))
}

test "times and pids that are out of range are refused" with scenarios {
  with_tool(() => {
    for option in [
      "--interval 99ms", "--interval 2h", "--patience 0s", "--patience 25h", "--under 0",
    ] {
      expect run_command("watch {option}").exit_code == 2
    }
  })
}
