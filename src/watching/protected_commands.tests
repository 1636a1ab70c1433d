// A protected command is left alone, and so are what it starts and what starts it.
import tasks
import /src/fake_files { history_file, list_file }
import /src/kernel { Kernel }
import /src/protection
import /src/watcher {
  has_logged, history_lines, run_programs, show_programs, watch_during, watch_hastily,
}
import ./drawn { Chain, looks_at, starters_of_payroll }
import ./programs {
  Program, ffmpeg, gnucash, month_py, next_month_py, payroll, payroll_py, rival_py, work_py,
}

with watcher

test "a command that's protected while the watcher runs is never touched after that" {
  look = each(9..=11)  // The tenth leads to the first demotion.
  var steps_before = 0
  _ = tasks.all(
    () => {
      _ = tasks.sleep(40s)
      while Kernel.unix_sockets.calls.size < look { _ = tasks.sleep(1ms) }
      protection.protect(["ffmpeg"])
      steps_before = Kernel.lower_thread.calls.size
    },
    () => watch_during(() => run_programs([ffmpeg, gnucash], 3m)),
  )
  expect Kernel.lower_thread.calls.size == steps_before
}

test "a protected command that sets its title is left alone, and so is what it starts" {
  protection.protect(["rival.py", "npm", "payroll.pl"])
  programs = [
    Program { pid: 40, name: "node", title: "npm run payroll", is_busy: false },
    Program { pid: 41, name: "node", script: "pay.js", parent: 40 },
    Program { pid: 42, name: "perl", title: "payroll.pl: March" },
    Program { pid: 43, name: "perl", title: "tiles for payroll.pl" },
    rival_py,
  ]

  watch_during(() => {
    run_programs(programs, 2m)
    run_programs([], 10s)
  })

  expect Kernel.nice.keys() == [43] and has_logged("Lowering perl (pid 43)")
  expect not has_logged("tiles") and not Fs.files[history_file].contains("tiles")
}

test "a whole title protects a job, but its first word with the colon doesn't" {
  (command, lowered): (Text, List<Int>) = each(("Wages: March", []), ("Wages:", [42]))
  protection.protect(["rival.py", command])
  titled = Program { pid: 42, name: "perl", title: "Wages: March" }
  watch_during(() => run_programs([titled, rival_py], 2m))
  expect Kernel.nice.keys() == lowered
}

test "a slash after a script's name makes no difference to the history, or to protection" {
  protection.protect(["rival.py"])
  spellings = ["payroll", "payroll/", "./payroll//"]
  runs =
    List.filled_by(3, at => Program { pid: 70 + at, name: "python3.11", script: spellings[at] })
  watch_during(() => {
    for its_run in runs { run_programs([its_run], 38s) }
    run_programs([], 10s)
    expect history_lines() == ["python3.11 payroll: background work in 3 of 3 recent runs"]
    protection.protect(["payroll"])
    run_programs(runs + [rival_py], 2m)
  })

  expect Kernel.nice.is_empty()
}

test "protecting a command covers what it has already left running, and not its siblings" {
  protection.protect(["rival.py"])
  office = Program { pid: 30, name: "office", is_busy: false }
  sibling = Program { pid: 50, name: "melt", parent: 30 }
  watch_during(() => {
    family = [office, Program { ..payroll_py, parent: 30 }, Program { ..work_py, parent: 40 }]
    run_programs(family + [sibling, rival_py], 3s)
    run_programs([office, work_py, sibling, rival_py], 5s)
  })

  watch_during(() => {
    run_programs([office, work_py, sibling, rival_py], 10s)
    protection.protect(["payroll.py"])
    run_programs(
      [office, work_py, Program { pid: 42, name: "gzip", parent: 41 }, sibling, rival_py],
      3m,
    )
  })

  expect Kernel.nice.keys() == [50]
}

// Protects a busy job, and after a while leaves the list as `meanwhile` for the time of an edit.
fn watch_during_edit(start: Duration, length: Duration, meanwhile: Str?) {
  protection.protect(["qgis", "ffmpeg"])
  _ = tasks.all(
    () => {
      _ = tasks.sleep(start)
      _ = Fs.files.swap_remove(list_file)
      if meanwhile is some(text) { Fs.files[list_file] = text.bytes }
      _ = tasks.sleep(length)
      Fs.files[list_file] = "qgis\nffmpeg\nmelt\n".bytes
    },
    () => watch_during(() => run_programs([ffmpeg, gnucash], 80s)),
  )
}

test "a look that falls while an editor is saving the list doesn't end a protection" {
  watch_during_edit(60s, 2s, meanwhile: none)
  expect Kernel.nice.is_empty()
}

type EditStart = Int where 50_000 <= it <= 60_000
type EditLength = Int where 0 <= it < 10_000
type BytesWritten = Int where 0 <= it <= 12

test "no edit of the list that's over within two intervals ends a protection" (
  start: EditStart,
  length: EditLength,
  written: BytesWritten?,
) {
  meanwhile = written.map(size => "qgis\nffmpeg\n".first_bytes(size))
  watch_during_edit(Duration.from_ms(start), Duration.from_ms(length), meanwhile)
  expect Kernel.nice.is_empty()
}

test "a command that stays off the list can be demoted at the third look" {
  watch_during_edit(60s, 12s, meanwhile: "qgis\n")
  expect Kernel.nice == Map.of_pairs([(20, 5)])
}

test "a command that was seen to start a protected one isn't demoted on its next run" {
  protection.protect(["payroll"])
  watch_during(() => {
    run_programs([ffmpeg, Program { ..payroll, parent: 20 }], 10s)
    run_programs([Program { ..ffmpeg, pid: 21 }, gnucash], 1m)
  })

  expect Kernel.nice.is_empty()
}

type Route = directly | through_a_shell | by_exec

test "the next watcher spares just the starter of a protected command, until that's unprotected" {
  shell = Program { pid: 25, name: "sh", parent: 20, is_busy: false }
  family: List<Program> = match each(Route.all) {
    :directly => [ffmpeg, Program { ..payroll, parent: 20 }]
    :through_a_shell => [ffmpeg, shell, Program { ..payroll, parent: 25 }]
    :by_exec => [Program { ..payroll, pid: 20 }]
  }

  sibling = Program { pid: 50, name: "melt", parent: 20 }
  protection.protect(["payroll"])
  watch_during(() => {
    run_programs([ffmpeg], 10s)
    run_programs(family + [sibling], 10s)
  })

  next_runs = [Program { ..ffmpeg, pid: 21 }, Program { pid: 51, name: "melt" }, gnucash]
  watch_during(() => run_programs(next_runs, 80s))
  expect Kernel.nice.keys() == [51]

  protection.unprotect("payroll")
  watch_during(() => run_programs(next_runs, 80s))
  expect Kernel.nice.has(21)
}

const month_name = "python3.11 month.py"

test "a command that reaches a protected one through a script is spared, until that's unprotected" {
  protection.protect(["rival.py", "payroll.py"])
  is_exec = each(true, false)
  finish = Program { pid: if is_exec { 70 } else { 74 }, name: "dash", script: "finish.sh" }
  watch_during(() => {
    run_programs([month_py], 5s)
    if not is_exec {
      run_programs([month_py, Program { ..finish, parent: 70 }], 5s)
    }

    run_programs([finish], 5s)
    run_programs([finish, Program { ..payroll_py, parent: finish.pid }], 5s)
    expect history_lines() == ["dash finish.sh", month_name].map(name => {
      "{name}: no earlier runs; has started payroll.py"
    })

    run_programs([next_month_py, rival_py], 2m)
    expect Kernel.nice.is_empty()
    protection.unprotect("payroll.py")
    run_programs([Program { ..month_py, pid: 72 }, rival_py], 70s)
  })

  expect Kernel.nice == Map.of_pairs([(72, 5)])
}

test "by any chain of starts and execs, just its stages have started the protected command" (
  chain: Chain,
  restart: u8,
) {
  protection.protect(["payroll"])
  looks = looks_at(chain)
  at = 1 + Int(restart) % looks.size
  for part in [looks[..at], looks[at..]] {
    if part.is_empty() { continue }
    watch_hastily(() => for programs in part { show_programs(programs) })
  }

  expect starters_of_payroll() == List.filled_by(chain.size, stage => "stage{stage}")
}
