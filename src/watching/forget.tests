// How a watcher follows a `forget`, and what can bring a forgotten command back.
import io
import sim
import tasks
import /src/fake_files { forgotten_file, history_file, marks_file }
import /src/forgetting
import /src/kernel { Kernel }
import /src/protection
import /src/unseen
import /src/watch_settings { Settings }
import /src/watcher {
  boot_if_off, continue_programs, has_logged, history_lines, publish, reasons_to_spare, run,
  run_programs, show_programs, usual, watch_during, watch_hastily,
}
import ./drawn { Chain, Glimpse, Glimpses, looks_at, set_to_work, show, starters_of_payroll }
import ./programs {
  Program, encode_py, ffmpeg, gnucash, month_py, next_encode_py, payroll, rival_py, tiles_py,
  work_py,
}

with watcher

const encode_name = "python3.11 encode.py"
const encode_viewer = Program { ..gnucash, pid: 75, parent: 70, is_busy: false }
const viewer_line = "gnucash: launches interactive programs"
const encode_launches = "python3.11 encode.py: launches interactive programs"

fn tiles_py_line(background: Int, runs: Int) -> Text {
  "python3.11 tiles.py: background work in {background} of "
    + runs.with_noun("recent run", "recent runs")
}

fn learn_of_encode_and_tiles() {
  protection.protect(["rival.py"])
  Fs.files[history_file] = (
    `{"commands":{"python3.11 encode.py":{"launches_interactive":true},`
      + `"python3.11 tiles.py":{"runs":["background","background"]}}}`
  ).bytes
}

type Timing = while_watching | before_a_restart | while_stopped

// Forgets encode.py between two parts of a story.
fn forget_between(timing: Timing, before: concurrent fn(), after: concurrent fn()) {
  watch_during(() => {
    before()
    if timing is not :while_stopped { _ = forgetting.forget(encode_name) }
    if timing is :while_watching {
      after()
    } else if timing is :before_a_restart {
      _ = tasks.sleep(5s)
    }
  })

  if timing is :while_stopped { _ = forgetting.forget(encode_name) }
  if timing is not :while_watching { watch_during(after) }
}

// What's forgotten

test "a running watcher judges a forgotten command's next run like a first one" {
  learn_of_encode_and_tiles()
  watch_during(() => {
    run_programs([encode_py, rival_py], 2m)
    run_programs([rival_py], 10s)
    expect Kernel.nice.is_empty()
    _ = forgetting.forget(encode_name)
    run_programs([next_encode_py, rival_py], 1m)
  })

  expect Kernel.nice == Map.of_pairs([(71, 5)]) and has_logged(" 0 for no earlier runs.")
}

test "forgotten runs count neither for a command nor against it, and its next is learned as usual" {
  run = each(`"background"`, `"other"`)
  runs = List.filled(5, run).join(",")
  Fs.files[history_file] = (`{"commands":{"python3.11 tiles.py":{"runs":[` + runs + "]}}}").bytes
  protection.protect(["rival.py"])
  is_watching = each(true, false)
  if not is_watching { _ = forgetting.forget("python3.11 tiles.py") }
  watch_during(() => {
    run_programs([rival_py], 7s)
    if is_watching { _ = forgetting.forget("python3.11 tiles.py") }
    run_programs([tiles_py, rival_py], 1m)
    run_programs([rival_py], 10s)
  })

  expect Kernel.nice.get(80) == 5 and has_logged(" 0 for no earlier runs.")
  expect history_lines() == [tiles_py_line(1, 1)]
}

test "what's forgotten doesn't come back when the watcher saves, or is stopped at once" {
  learn_of_encode_and_tiles()
  is_stopped = each(false, true)
  watch_during(() => {
    run_programs([tiles_py], 42s)
    _ = forgetting.forget(encode_name)
    expect history_lines() == [tiles_py_line(2, 2)]
    if not is_stopped { run_programs([], 10s) }
  })

  watch_during(() => run_programs([], 10s))
  expect history_lines() == [if is_stopped { tiles_py_line(2, 2) } else { tiles_py_line(3, 3) }]
  expect not Fs.files[history_file].contains("encode.py") and not Fs.files.has(forgotten_file)
}

test "nothing is demoted until the watcher has been able to follow a forget" {
  learn_of_encode_and_tiles()
  watch_during(() => {
    run_programs([rival_py], 7s)
    _ = forgetting.forget("python3.11 tiles.py")
    Fs.denied = [each(forgotten_file, history_file, marks_file)]
    var programs: List<Program> = [tiles_py, rival_py]
    continue_programs(edit programs, 2m)
    expect Kernel.nice.is_empty() and Log.lines.size == 1
    Fs.denied = []
    continue_programs(edit programs, 1m)
  })

  expect Kernel.nice.get(80) == 5 and has_logged(" 0 for no earlier runs.")
  expect history_lines() == [encode_launches]
}

test "whenever the watcher is killed, and whatever fails, just what was forgotten stays forgotten" {
  Fs.files[history_file] = `{"commands":{"a":{},"b":{},"c":{}}}`.bytes
  boot_if_off()
  var forgotten = List<Text>()
  simulate(
    () => tasks.cancel_when_with(
      edit forgotten,
      () => sim.with_crashes(() => {
        run(Settings { ..usual(), interval: 1s }) catch _ {}
      }),
      done => for at, command in ["a", "b"] {
        // This gives the watcher something to save meanwhile.
        publish(Program { pid: 40 + at, name: "menu{at}" })
        publish(Program { ..gnucash, pid: 50 + at, parent: 40 + at })
        _ = tasks.sleep(1s)
        _ = forgetting.forget(command) catch _ { continue }
        done.push(command)
        _ = tasks.sleep(1s)
      },
    )
  )

  watch_during(() => { _ = tasks.sleep(3s) })
  commands = forgetting.load_history().commands
  expect commands.has("c") and forgotten.all(command => not commands.has(command))
}

test "whatever it has seen, a command stays forgotten while nothing new happens" (
  earlier: Glimpses,
  latest: Glimpse,
  is_restarted: Bool,
  is_listed: Bool,
) {
  protection.protect(["payroll"])
  Fs.files[history_file] = `{"commands":{"make":{}}}`.bytes
  watch_hastily(() => {
    show(earlier + [latest])
    if not is_listed { protection.unprotect("payroll") }
    Fs.files["/kept"] = forgetting.forget("make").join("").bytes
    protection.protect(["payroll"])
    if not is_restarted { show([latest, latest, []]) }
  })

  if is_restarted { watch_hastily(() => show([latest, latest, []])) }
  line = history_lines().first_where(line => line.starts_with("make:"))
  if Fs.files["/kept"].is_empty() {
    expect line is none
  } else {
    expect is_listed and line == "make: no earlier runs; has started payroll"
  }
}

// A run that's still going doesn't bring it back

test "a run from before a forget isn't learned, however soon or late it ends" {
  learn_of_encode_and_tiles()
  remaining = each(0s, 1m)
  forget_between(
    each(Timing.all),
    () => run_programs([encode_py], 42s),
    () => {
      run_programs([encode_py], remaining)
      run_programs([], 10s)
      expect history_lines() == [tiles_py_line(2, 2)]
      run_programs([next_encode_py], 40s)
      run_programs([], 10s)
    },
  )

  expect history_lines()[0] == "{encode_name}: background work in 1 of 1 recent run"
}

test "what a forgotten run had launched stays spared, and doesn't make it a launcher again" {
  protection.protect(["rival.py", "payroll"])
  shell = Program { pid: 74, name: "sh", parent: 70, is_busy: false }
  child = Program { ..each(gnucash, payroll), pid: 75, parent: 74, is_busy: true }
  earlier: List<Program> = [encode_py, shell, child]
  left = earlier[each(0, 1, 2)..]
  forget_between(
    each(Timing.all),
    () => run_programs(earlier, 7s),
    () => { run_programs(left + [next_encode_py, rival_py], 1m) },
  )

  if child.has_window {
    expect Kernel.nice == Map.of_pairs([(71, 5)]) and has_logged(" 0 for no earlier runs.")
    expect history_lines() == [viewer_line, "sh: launches interactive programs"]
  } else {
    expect Kernel.nice.is_empty()
    expect history_lines()
      == [encode_name, "sh"].map(name => "{name}: no earlier runs; has started payroll")
  }
}

test "a protected program that a forgotten run had launched doesn't make it a launcher later" {
  learn_of_encode_and_tiles()
  protection.protect(["payroll"])
  child = Program { ..payroll, parent: 70 }
  forget_between(
    each(Timing.all),
    () => run_programs([encode_py, child], 7s),
    () => run_programs([encode_py, Program { ..child, has_window: true }], 10s),
  )
  expect history_lines().has("{encode_name}: no earlier runs; has started payroll")
}

test "a program that a forgotten run turns into, before or after, doesn't bring its line back" {
  (before, after) = each(
    (Program { ..gnucash, pid: 70 }, Program { ..gnucash, pid: 70 }),
    (encode_py, Program { ..ffmpeg, pid: 70 }),
  )
  forget_between(
    each(Timing.all),
    () => {
      run_programs([encode_py, encode_viewer], 5s)
      run_programs([before], 7s)
    },
    () => run_programs([after], 10s),
  )
  expect history_lines() == [viewer_line]
}

test "forgetting a command while its window is open lasts, and its next run is demoted" {
  protection.protect(["rival.py"])
  forget_between(
    each(Timing.all),
    () => run_programs([Program { ..encode_py, has_window: true }], 42s),
    () => {
      run_programs([Program { ..encode_py, has_window: true }], 20s)
      run_programs([encode_py], each(0s, 10s))
      run_programs([], 10s)
      expect history_lines().is_empty()
      run_programs([next_encode_py, rival_py], 1m)
    },
  )

  expect Kernel.nice == Map.of_pairs([(71, 5)])
}

// What happens afterwards is learned

test "a forgotten command can be found to be a launcher again, even by the very next look" {
  learn_of_encode_and_tiles()
  watch_during(() => {
    run_programs([rival_py], 7s)
    _ = forgetting.forget(encode_name)
    run_programs([encode_py, encode_viewer, rival_py], 5s)
    run_programs([encode_py, rival_py], 2m)
  })

  expect history_lines() == [viewer_line, encode_launches, tiles_py_line(2, 2)]
  watch_during(() => run_programs([next_encode_py, rival_py], 2m))
  expect history_lines() == [viewer_line, encode_launches, tiles_py_line(2, 2)]
    and Kernel.nice.is_empty()
}

test "a window that a forgotten run's child only opens afterwards is learned" {
  learn_of_encode_and_tiles()
  helper = Program { ..encode_viewer, has_window: false }
  viewer = Program { ..encode_viewer, pid: each(75, 76) }
  forget_between(
    each(Timing.all),
    () => run_programs([encode_py, helper], 7s),
    () => { run_programs([encode_py, viewer], 10s) },
  )

  expect history_lines() == [viewer_line, encode_launches, tiles_py_line(2, 2)]
}

test "a window that a forgotten run itself opens afterwards is learned, whatever it was known for" {
  windowed = Program { ..encode_py, has_window: true }
  earlier: List<Program> = each([encode_py], [encode_py, encode_viewer], [windowed])
  learn_of_encode_and_tiles()
  forget_between(
    each(Timing.all),
    () => run_programs(earlier, 7s),
    () => {
      run_programs([encode_py], 10s)
      expect not history_lines().has(encode_launches)
      run_programs([windowed], 5s)
    },
  )

  expect history_lines().has(encode_launches)
}

test "a run that an older process begins after a forget, by an exec, is learned" {
  learn_of_encode_and_tiles()
  child = Program { pid: 71, name: "nice", parent: 70, is_busy: false }
  forget_between(
    :while_watching,
    () => run_programs([encode_py, child], 7s),
    () => {
      run_programs([next_encode_py], 45s)
      run_programs([], 10s)
    },
  )

  expect history_lines()[0] == "{encode_name}: background work in 1 of 1 recent run"
}

test "what a forgotten run left running counts against it, if it's only protected afterwards" {
  wages_py = Program { pid: 75, name: "python3.11", script: "wages.py", is_busy: false }
  watch_during(() => {
    run_programs([month_py, Program { ..wages_py, parent: 70 }], 42s)
    run_programs([wages_py], 5s)
    expect history_lines() == ["python3.11 month.py: background work in 1 of 1 recent run"]
    expect forgetting.forget("python3.11 month.py").is_empty() and history_lines().is_empty()
    run_programs([wages_py], 5s)
    protection.protect(["wages.py"])
    unseen.warn_of(["wages.py"])
    expect Stderr.write never called
    unseen.warn_of(["misspelled.py"])
    expect Stderr.write called
    run_programs([wages_py], 5s)
  })

  expect history_lines() == ["python3.11 month.py: no earlier runs; has started wages.py"]
}

// What's kept

test "what a forgotten command left running is still covered if the command is then protected" {
  learn_of_encode_and_tiles()
  forget_between(
    each(Timing.all),
    () => run_programs([encode_py, Program { ..work_py, parent: 70 }], 7s),
    () => {
      protection.protect(["encode.py"])
      run_programs([work_py, rival_py], 2m)
    },
  )
  expect Kernel.nice.is_empty() and has_logged("was started by encode.py")
}

test "forgetting a command doesn't expose a protected one that it has started" {
  protection.protect(["rival.py", "payroll.py"])
  Fs.files[history_file] = (
    `{"commands":{"python3.11 encode.py":`
      + `{"runs":["background"],"launches_interactive":true,"has_started":["payroll.py"]}}}`
  ).bytes
  forget_between(
    each(Timing.all),
    () => run_programs([encode_py, rival_py], 7s),
    () => run_programs([encode_py, next_encode_py, rival_py], 2m),
  )

  expect Kernel.nice.is_empty()
  expect history_lines() == ["{encode_name}: no earlier runs; has started payroll.py"]
}

test "whichever stage is forgotten, and whenever, each has still started the protected command" (
  chain: Chain,
  stage: u8,
  moment: u8,
  have_windows: Bool,
  is_restarted: Bool,
) {
  protection.protect(["payroll"])
  forgotten = "stage{Int(stage) % chain.size}"
  Fs.files[history_file] = (`{"commands":{"` + forgotten + `":{}}}`).bytes
  looks = looks_at(chain).map(programs => {
    programs.map(program => Program { ..program, has_window: have_windows })
  })

  at = 1 + Int(moment) % looks.size
  rest = looks[at..] + [[]]
  watch_hastily(() => {
    for programs in looks[..at] { show_programs(programs) }
    _ = forgetting.forget(forgotten)
    if not is_restarted {
      for programs in rest { show_programs(programs) }
    }
  })

  if is_restarted {
    watch_hastily(() => for programs in rest { show_programs(programs) })
  }

  expect starters_of_payroll() == List.filled_by(chain.size, number => "stage{number}")
}

// The history's other lines, and the reasons for which processes were spared, after these looks.
fn outcome_of(earlier: Glimpses, later: Glimpses, forgets: Bool) -> List<Text> {
  io.remove_tree("/home/clerk/.local")
  Fs.files[history_file] = `{"commands":{"make":{}}}`.bytes
  watch_hastily(() => {
    show(earlier)
    if forgets { _ = forgetting.forget("make") }
    show(later)
    set_to_work(later.last() else [])
  })

  history_lines().filter(line => not line.starts_with("make:"))
    + reasons_to_spare().filter(line => not line.starts_with("Leaving make "))
}

test "whatever it sees, forgetting one command changes nothing for the others" (
  earlier: Glimpses,
  later: Glimpses,
) {
  sim.set_max_delay(0ms)  // Whether a run was long enough to count depends on the exact times.
  protection.protect(["payroll"])
  expect outcome_of(earlier, later, forgets: true) == outcome_of(earlier, later, forgets: false)
}
