// These tests run the watcher on a simulated office computer that has one CPU.
import error
import io
import sim
import unix
import ./fake_files {
  boot_file, forgotten_file, history_file, list_file, log_file, marks_file, sessions_file,
}
import ./forgetting
import ./kernel { Kernel }
import ./watching/drawn {
  Chain, Glimpse, Glimpses, looks_at, set_to_work, show, starters_of_payroll,
}
import ./watching/programs {
  Program, encode_py, ffmpeg, gnucash, next_encode_py, payroll, rival_py, second_py, tiles_py,
  tiles_sh, work_in_own_session, work_py, work_under_tiles_sh,
}

with watcher

test "a job's session goes down in steps, each on new evidence, and goes back at the end" {
  sim.set_max_delay(0ms)  // The times in the log are exact.
  watch_sessions(() => {
    var programs: List<Program> = [work_in_own_session, rival_py]
    for nice in [0, 5, 10, 15, 19, 19, 19] {
      continue_programs(edit programs, 40s)
      expect Kernel.session_nice[2] == nice
    }
  })

  expect changes() == [(2, 5), (2, 10), (2, 15), (2, 19), (2, 0)] and Kernel.nice.is_empty()
  expect has_logged(
    "Lowering the session of python3 work.py (pid 41), with 1 process, from nice 0 to 5: processes "
      + "outside it waited 7.5s for a CPU in the last 15s. Evidence 100 of 100: 66 for 40s in"
  )
  expect times_logged("(pid 41) alone: it already has the lowest priority") == 1
  expect Console.print.calls.size == decisions().size
}

test "a dry run keeps proposing a session's first step" {
  settings = Settings { ..with_sessions(), is_dry_run: true }
  watch_with(settings, () => run_programs([work_in_own_session, rival_py], 100s))
  proposal = "Would lower the session of python3 work.py (pid 41), with 1 process, from nice 0 to 5"
  expect lines_about_work() == [proposal, proposal] and Kernel.set_session never called
}

test "a shell that's running a script goes along with its job, even one at nice 19" {
  Kernel.nice[41] = 19
  watch_sessions(() => run_programs([tiles_sh, work_under_tiles_sh, rival_py], 1m))
  expect lines_about_work()[0]
    == "Lowering the session of python3 work.py (pid 41), with 2 processes, from nice 0 to 5"
  expect changes() == [(2, 5), (2, 0)]
}

table Obstacle   | words: Str {
  known_launcher | "sh tiles.sh (pid 40) is in it, and it's known to launch interactive programs"
  inline_code    | "sh (pid 40) is in it, and it's known to launch interactive programs"
  protected      | "python3 backup.py (pid 43) is in it, and it is, starts or was started by backup"
  other_user     | "cat (pid 43) is in it, and it isn't yours"
  terminal       | "it has a controlling terminal"
  out_of_scope   | "cat (pid 43) is in it, and it's outside --under"
  raised         | "it was given a higher priority on purpose"
  unreadable     | "cat (pid 43) is in it, and there's no telling which scheduling group"
  watcher        | "the watcher is in it"
}

test "whatever holds a session back, it stays as it is, and the log says why once" {
  obstacle = each(Obstacle.all)
  var settings = with_sessions()
  var programs: List<Program> = [tiles_sh, work_under_tiles_sh, rival_py]
  cat = Program { pid: 43, name: "cat", is_busy: false, session: 2 }
  protection.protect(["backup.py"])
  match obstacle {
    :known_launcher =>
      Fs.files[history_file] = `{"commands":{"sh tiles.sh":{"launches_interactive":true}}}`.bytes
    :inline_code => programs[0].script = "-c\0python3 work.py; true"
    :protected => programs.push(Program { ..cat, name: "python3", script: "backup.py" })
    :other_user => programs.push(Program { ..cat, user: 1001 })
    :terminal => for at in 0..2 { programs[at].has_terminal = true }
    :out_of_scope => {
      programs.push(cat)
      settings.under = Identity { pid: 40, start_time: 0 }
    }
    :raised => Kernel.session_nice[2] = -1
    :unreadable => {
      programs.push(cat)
      Fs.denied = ["/proc/43/autogroup"]
    }
    :watcher => programs.push(Program { ..cat, pid: unix.Process.pid() })
  }

  watch_with(settings, () => run_programs(programs, 3m))
  expect Kernel.set_session never called and Kernel.nice.is_empty()
  expect times_logged("the session of") == 1
  expect has_logged("Leaving the session of python3 work.py (pid 41) alone: {obstacle.words}")
}

test "a session stays if those that wait are lower, or its value doesn't apply to the job" {
  var settings = with_sessions()
  var programs: List<Program> = [tiles_sh, work_under_tiles_sh, rival_py]
  match each(0..3) {
    0 => Kernel.session_nice[1] = 10
    1 => {
      make_cgroup("/tiles", has_cpu: true)
      programs[1].cgroups = "0::/tiles"
    }
    else => {
      set_autogroups(false)
      settings.is_dry_run = true
    }
  }

  watch_with(settings, () => run_programs(programs, 3m))
  expect Kernel.set_session never called and Kernel.nice.is_empty()
  expect not has_logged("the session of")
}

test "jobs that share a session wait for each other's evidence, and all have to gather it again" {
  watch_sessions(() => {
    var programs: List<Program> = [work_in_own_session, rival_py]
    continue_programs(edit programs, 25s)
    programs.push(second_py)
    continue_programs(edit programs, 45s)
    expect changes().is_empty() and times_logged("second.py (pid 42) is busy in it too") == 1
    continue_programs(edit programs, 5s)
    expect changes() == [(2, 5)]
    continue_programs(edit programs, 35s)
    expect changes() == [(2, 5)]
    continue_programs(edit programs, 5s)
    expect changes() == [(2, 5), (2, 10)]
  })

  expect Kernel.nice.is_empty()
}

test "a job takes a step of its own if its session is in nobody's way, or can take none" {
  (is_crowded, has_terminal, nice) = each((false, false, 0), (true, true, 0), (true, false, 19))
  Kernel.session_nice[2] = nice
  watch_sessions(() => {
    var programs: List<Program> = [
      Program { ..work_in_own_session, has_terminal },
      Program { ..rival_py, is_busy: is_crowded },
    ]
    continue_programs(edit programs, 25s)
    programs.push(second_py)
    continue_programs(edit programs, 25s)
  })

  expect Kernel.nice == Map.of_pairs([(41, 5)]) and Kernel.set_session never called
}

test "there's one demotion at a look, for the most convincing job, whichever kind it is" {
  favored = each("python3 work.py", "ffmpeg")
  Fs.files[history_file] = (`{"commands":{"` + favored + `":{"runs":["background"]}}}`).bytes
  watch_sessions(() => run_programs([work_in_own_session, ffmpeg, rival_py], 55s))
  expect (changes().is_empty(), Kernel.nice.is_empty())
    == (favored == "ffmpeg", favored != "ffmpeg")
}

test "no session is lowered while the log can't be written, and a refusal is logged" {
  is_refused = each(false, true)
  Fs.files[log_file] = []
  if is_refused { Kernel.refuses = true } else { Fs.denied = [log_file] }
  watch_sessions(() => run_programs([work_in_own_session, rival_py], 1m))
  expect changes().is_empty() and has_logged("Couldn't finish lowering the session") == is_refused
}

// Runs tiles.sh, its job and a rival until their session has been lowered by this many steps.
fn lower_session_of_tiles_sh(steps: Int) -> List<Program> {
  var programs: List<Program> = [tiles_sh, work_under_tiles_sh, rival_py]
  while changes().size < steps { continue_programs(edit programs, 1s) }
  programs
}

table Arrival | words: Str {
  window      | "sh tiles.sh (pid 40) is in it, and it's known to launch interactive programs"
  protection  | "sh tiles.sh (pid 40) is in it, and it is, starts or was started by work.py"
  other_user  | "gnucash (pid 43) is in it, and it isn't yours"
  terminal    | "it has a controlling terminal"
}

test "a session is put back at the first look that finds it held back, even with no log" {
  (arrival, is_log_stuck) = (each(Arrival.all), each(false, true))
  Kernel.session_nice[2] = 3
  watch_sessions(() => {
    var programs = lower_session_of_tiles_sh(2)
    if is_log_stuck { Fs.denied = [log_file] }
    viewer = Program { ..gnucash, pid: 43, parent: 40, session: 2, is_busy: false }
    match arrival {
      :window => programs.push(viewer)
      :protection => protection.protect(["work.py"])
      :other_user => programs.push(Program { ..viewer, user: 1001 })
      :terminal => programs[0].has_terminal = true
    }

    continue_for_a_look(edit programs)
    expect Kernel.session_nice[2] == 3 and Log.lines.size == if is_log_stuck { 1 } else { 0 }
    Fs.denied = []
    continue_programs(edit programs, 2m)
  })

  expect changes() == [(2, 8), (2, 13), (2, 3)]
  expect times_logged("work.py (pid 41) back from nice 13 to 3: {arrival.words}") == 1
  expect Console.print.calls.size == decisions().size
}

test "a session is put back once nothing in it has been busy for three looks in a row" {
  watch_sessions(() => {
    var programs = lower_session_of_tiles_sh(1)
    for is_busy in [false, false, true] {
      programs[1].is_busy = is_busy
      continue_for_a_look(edit programs)
    }

    end(41, edit programs)
    for nice in [5, 5, 0] {
      continue_for_a_look(edit programs)
      expect Kernel.session_nice[2] == nice
    }
  })

  expect has_logged("back from nice 5 to 0: nothing in it has been busy for three looks.")
}

test "a session is put back if a look fails, since there's no telling what's in it" {
  watch_sessions(() => {
    var programs = lower_session_of_tiles_sh(1)
    if each(false, true) { Fs.denied = [list_file] } else { Kernel.sockets = none }
    continue_programs(edit programs, 6s)
    expect Kernel.session_nice[2] == 0 and has_logged("back from nice 5 to 0: a look failed")
  })
}

test "a session is put back if autogroups are turned off" {
  watch_sessions(() => {
    var programs = lower_session_of_tiles_sh(1)
    set_autogroups(false)
    continue_for_a_look(edit programs)
    expect Kernel.session_nice[2] == 0
  })
}

test "a refused putting back is tried at each look, even once its reason has gone" {
  watch_sessions(() => {
    var programs = lower_session_of_tiles_sh(1)
    Kernel.refuses = true
    programs[0].has_terminal = true
    continue_for_a_look(edit programs)
    programs[0].has_terminal = false
    continue_programs(edit programs, 1m)
    expect times_logged("Couldn't put the session") == 1 and times_logged("Lowering") == 1
    Kernel.refuses = false
    continue_for_a_look(edit programs)
    expect changes() == [(2, 5), (2, 0)]
  })
}

test "a session's value that someone else has set is theirs, and a later step goes back to it" {
  theirs = each(0, 12)
  watch_sessions(() => {
    var programs = lower_session_of_tiles_sh(1)
    Kernel.session_nice[2] = theirs
    continue_programs(edit programs, 50s)
  })

  expect changes() == [(2, 5), (2, theirs + 5), (2, theirs)]
  expect times_logged("Leaving the session of python3 work.py (pid 41) at nice {theirs}") == 1
}

test "a session's value stays someone else's if they then set it to the watcher's" {
  watch_sessions(() => {
    var programs = lower_session_of_tiles_sh(1)
    for nice in [12, 5] {
      Kernel.session_nice[2] = nice
      continue_for_a_look(edit programs)
    }
  })

  expect Kernel.session_nice[2] == 5
}

test "a session that has ended leaves the record, and nothing passes to one that has its pids" {
  watch_sessions(() => {
    var programs = lower_session_of_tiles_sh(1)
    Kernel.session_nice[3] = 5
    for at in 0..2 {
      programs[at] = Program { ..programs[at], session: 3, start_time: 900 }
    }

    continue_for_a_look(edit programs)
    expect not Fs.files.has(sessions_file)
  })

  expect changes() == [(2, 5)]
}

fn four_sessions() -> List<Program> {
  [2, 3, 4, 5].map(session => Program { ..work_py, pid: 40 + session, session }) + [rival_py]
}

fn four_values() -> List<Int> {
  [2, 3, 4, 5].map(session => Int(Kernel.session_nice[session]))
}

// Stops the watcher once all four are at 5, and returns what it had saved by then.
fn lower_four_sessions() -> List<u8> {
  watch_sessions(() => {
    var programs = four_sessions()
    while changes().size < 4 { continue_programs(edit programs, 1s) }
    continue_programs(edit programs, 1s)
    Fs.files["/kept"] = Fs.files[sessions_file]
    expect four_values() == [5, 5, 5, 5]
  })

  Fs.files["/kept"]
}

test "all of the sessions are put back before the watcher stops, though they have to take turns" {
  _ = lower_four_sessions()
  expect four_values() == [0, 0, 0, 0] and not Fs.files.has(sessions_file)
  expect Kernel.set_session.calls.any(call => call.result == :too_soon)
}

// Leaves the machine as if the watcher had been killed, and one session then changed by hand.
fn leave_four_lowered() {
  Fs.files[sessions_file] = lower_four_sessions()
  for session, nice in [5, 5, 5, 12] { Kernel.session_nice[2 + session] = nice }
}

test "after a kill, the next watcher puts back what's still its own, unless it's a dry run" {
  leave_four_lowered()
  settings = Settings { ..usual(), lowers_sessions: each(false, true) }
  watch_with(Settings { ..settings, is_dry_run: true }, () => run_programs(four_sessions(), 10s))
  expect four_values() == [5, 5, 5, 12]
  watch_with(settings, () => {
    run_programs(four_sessions(), 2s)
    expect four_values() == [0, 0, 0, 12] and times_logged("an earlier watcher left it") == 3
  })
}

test "after a kill, the next watcher puts sessions back even if it can't log, or can't go on" {
  leave_four_lowered()
  if each(false, true) {
    Fs.denied = [log_file]
    watch_during(() => run_programs(four_sessions(), 2s))
  } else {
    Fs.files[each(history_file, marks_file)] = "\{".bytes
    expect run(usual()) fails error.Error { .. }
  }

  expect four_values() == [0, 0, 0, 12]
}

test "after a kill, later watchers keep trying to put sessions back, with or without autogroups" {
  leave_four_lowered()
  set_autogroups(each(true, false))
  Kernel.refuses = true
  watch_during(() => run_programs(four_sessions(), 10s))
  watch_during(() => {
    var programs = four_sessions()
    continue_programs(edit programs, 10s)
    Kernel.refuses = false
    continue_for_a_look(edit programs)
    expect four_values() == [0, 0, 0, 12]
  })
}

test "no session is put back after a reboot, when other sessions have those numbers" {
  leave_four_lowered()
  Fs.files[boot_file] = "e40066bf\n".bytes
  watch_sessions(() => run_programs(four_sessions(), 10s))
  expect four_values() == [5, 5, 5, 12]
}

test "a damaged record of sessions stops the watcher, and is kept" {
  Fs.files[sessions_file] = "\{".bytes
  expect run(usual()) fails error.Error { .. }
  watch_with(Settings { ..usual(), is_dry_run: true }, () => run_programs([ffmpeg], 2s))
  expect Fs.files[sessions_file] == "\{"
}

test "whenever the watcher is killed, and whatever fails, every session goes back to what it was" {
  settings = Settings { ..with_sessions(), interval: 1s, patience: 1000 }
  programs = [work_in_own_session, Program { ..work_py, pid: 42, session: 3 }, rival_py]
  Kernel.session_nice[2] = 3
  boot_if_off()
  simulate(
    () => tasks.cancel_when(
      () => sim.with_crashes(() => {
        run(settings) catch _ {}
      }),
      () => for tick in 0..50 {
        for program in programs {
          publish(Program {
            ..program,
            has_terminal: program.pid == 42 and tick >= 40,
            running_ms: 83 * tick,
            waiting_ms: 167 * tick,
          })
        }

        _ = tasks.sleep(250ms)
      },
    )
  )

  watch_during(() => { _ = tasks.sleep(3s) })
  expect [1, 2, 3].map(session => Kernel.session_nice[session]) == [0, 3, 0]
  expect Kernel.nice.is_empty()
}

const encode_name = "python3.11 encode.py"
const viewer_line = "gnucash: launches interactive programs"
const encode_launches = "python3.11 encode.py: launches interactive programs"

fn tiles_py_line(background: Int, runs: Int) -> Text {
  "python3.11 tiles.py: background work in {background} of "
    + runs.with_noun("recent run", "recent runs")
}

fn learn_of_encode_and_tiles() {
  protection.protect(["rival.py"])
  Fs.files[history_file] = (
    `{"commands":{"python3.11 encode.py":{"launches_interactive":true},`
      + `"python3.11 tiles.py":{"runs":["background","background"]}}}`
  ).bytes
}

test "a running watcher judges a forgotten command's next run like a first one" {
  learn_of_encode_and_tiles()
  watch_during(() => {
    run_programs([encode_py, rival_py], 2m)
    run_programs([rival_py], 10s)
    expect Kernel.nice.is_empty()
    _ = forgetting.forget(encode_name)
    run_programs([next_encode_py, rival_py], 1m)
  })

  expect Kernel.nice == Map.of_pairs([(71, 5)]) and has_logged(" 0 for no earlier runs.")
}

test "forgotten runs count neither for a command nor against it, and its next is learned as usual" {
  run = each(`"background"`, `"other"`)
  runs = List.filled(5, run).join(",")
  Fs.files[history_file] = (`{"commands":{"python3.11 tiles.py":{"runs":[` + runs + "]}}}").bytes
  protection.protect(["rival.py"])
  is_watching = each(true, false)
  if not is_watching { _ = forgetting.forget("python3.11 tiles.py") }
  watch_during(() => {
    run_programs([rival_py], 7s)
    if is_watching { _ = forgetting.forget("python3.11 tiles.py") }
    run_programs([tiles_py, rival_py], 1m)
    run_programs([rival_py], 10s)
  })

  expect Kernel.nice.get(80) == 5 and has_logged(" 0 for no earlier runs.")
  expect history_lines() == [tiles_py_line(1, 1)]
}

test "what's forgotten doesn't come back when the watcher saves, or is stopped at once" {
  learn_of_encode_and_tiles()
  is_stopped = each(false, true)
  watch_during(() => {
    run_programs([tiles_py], 42s)
    _ = forgetting.forget(encode_name)
    expect history_lines() == [tiles_py_line(2, 2)]
    if not is_stopped { run_programs([], 10s) }
  })

  watch_during(() => run_programs([], 10s))
  expect history_lines() == [if is_stopped { tiles_py_line(2, 2) } else { tiles_py_line(3, 3) }]
  expect not Fs.files[history_file].contains("encode.py") and not Fs.files.has(forgotten_file)
}

const encode_viewer = Program { ..gnucash, pid: 75, parent: 70, is_busy: false }

test "a forgotten command can be found to be a launcher again, even by the very next look" {
  learn_of_encode_and_tiles()
  watch_during(() => {
    run_programs([rival_py], 7s)
    _ = forgetting.forget(encode_name)
    run_programs([encode_py, encode_viewer, rival_py], 5s)
    run_programs([encode_py, rival_py], 2m)
  })

  expect history_lines() == [viewer_line, encode_launches, tiles_py_line(2, 2)]
  watch_during(() => run_programs([next_encode_py, rival_py], 2m))
  expect history_lines() == [viewer_line, encode_launches, tiles_py_line(2, 2)]
    and Kernel.nice.is_empty()
}

test "nothing is demoted until the watcher has been able to follow a forget" {
  learn_of_encode_and_tiles()
  watch_during(() => {
    run_programs([rival_py], 7s)
    _ = forgetting.forget("python3.11 tiles.py")
    Fs.denied = [each(forgotten_file, history_file, marks_file)]
    var programs: List<Program> = [tiles_py, rival_py]
    continue_programs(edit programs, 2m)
    expect Kernel.nice.is_empty() and Log.lines.size == 1
    Fs.denied = []
    continue_programs(edit programs, 1m)
  })

  expect Kernel.nice.get(80) == 5 and has_logged(" 0 for no earlier runs.")
  expect history_lines() == [encode_launches]
}

test "whenever the watcher is killed, and whatever fails, just what was forgotten stays forgotten" {
  Fs.files[history_file] = `{"commands":{"a":{},"b":{},"c":{}}}`.bytes
  boot_if_off()
  var forgotten = List<Text>()
  simulate(
    () => tasks.cancel_when_with(
      edit forgotten,
      () => sim.with_crashes(() => {
        run(Settings { ..usual(), interval: 1s }) catch _ {}
      }),
      done => for at, command in ["a", "b"] {
        // This gives the watcher something to save meanwhile.
        publish(Program { pid: 40 + at, name: "menu{at}" })
        publish(Program { ..gnucash, pid: 50 + at, parent: 40 + at })
        _ = tasks.sleep(1s)
        _ = forgetting.forget(command) catch _ { continue }
        done.push(command)
        _ = tasks.sleep(1s)
      },
    )
  )

  watch_during(() => { _ = tasks.sleep(3s) })
  commands = forgetting.load_history().commands
  expect commands.has("c") and forgotten.all(command => not commands.has(command))
}

type Timing = while_watching | before_a_restart | while_stopped

// Forgets encode.py between two parts of a story.
fn forget_between(timing: Timing, before: concurrent fn(), after: concurrent fn()) {
  watch_during(() => {
    before()
    if timing is not :while_stopped { _ = forgetting.forget(encode_name) }
    if timing is :while_watching {
      after()
    } else if timing is :before_a_restart {
      _ = tasks.sleep(5s)
    }
  })

  if timing is :while_stopped { _ = forgetting.forget(encode_name) }
  if timing is not :while_watching { watch_during(after) }
}

test "a run from before a forget isn't learned, however soon or late it ends" {
  learn_of_encode_and_tiles()
  remaining = each(0s, 1m)
  forget_between(
    each(Timing.all),
    () => run_programs([encode_py], 42s),
    () => {
      run_programs([encode_py], remaining)
      run_programs([], 10s)
      expect history_lines() == [tiles_py_line(2, 2)]
      run_programs([next_encode_py], 40s)
      run_programs([], 10s)
    },
  )

  expect history_lines()[0] == "{encode_name}: background work in 1 of 1 recent run"
}

test "what a forgotten run had launched stays spared, and doesn't make it a launcher again" {
  protection.protect(["rival.py", "payroll"])
  shell = Program { pid: 74, name: "sh", parent: 70, is_busy: false }
  child = Program { ..each(gnucash, payroll), pid: 75, parent: 74, is_busy: true }
  earlier: List<Program> = [encode_py, shell, child]
  left = earlier[each(0, 1, 2)..]
  forget_between(
    each(Timing.all),
    () => run_programs(earlier, 7s),
    () => { run_programs(left + [next_encode_py, rival_py], 1m) },
  )

  if child.has_window {
    expect Kernel.nice == Map.of_pairs([(71, 5)]) and has_logged(" 0 for no earlier runs.")
    expect history_lines() == [viewer_line, "sh: launches interactive programs"]
  } else {
    expect Kernel.nice.is_empty()
    expect history_lines()
      == [encode_name, "sh"].map(name => "{name}: no earlier runs; has started payroll")
  }
}

test "a program that a forgotten run turns into, before or after, doesn't bring its line back" {
  (before, after) = each(
    (Program { ..gnucash, pid: 70 }, Program { ..gnucash, pid: 70 }),
    (encode_py, Program { ..ffmpeg, pid: 70 }),
  )
  forget_between(
    each(Timing.all),
    () => {
      run_programs([encode_py, encode_viewer], 5s)
      run_programs([before], 7s)
    },
    () => run_programs([after], 10s),
  )
  expect history_lines() == [viewer_line]
}

test "a window that a forgotten run's child only opens afterwards is learned" {
  learn_of_encode_and_tiles()
  helper = Program { ..encode_viewer, has_window: false }
  viewer = Program { ..encode_viewer, pid: each(75, 76) }
  forget_between(
    each(Timing.all),
    () => run_programs([encode_py, helper], 7s),
    () => { run_programs([encode_py, viewer], 10s) },
  )

  expect history_lines() == [viewer_line, encode_launches, tiles_py_line(2, 2)]
}

test "a run that an older process begins after a forget, by an exec, is learned" {
  learn_of_encode_and_tiles()
  child = Program { pid: 71, name: "nice", parent: 70, is_busy: false }
  forget_between(
    :while_watching,
    () => run_programs([encode_py, child], 7s),
    () => {
      run_programs([next_encode_py], 45s)
      run_programs([], 10s)
    },
  )

  expect history_lines()[0] == "{encode_name}: background work in 1 of 1 recent run"
}

test "what a forgotten command left running is still covered if the command is then protected" {
  learn_of_encode_and_tiles()
  forget_between(
    each(Timing.all),
    () => run_programs([encode_py, Program { ..work_py, parent: 70 }], 7s),
    () => {
      protection.protect(["encode.py"])
      run_programs([work_py, rival_py], 2m)
    },
  )
  expect Kernel.nice.is_empty() and has_logged("was started by encode.py")
}

// The history's other lines, and the reasons for which processes were spared, after these looks.
fn outcome_of(earlier: Glimpses, later: Glimpses, forgets: Bool) -> List<Text> {
  io.remove_tree("/home/clerk/.local")
  Fs.files[history_file] = `{"commands":{"make":{}}}`.bytes
  watch_hastily(() => {
    show(earlier)
    if forgets { _ = forgetting.forget("make") }
    show(later)
    set_to_work(later.last() else [])
  })

  history_lines().filter(line => not line.starts_with("make:"))
    + reasons_to_spare().filter(line => not line.starts_with("Leaving make "))
}

test "whatever it sees, forgetting one command changes nothing for the others" (
  earlier: Glimpses,
  later: Glimpses,
) {
  sim.set_max_delay(0ms)  // Whether a run was long enough to count depends on the exact times.
  protection.protect(["payroll"])
  expect outcome_of(earlier, later, forgets: true) == outcome_of(earlier, later, forgets: false)
}

test "whatever it has seen, a command stays forgotten while nothing new happens" (
  earlier: Glimpses,
  latest: Glimpse,
  is_restarted: Bool,
  is_listed: Bool,
) {
  protection.protect(["payroll"])
  Fs.files[history_file] = `{"commands":{"make":{}}}`.bytes
  watch_hastily(() => {
    show(earlier + [latest])
    if not is_listed { protection.unprotect("payroll") }
    Fs.files["/kept"] = forgetting.forget("make").join("").bytes
    protection.protect(["payroll"])
    if not is_restarted { show([latest, latest, []]) }
  })

  if is_restarted { watch_hastily(() => show([latest, latest, []])) }
  line = history_lines().first_where(line => line.starts_with("make:"))
  if Fs.files["/kept"].is_empty() {
    expect line is none
  } else {
    expect is_listed and line == "make: no earlier runs; has started payroll"
  }
}

const plot_name = "python3.11 plot.py"

test "forgetting a command while its window is open lasts, and its next run is demoted" {
  protection.protect(["rival.py"])
  forget_between(
    each(Timing.all),
    () => run_programs([Program { ..encode_py, has_window: true }], 42s),
    () => {
      run_programs([Program { ..encode_py, has_window: true }], 20s)
      run_programs([encode_py], each(0s, 10s))
      run_programs([], 10s)
      expect history_lines().is_empty()
      run_programs([next_encode_py, rival_py], 1m)
    },
  )

  expect Kernel.nice == Map.of_pairs([(71, 5)])
}

test "a window that a forgotten run itself opens afterwards is learned, whatever it was known for" {
  windowed = Program { ..encode_py, has_window: true }
  earlier: List<Program> = each([encode_py], [encode_py, encode_viewer], [windowed])
  learn_of_encode_and_tiles()
  forget_between(
    each(Timing.all),
    () => run_programs(earlier, 7s),
    () => {
      run_programs([encode_py], 10s)
      expect not history_lines().has(encode_launches)
      run_programs([windowed], 5s)
    },
  )

  expect history_lines().has(encode_launches)
}

test "forgetting a command doesn't expose a protected one that it has started" {
  protection.protect(["rival.py", "payroll.py"])
  Fs.files[history_file] = (
    `{"commands":{"python3.11 encode.py":`
      + `{"runs":["background"],"launches_interactive":true,"has_started":["payroll.py"]}}}`
  ).bytes
  forget_between(
    each(Timing.all),
    () => run_programs([encode_py, rival_py], 7s),
    () => run_programs([encode_py, next_encode_py, rival_py], 2m),
  )

  expect Kernel.nice.is_empty()
  expect history_lines() == ["{encode_name}: no earlier runs; has started payroll.py"]
}

test "whichever stage is forgotten, and whenever, each has still started the protected command" (
  chain: Chain,
  stage: u8,
  moment: u8,
  have_windows: Bool,
  is_restarted: Bool,
) {
  protection.protect(["payroll"])
  forgotten = "stage{Int(stage) % chain.size}"
  Fs.files[history_file] = (`{"commands":{"` + forgotten + `":{}}}`).bytes
  looks = looks_at(chain).map(programs => {
    programs.map(program => Program { ..program, has_window: have_windows })
  })

  at = 1 + Int(moment) % looks.size
  rest = looks[at..] + [[]]
  watch_hastily(() => {
    for programs in looks[..at] { show_programs(programs) }
    _ = forgetting.forget(forgotten)
    if not is_restarted {
      for programs in rest { show_programs(programs) }
    }
  })

  if is_restarted {
    watch_hastily(() => for programs in rest { show_programs(programs) })
  }

  expect starters_of_payroll() == List.filled_by(chain.size, number => "stage{number}")
}
