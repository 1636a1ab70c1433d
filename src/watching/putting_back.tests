// When a lowered session is put back, by the watcher that lowered it or by the next.
import error
import sim
import tasks
import /src/fake_files { boot_file, history_file, list_file, log_file, marks_file, sessions_file }
import /src/kernel { Kernel }
import /src/protection
import /src/watch_settings { Settings }
import /src/watcher {
  boot_if_off, changes, continue_for_a_look, continue_programs, decisions, end, has_logged, publish,
  run, run_programs, set_autogroups, times_logged, usual, watch_during, watch_sessions, watch_with,
  with_sessions,
}
import ./programs {
  Program, ffmpeg, gnucash, rival_py, tiles_sh, work_in_own_session, work_py, work_under_tiles_sh,
}

with watcher

// Runs tiles.sh, its job and a rival until their session has been lowered by this many steps.
fn lower_session_of_tiles_sh(steps: Int) -> List<Program> {
  var programs: List<Program> = [tiles_sh, work_under_tiles_sh, rival_py]
  while changes().size < steps { continue_programs(edit programs, 1s) }
  programs
}

table Arrival | words: Str {
  window      | "sh tiles.sh (pid 40) is in it, and it's known to launch interactive programs"
  protection  | "sh tiles.sh (pid 40) is in it, and it is, starts or was started by work.py"
  other_user  | "gnucash (pid 43) is in it, and it isn't yours"
  terminal    | "it has a controlling terminal"
}

test "a session is put back at the first look that finds it held back, even with no log" {
  (arrival, is_log_stuck) = (each(Arrival.all), each(false, true))
  Kernel.session_nice[2] = 3
  watch_sessions(() => {
    var programs = lower_session_of_tiles_sh(2)
    if is_log_stuck { Fs.denied = [log_file] }
    viewer = Program { ..gnucash, pid: 43, parent: 40, session: 2, is_busy: false }
    match arrival {
      :window => programs.push(viewer)
      :protection => protection.protect(["work.py"])
      :other_user => programs.push(Program { ..viewer, user: 1001 })
      :terminal => programs[0].has_terminal = true
    }

    continue_for_a_look(edit programs)
    expect Kernel.session_nice[2] == 3 and Log.lines.size == if is_log_stuck { 1 } else { 0 }
    Fs.denied = []
    continue_programs(edit programs, 2m)
  })

  expect changes() == [(2, 8), (2, 13), (2, 3)]
  expect times_logged("work.py (pid 41) back from nice 13 to 3: {arrival.words}") == 1
  expect Console.print.calls.size == decisions().size
}

test "a session is put back once nothing in it has been busy for three looks in a row" {
  watch_sessions(() => {
    var programs = lower_session_of_tiles_sh(1)
    for is_busy in [false, false, true] {
      programs[1].is_busy = is_busy
      continue_for_a_look(edit programs)
    }

    end(41, edit programs)
    for nice in [5, 5, 0] {
      continue_for_a_look(edit programs)
      expect Kernel.session_nice[2] == nice
    }
  })

  expect has_logged("back from nice 5 to 0: nothing in it has been busy for three looks.")
}

test "a session is put back if a look fails, since there's no telling what's in it" {
  watch_sessions(() => {
    var programs = lower_session_of_tiles_sh(1)
    if each(false, true) { Fs.denied = [list_file] } else { Kernel.sockets = none }
    continue_programs(edit programs, 6s)
    expect Kernel.session_nice[2] == 0 and has_logged("back from nice 5 to 0: a look failed")
  })
}

test "a session is put back if autogroups are turned off" {
  watch_sessions(() => {
    var programs = lower_session_of_tiles_sh(1)
    set_autogroups(false)
    continue_for_a_look(edit programs)
    expect Kernel.session_nice[2] == 0
  })
}

test "a refused putting back is tried at each look, even once its reason has gone" {
  watch_sessions(() => {
    var programs = lower_session_of_tiles_sh(1)
    Kernel.refuses = true
    programs[0].has_terminal = true
    continue_for_a_look(edit programs)
    programs[0].has_terminal = false
    continue_programs(edit programs, 1m)
    expect times_logged("Couldn't put the session") == 1 and times_logged("Lowering") == 1
    Kernel.refuses = false
    continue_for_a_look(edit programs)
    expect changes() == [(2, 5), (2, 0)]
  })
}

test "a session's value that someone else has set is theirs, and a later step goes back to it" {
  theirs = each(0, 12)
  watch_sessions(() => {
    var programs = lower_session_of_tiles_sh(1)
    Kernel.session_nice[2] = theirs
    continue_programs(edit programs, 50s)
  })

  expect changes() == [(2, 5), (2, theirs + 5), (2, theirs)]
  expect times_logged("Leaving the session of python3 work.py (pid 41) at nice {theirs}") == 1
}

test "a session's value stays someone else's if they then set it to the watcher's" {
  watch_sessions(() => {
    var programs = lower_session_of_tiles_sh(1)
    for nice in [12, 5] {
      Kernel.session_nice[2] = nice
      continue_for_a_look(edit programs)
    }
  })

  expect Kernel.session_nice[2] == 5
}

test "a session that has ended leaves the record, and nothing passes to one that has its pids" {
  watch_sessions(() => {
    var programs = lower_session_of_tiles_sh(1)
    Kernel.session_nice[3] = 5
    for at in 0..2 {
      programs[at] = Program { ..programs[at], session: 3, start_time: 900 }
    }

    continue_for_a_look(edit programs)
    expect not Fs.files.has(sessions_file)
  })

  expect changes() == [(2, 5)]
}

fn four_sessions() -> List<Program> {
  [2, 3, 4, 5].map(session => Program { ..work_py, pid: 40 + session, session }) + [rival_py]
}

fn four_values() -> List<Int> {
  [2, 3, 4, 5].map(session => Int(Kernel.session_nice[session]))
}

// Stops the watcher once all four are at 5, and returns what it had saved by then.
fn lower_four_sessions() -> List<u8> {
  watch_sessions(() => {
    var programs = four_sessions()
    while changes().size < 4 { continue_programs(edit programs, 1s) }
    continue_programs(edit programs, 1s)
    Fs.files["/kept"] = Fs.files[sessions_file]
    expect four_values() == [5, 5, 5, 5]
  })

  Fs.files["/kept"]
}

test "all of the sessions are put back before the watcher stops, though they have to take turns" {
  _ = lower_four_sessions()
  expect four_values() == [0, 0, 0, 0] and not Fs.files.has(sessions_file)
  expect Kernel.set_session.calls.any(call => call.result == :too_soon)
}

// Leaves the machine as if the watcher had been killed, and one session then changed by hand.
fn leave_four_lowered() {
  Fs.files[sessions_file] = lower_four_sessions()
  for session, nice in [5, 5, 5, 12] { Kernel.session_nice[2 + session] = nice }
}

test "after a kill, the next watcher puts back what's still its own, unless it's a dry run" {
  leave_four_lowered()
  settings = Settings { ..usual(), lowers_sessions: each(false, true) }
  watch_with(Settings { ..settings, is_dry_run: true }, () => run_programs(four_sessions(), 10s))
  expect four_values() == [5, 5, 5, 12]
  watch_with(settings, () => {
    run_programs(four_sessions(), 2s)
    expect four_values() == [0, 0, 0, 12] and times_logged("an earlier watcher left it") == 3
  })
}

test "after a kill, the next watcher puts sessions back even if it can't log, or can't go on" {
  leave_four_lowered()
  if each(false, true) {
    Fs.denied = [log_file]
    watch_during(() => run_programs(four_sessions(), 2s))
  } else {
    Fs.files[each(history_file, marks_file)] = "\{".bytes
    expect run(usual()) fails error.Error { .. }
  }

  expect four_values() == [0, 0, 0, 12]
}

test "after a kill, later watchers keep trying to put sessions back, with or without autogroups" {
  leave_four_lowered()
  set_autogroups(each(true, false))
  Kernel.refuses = true
  watch_during(() => run_programs(four_sessions(), 10s))
  watch_during(() => {
    var programs = four_sessions()
    continue_programs(edit programs, 10s)
    Kernel.refuses = false
    continue_for_a_look(edit programs)
    expect four_values() == [0, 0, 0, 12]
  })
}

test "no session is put back after a reboot, when other sessions have those numbers" {
  leave_four_lowered()
  Fs.files[boot_file] = "e40066bf\n".bytes
  watch_sessions(() => run_programs(four_sessions(), 10s))
  expect four_values() == [5, 5, 5, 12]
}

test "a damaged record of sessions stops the watcher, and is kept" {
  Fs.files[sessions_file] = "\{".bytes
  expect run(usual()) fails error.Error { .. }
  watch_with(Settings { ..usual(), is_dry_run: true }, () => run_programs([ffmpeg], 2s))
  expect Fs.files[sessions_file] == "\{"
}

test "whenever the watcher is killed, and whatever fails, every session goes back to what it was" {
  settings = Settings { ..with_sessions(), interval: 1s, patience: 1000 }
  programs = [work_in_own_session, Program { ..work_py, pid: 42, session: 3 }, rival_py]
  Kernel.session_nice[2] = 3
  boot_if_off()
  simulate(
    () => tasks.cancel_when(
      () => sim.with_crashes(() => {
        run(settings) catch _ {}
      }),
      () => for tick in 0..50 {
        for program in programs {
          publish(Program {
            ..program,
            has_terminal: program.pid == 42 and tick >= 40,
            running_ms: 83 * tick,
            waiting_ms: 167 * tick,
          })
        }

        _ = tasks.sleep(250ms)
      },
    )
  )

  watch_during(() => { _ = tasks.sleep(3s) })
  expect [1, 2, 3].map(session => Kernel.session_nice[session]) == [0, 3, 0]
  expect Kernel.nice.is_empty()
}
