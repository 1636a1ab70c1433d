// When a whole session is lowered.
import sim
import unix
import /src/fake_files { history_file, log_file }
import /src/kernel { Kernel }
import /src/process { Identity }
import /src/protection
import /src/watch_settings { Settings }
import /src/watcher {
  changes, continue_programs, decisions, has_logged, lines_about_work, make_cgroup, run_programs,
  set_autogroups, times_logged, watch_sessions, watch_with, with_sessions,
}
import ./programs {
  Program, ffmpeg, rival_py, second_py, tiles_sh, work_in_own_session, work_under_tiles_sh,
}

with watcher

test "a job's session goes down in steps, each on new evidence, and goes back at the end" {
  sim.set_max_delay(0ms)  // The times in the log are exact.
  watch_sessions(() => {
    var programs: List<Program> = [work_in_own_session, rival_py]
    for nice in [0, 5, 10, 15, 19, 19, 19] {
      continue_programs(edit programs, 40s)
      expect Kernel.session_nice[2] == nice
    }
  })

  expect changes() == [(2, 5), (2, 10), (2, 15), (2, 19), (2, 0)] and Kernel.nice.is_empty()
  expect has_logged(
    "Lowering the session of python3 work.py (pid 41), with 1 process, from nice 0 to 5: processes "
      + "outside it waited 7.5s for a CPU in the last 15s. Evidence 100 of 100: 66 for 40s in"
  )
  expect times_logged("(pid 41) alone: it already has the lowest priority") == 1
  expect Console.print.calls.size == decisions().size
}

test "a dry run keeps proposing a session's first step" {
  settings = Settings { ..with_sessions(), is_dry_run: true }
  watch_with(settings, () => run_programs([work_in_own_session, rival_py], 100s))
  proposal = "Would lower the session of python3 work.py (pid 41), with 1 process, from nice 0 to 5"
  expect lines_about_work() == [proposal, proposal] and Kernel.set_session never called
}

test "a shell that's running a script goes along with its job, even one at nice 19" {
  Kernel.nice[41] = 19
  watch_sessions(() => run_programs([tiles_sh, work_under_tiles_sh, rival_py], 1m))
  expect lines_about_work()[0]
    == "Lowering the session of python3 work.py (pid 41), with 2 processes, from nice 0 to 5"
  expect changes() == [(2, 5), (2, 0)]
}

table Obstacle   | words: Str {
  known_launcher | "sh tiles.sh (pid 40) is in it, and it's known to launch interactive programs"
  inline_code    | "sh (pid 40) is in it, and it's known to launch interactive programs"
  protected      | "python3 backup.py (pid 43) is in it, and it is, starts or was started by backup"
  other_user     | "cat (pid 43) is in it, and it isn't yours"
  terminal       | "it has a controlling terminal"
  out_of_scope   | "cat (pid 43) is in it, and it's outside --under"
  raised         | "it was given a higher priority on purpose"
  unreadable     | "cat (pid 43) is in it, and there's no telling which scheduling group"
  watcher        | "the watcher is in it"
}

test "whatever holds a session back, it stays as it is, and the log says why once" {
  obstacle = each(Obstacle.all)
  var settings = with_sessions()
  var programs: List<Program> = [tiles_sh, work_under_tiles_sh, rival_py]
  cat = Program { pid: 43, name: "cat", is_busy: false, session: 2 }
  protection.protect(["backup.py"])
  match obstacle {
    :known_launcher =>
      Fs.files[history_file] = `{"commands":{"sh tiles.sh":{"launches_interactive":true}}}`.bytes
    :inline_code => programs[0].script = "-c\0python3 work.py; true"
    :protected => programs.push(Program { ..cat, name: "python3", script: "backup.py" })
    :other_user => programs.push(Program { ..cat, user: 1001 })
    :terminal => for at in 0..2 { programs[at].has_terminal = true }
    :out_of_scope => {
      programs.push(cat)
      settings.under = Identity { pid: 40, start_time: 0 }
    }
    :raised => Kernel.session_nice[2] = -1
    :unreadable => {
      programs.push(cat)
      Fs.denied = ["/proc/43/autogroup"]
    }
    :watcher => programs.push(Program { ..cat, pid: unix.Process.pid() })
  }

  watch_with(settings, () => run_programs(programs, 3m))
  expect Kernel.set_session never called and Kernel.nice.is_empty()
  expect times_logged("the session of") == 1
  expect has_logged("Leaving the session of python3 work.py (pid 41) alone: {obstacle.words}")
}

test "a session stays if those that wait are lower, or its value doesn't apply to the job" {
  var settings = with_sessions()
  var programs: List<Program> = [tiles_sh, work_under_tiles_sh, rival_py]
  match each(0..3) {
    0 => Kernel.session_nice[1] = 10
    1 => {
      make_cgroup("/tiles", has_cpu: true)
      programs[1].cgroups = "0::/tiles"
    }
    else => {
      set_autogroups(false)
      settings.is_dry_run = true
    }
  }

  watch_with(settings, () => run_programs(programs, 3m))
  expect Kernel.set_session never called and Kernel.nice.is_empty()
  expect not has_logged("the session of")
}

test "jobs that share a session wait for each other's evidence, and all have to gather it again" {
  watch_sessions(() => {
    var programs: List<Program> = [work_in_own_session, rival_py]
    continue_programs(edit programs, 25s)
    programs.push(second_py)
    continue_programs(edit programs, 45s)
    expect changes().is_empty() and times_logged("second.py (pid 42) is busy in it too") == 1
    continue_programs(edit programs, 5s)
    expect changes() == [(2, 5)]
    continue_programs(edit programs, 35s)
    expect changes() == [(2, 5)]
    continue_programs(edit programs, 5s)
    expect changes() == [(2, 5), (2, 10)]
  })

  expect Kernel.nice.is_empty()
}

test "a job takes a step of its own if its session is in nobody's way, or can take none" {
  (is_crowded, has_terminal, nice) = each((false, false, 0), (true, true, 0), (true, false, 19))
  Kernel.session_nice[2] = nice
  watch_sessions(() => {
    var programs: List<Program> = [
      Program { ..work_in_own_session, has_terminal },
      Program { ..rival_py, is_busy: is_crowded },
    ]
    continue_programs(edit programs, 25s)
    programs.push(second_py)
    continue_programs(edit programs, 25s)
  })

  expect Kernel.nice == Map.of_pairs([(41, 5)]) and Kernel.set_session never called
}

test "there's one demotion at a look, for the most convincing job, whichever kind it is" {
  favored = each("python3 work.py", "ffmpeg")
  Fs.files[history_file] = (`{"commands":{"` + favored + `":{"runs":["background"]}}}`).bytes
  watch_sessions(() => run_programs([work_in_own_session, ffmpeg, rival_py], 55s))
  expect (changes().is_empty(), Kernel.nice.is_empty())
    == (favored == "ffmpeg", favored != "ffmpeg")
}

test "no session is lowered while the log can't be written, and a refusal is logged" {
  is_refused = each(false, true)
  Fs.files[log_file] = []
  if is_refused { Kernel.refuses = true } else { Fs.denied = [log_file] }
  watch_sessions(() => run_programs([work_in_own_session, rival_py], 1m))
  expect changes().is_empty() and has_logged("Couldn't finish lowering the session") == is_refused
}
