// What a watcher saves, and what the next one makes of it.
import error
import io
import sim
import tasks
import /src/fake_files { boot_file, history_file, log_file, marks_file }
import /src/forgetting
import /src/kernel { Kernel }
import /src/protection
import /src/state
import /src/watch_settings { Settings }
import /src/watcher {
  boot_if_off, continue_programs, decisions, has_logged, publish, reasons_to_spare, run,
  run_programs, usual, watch_during, watch_hastily,
}
import ./drawn { Glimpse, Glimpses, set_to_work, show }
import ./programs { Program, ffmpeg, gnucash, payroll, payroll_py, rival_py, work_py }

with watcher

test "a second watcher refuses to start" {
  _lock = state.lock()
  expect run(usual()) fails error.Error { .. }
}

test "a damaged history or record of processes stops the watcher, and is kept" {
  path = each(history_file, marks_file)
  Fs.files[path] = "\{".bytes
  expect run(usual()) fails error.Error { .. }
  expect Fs.files[path] == "\{"
}

test "what's kept about a process goes when it ends, and an uneventful look writes nothing" {
  parent = Program { ..payroll_py, pid: 4040, is_busy: false }
  child = Program { ..work_py, pid: 4141, parent: 4040, is_busy: false }
  watch_during(() => {
    run_programs([parent, child], 3s)
    expect Fs.files[marks_file].contains("4040")
    run_programs([Program { ..child, parent: 1 }], 5s)
    expect Fs.files[marks_file].contains("4141") and not Fs.files[marks_file].contains("4040")
  })

  Fs.files[marks_file].push('\n')  // Saving it again would drop this.
  watch_during(() => { _ = tasks.sleep(1m) })
  expect Fs.files[marks_file].ends_with("\n")
}

test "if the history or the marks can't be saved, the other is, and decisions are still printed" {
  (stuck, other) = each((history_file, marks_file), (marks_file, history_file))
  watch_during(() => {
    var programs: List<Program> = [ffmpeg, gnucash]
    continue_programs(edit programs, 3s)
    Fs.files[other] = []
    _ = Fs.files.swap_remove(stuck)
    Fs.files["{stuck}/in the way"] = []
    programs.extend([Program { ..payroll, pid: 70 }, Program { ..gnucash, pid: 71, parent: 70 }])
    continue_programs(edit programs, 1m)
  })

  expect Fs.files[other].contains("payroll") and Log.lines.size == 1
  expect Kernel.nice.has(20) and Console.print.calls.size == decisions().size
}

test "a launcher is saved even while a demotion is stuck at a log that can't be written" {
  Fs.files[log_file] = []
  Fs.denied = [log_file]
  menu = Program { pid: 40, name: "menu", is_busy: false }
  viewer = Program { ..gnucash, pid: 41, parent: 40, is_busy: false }
  watch_during(() => {
    _ = tasks.all(
      () => run_programs([ffmpeg, gnucash], 2m),
      () => {
        _ = tasks.sleep(90s)
        for program in [menu, viewer] { publish(program) }
      },
    )
  })

  expect state.load_history().of("menu").launches_interactive and Kernel.nice.is_empty()
}

fn watch_payroll_start_work() {
  watch_during(() => {
    run_programs([payroll_py, Program { ..work_py, parent: 40 }, rival_py], 3s)
    run_programs([work_py, rival_py], 5s)
  })
}

test "what a protected command left running is still protected after a restart" {
  protection.protect(["rival.py", "payroll.py"])
  watch_payroll_start_work()
  watch_during(() => run_programs([work_py, rival_py], 2m))
  expect Kernel.nice.is_empty()
  expect has_logged("work.py (pid 41) alone: it is, starts or was started by payroll.py")

  protection.unprotect("payroll.py")
  watch_during(() => run_programs([work_py, rival_py], 1m))
  expect Kernel.nice == Map.of_pairs([(41, 5)])
}

test "a program that has closed its window is still interactive after a restart" {
  protection.protect(["rival.py"])
  watch_during(() => run_programs([Program { ..work_py, has_window: true }, rival_py], 3s))
  _ = forgetting.forget("python3 work.py")  // So only the process's own mark can spare it.
  watch_during(() => {
    run_programs([work_py, rival_py], 2m)
    expect Kernel.nice.is_empty() and has_logged("work.py (pid 41) alone: it's an interactive")
    run_programs([Program { ..work_py, pid: 42 }, rival_py], 70s)
  })

  expect Kernel.nice == Map.of_pairs([(42, 5)])
}

test "no saved mark passes to another process with the same pid, even after a reboot" {
  protection.protect(["rival.py", "payroll.py"])
  watch_payroll_start_work()
  has_rebooted = each(false, true)
  if has_rebooted { Fs.files[boot_file] = "e40066bf\n".bytes }
  unrelated = Program { ..work_py, start_time: if has_rebooted { 0 } else { 900 } }
  watch_during(() => run_programs([unrelated, rival_py], 1m))
  expect Kernel.nice == Map.of_pairs([(41, 5)])
}

test "whatever it has seen, a restart changes nobody's reason to be left alone" (
  earlier: Glimpses,
  at_restart: Glimpse,
  later: Glimpses,
) {
  protection.protect(["payroll"])
  (before, after) = (earlier + [at_restart], [at_restart] + later)
  last = later.last() else at_restart
  watch_hastily(() => {
    show(before + after)
    set_to_work(last)
  })

  unbroken = reasons_to_spare()
  io.remove_tree("/home/clerk/.local")
  watch_hastily(() => show(before))
  watch_hastily(() => {
    show(after)
    set_to_work(last)
  })

  expect reasons_to_spare() == unbroken
}

test "whenever the watcher is killed, and whatever the disk does, a spared job stays spared" {
  protection.protect(["rival.py", "payroll.py"])
  boot_if_off()
  publish(payroll_py)
  simulate(
    () => tasks.cancel_when(
      () => sim.with_crashes(() => {
        run(Settings { ..usual(), interval: 1s, patience: 1000 }) catch _ {}
      }),
      () => for second in 0..12 {
        _ = tasks.sleep(500ms)
        is_orphan = has_logged("work.py (pid 41) alone")
        for program in [Program { ..work_py, parent: if is_orphan { 1 } else { 40 } }, rival_py] {
          publish(Program { ..program, running_ms: 500 * second, waiting_ms: 500 * second })
        }

        _ = tasks.sleep(500ms)
      },
    )
  )

  expect Kernel.nice.is_empty()
}
