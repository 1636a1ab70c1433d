// When a job takes a step, and what the log says about it.
import sim
import tasks
import /src/fake_files { list_file, log_file }
import /src/fake_kernel { link_to }
import /src/kernel { Kernel }
import /src/process { Identity }
import /src/protection
import /src/watch_settings { Settings }
import /src/watcher {
  boot_if_off, continue_programs, decisions, publish, run, run_programs, usual, watch_during,
  watch_with,
}
import ./programs { Program, ffmpeg, gnucash }

with watcher

test "a job that crowds the accounts is demoted, and the accounts aren't" {
  watch_during(() => run_programs([ffmpeg, gnucash], 1m))
  expect decisions()
    == ["Lowering ffmpeg (pid 20) from nice 0 to 5", "Leaving gnucash (pid 30) alone"]
  expect Console.print.calls.size == 2
}

test "a job goes down in steps, and stops at the bottom" {
  watch_during(() => run_programs([ffmpeg, gnucash], 10m))
  expect Kernel.lower_thread.calls.map(call => (call.args.thread, call.args.nice))
    == [(20, 5), (20, 10), (20, 15), (20, 19)]
  expect decisions().last() == "Leaving ffmpeg (pid 20) alone"
}

test "a dry run only says what it would do" {
  watch_with(Settings { ..usual(), is_dry_run: true }, () => run_programs([ffmpeg, gnucash], 1m))
  expect decisions()[0] == "Would lower ffmpeg (pid 20) from nice 0 to 5" and Kernel.nice.is_empty()
}

test "another user's work counts as contention, and is never judged" {
  watch_during(() => run_programs([ffmpeg, Program { pid: 40, name: "qgis", user: 1001 }], 1m))
  expect decisions() == ["Lowering ffmpeg (pid 20) from nice 0 to 5"]
}

test "with --under, only that process's family is judged" {
  script = Program { pid: 40, name: "bash", is_busy: false }
  programs = [ffmpeg, script, Program { pid: 41, name: "gdalwarp", parent: 40 }]
  settings = Settings { ..usual(), under: Identity { pid: 40, start_time: 0 } }
  watch_with(settings, () => run_programs(programs, 1m))
  expect decisions() == ["Lowering gdalwarp (pid 41) from nice 0 to 5"]
}

test "a job that has the machine to itself is left alone, and that's said once" {
  watch_during(() => run_programs([ffmpeg], 10m))
  expect decisions() == ["Leaving ffmpeg (pid 20) alone for now"]
}

test "after a step, the log says again that a job is left alone" {
  watch_during(() => {
    var programs: List<Program> = [ffmpeg, Program { pid: 40, name: "qgis", user: 1001 }]
    for (is_crowded, time) in [(false, 1m), (true, 25s), (false, 2m)] {
      programs[1].is_busy = is_crowded
      continue_programs(edit programs, time)
    }
  })

  left_alone = "Leaving ffmpeg (pid 20) alone for now"
  expect decisions() == [left_alone, "Lowering ffmpeg (pid 20) from nice 0 to 5", left_alone]
}

fn run_ffmpeg_five_times() {
  for pid in 100..105 { run_programs([Program { ..ffmpeg, pid }], 38s) }
}

test "earlier runs hasten a demotion" {
  watch_during(() => {
    run_ffmpeg_five_times()
    run_programs([Program { pid: 19, name: "melt" }, ffmpeg], 44s)
  })

  expect decisions() == ["Lowering ffmpeg (pid 20) from nice 0 to 5"]
}

test "earlier runs never bring a demotion about, however crowded it is" {
  crowd = [31, 32].map(pid => Program { ..gnucash, pid, user: 0 })
  watch_during(() => {
    run_ffmpeg_five_times()
    run_programs(crowd + [Program { ..ffmpeg, is_busy: false }], 5m)
    run_programs(crowd + [Program { ..ffmpeg, pid: 21 }], 29s)
  })

  expect decisions().is_empty()
}

test "a process that runs another program just after it's judged isn't lowered" {
  _ = tasks.all(
    () => {
      _ = tasks.sleep(40s)
      while not Fs.files.has(log_file) { _ = tasks.sleep(100us) }
      Kernel.links["20/exe"] = link_to("/usr/bin/vlc")
    },
    () => watch_during(() => run_programs([ffmpeg, gnucash], 1m)),
  )
  expect decisions()[1] == "Couldn't finish lowering ffmpeg (pid 20)" and Kernel.nice.is_empty()
}

test "a demotion that has been logged is made, even if the watcher is stopped just then" {
  watch_during(() => {
    tasks.cancel_when(
      () => run_programs([ffmpeg, gnucash], 1m),
      () => {
        _ = tasks.sleep(40s)
        while not Fs.files.has(log_file) { _ = tasks.sleep(100us) }
      },
    )
  })

  expect decisions()[0] == "Lowering ffmpeg (pid 20) from nice 0 to 5" and Kernel.nice.get(20) == 5
}

test "if the system refuses a demotion, the log says so" {
  Kernel.refuses = true
  watch_during(() => run_programs([ffmpeg, gnucash], 1m))
  expect decisions()[1] == "Couldn't finish lowering ffmpeg (pid 20)"
  expect Console.print.calls.size == decisions().size
}

test "nothing is demoted while the protected list can't be read, or the log can't be written" {
  path = each(list_file, log_file)
  Fs.files[path] = []
  watch_during(() => {
    run_programs([gnucash], 10s)
    Fs.denied = [path]
    run_programs([ffmpeg, Program { ..gnucash, pid: 31 }], 5m)
    expect Kernel.nice.is_empty() and Log.lines.size == 1
    Fs.denied = []
    run_programs([Program { ..ffmpeg, pid: 21 }, gnucash], 1m)
  })

  expect Kernel.nice == Map.of_pairs([(21, 5)])
}

// Eight seconds of three busy programs, one of them protected, under a watcher with little
// patience. Unlike `run_programs`, it makes no file calls that a simulation could fail.
fn watch_short_crowd() {
  programs = [ffmpeg, gnucash, Program { pid: 40, name: "payroll" }]
  boot_if_off()
  tasks.cancel_when(
    () => {
      _ = tasks.sleep(500ms)
      run(Settings { ..usual(), interval: 1s, patience: 1000 }) catch _ {}
    },
    () => for second in 0..8 {
      for program in programs {
        publish(Program { ..program, running_ms: 333 * second, waiting_ms: 667 * second })
      }

      _ = tasks.sleep(1s)
    },
  )
}

test "however much evidence there is, each step needs three new readings" {
  protection.protect(["payroll"])
  watch_short_crowd()
  expect Kernel.lower_thread.calls.map(call => (call.args.pid, call.args.nice))
    == [(20, 5), (20, 10)]
}

test "whatever the disk does, only the job is lowered, and each step's line outlasts a power cut" {
  protection.protect(["payroll"])
  simulate(() => watch_short_crowd())

  // See `state.log_decision` for the one case in which the line is only written, and may not last.
  is_log_in_doubt = Disk.has_lost_writes() and Log.lines.any(line => line.contains("decisions.log"))
  if not is_log_in_doubt { Disk.restart(Sim.below(9)) }

  var nice = 0
  for call in Kernel.lower_thread.calls {
    expect call.args.pid == 20 and call.args.nice == nice + 5
    log = (Fs.files.get(log_file) else []).utf8_lossy()
    expect log.contains("Lowering ffmpeg (pid 20) from nice {nice} to {nice + 5}:")
    nice += 5
  }
}
