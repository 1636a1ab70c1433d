// A command that has had a window, or has launched one, is left alone on its later runs.
import /src/kernel { Kernel }
import /src/protection
import /src/watcher {
  changes, decisions, has_logged, history_lines, run_programs, usual, watch_during, watch_with,
  with_sessions,
}
import ./programs { Program, ffmpeg, gnucash, next_plot_py, plot_py, rival_py }

with watcher

test "a launcher is remembered by the next watcher" {
  viewer = Program { ..gnucash, parent: 20, is_busy: false }
  watch_during(() => run_programs([ffmpeg, viewer], 10s))
  watch_during(() => run_programs([Program { ..ffmpeg, pid: 21 }, gnucash], 5m))
  expect decisions() == ["Leaving ffmpeg (pid 21) alone", "Leaving gnucash (pid 30) alone"]
}

const plot_window = Program { ..plot_py, is_busy: false, has_window: true }
const plot_launches = "python3.11 plot.py: launches interactive programs"

test "a command that has been seen with a window isn't demoted on its next run, nor is its session" {
  (is_restarted, has_own_session) = (each(false, true), each(false, true))
  protection.protect(["rival.py"])
  settings = if has_own_session { with_sessions() } else { usual() }
  long_run = [Program { ..next_plot_py, session: if has_own_session { 2 } else { 1 } }, rival_py]
  watch_with(settings, () => {
    run_programs([plot_py], 5s)
    run_programs([plot_window], 5s)
    if not is_restarted { run_programs(long_run, 2m) }
  })

  if is_restarted { watch_with(settings, () => run_programs(long_run, 2m)) }
  expect Kernel.nice.is_empty() and changes().is_empty()
  expect has_logged("plot.py (pid 91) alone: it's known to launch interactive programs")
  expect history_lines() == [plot_launches]
}

test "a command that execs a windowed program between two watchers is a launcher" {
  prep_py = Program { pid: 70, name: "python3.11", script: "prep.py" }
  viewer_py = Program { ..prep_py, script: "viewer.py", has_window: true }
  watch_during(() => run_programs([prep_py], 5s))
  watch_during(() => run_programs([viewer_py], 5s))
  expect history_lines().has("python3.11 prep.py: launches interactive programs")
}
