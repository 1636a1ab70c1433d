// Files that an earlier release wrote still mean the same. They're written out here, so that a
// change to the saved types can't change them too.
import error
import /src/fake_files { forgotten_file, history_file, marks_file, sessions_file }
import /src/kernel { Kernel }
import /src/protection
import /src/state
import /src/watcher {
  boot_if_off, has_logged, history_lines, publish, run_programs, set_autogroups, watch_during,
}
import ./programs { Program, plot_py, rival_py, tiles_py, work_py }

with watcher

fn marks_of(entries: [Str]) -> Text {
  `{"boot_id":"7a363577","processes":[` + entries.join(",") + "]}"
}

// payroll.py started it, and has ended.
const work_py_entry = `[{"pid":41,"start_time":0},{"was_interactive":false,`
  + `"has_launched_interactive":false,"ancestors":[],"started_by":["python3 payroll.py"],`
  + `"started_through":[],"lineage":["python3 work.py","python3 payroll.py"],`
  + `"protected_above":["payroll.py"],"protected_below":[],"forgotten_runs":[],`
  + `"forgotten_starts":[],"forgotten_starters":[],"command":"python3 work.py",`
  + `"has_window":false}]`

const plot_py_entry = `[{"pid":90,"start_time":0},{"was_interactive":true,`
  + `"has_launched_interactive":false,"ancestors":[],"started_by":[],"started_through":[],`
  + `"lineage":["python3.11 plot.py"],"protected_above":[],"protected_below":[],`
  + `"forgotten_runs":[],"forgotten_starts":[],"forgotten_starters":[],`
  + `"command":"python3.11 plot.py","has_window":true}]`

test "a watcher carries on from a killed one of an earlier release, and from its forget" {
  protection.protect(["rival.py", "payroll.py"])
  set_autogroups(true)
  Fs.files[marks_file] = marks_of([work_py_entry, plot_py_entry]).bytes
  Fs.files[history_file] = (
    `{"commands":{"python3.11 plot.py":`
      + `{"runs":[],"launches_interactive":true,"has_started":[]}}}`
  ).bytes
  Fs.files[sessions_file] = (
    `{"boot_id":"7a363577",`
      + `"lowered":[[2,{"job":"python3.11 tiles.py (pid 80)","original":0,"values":[5]}]]}`
  ).bytes
  Fs.files[forgotten_file] = (
    `{"commands":["python3.11 plot.py"],`
      + `"protected":{"python3.11 plot.py":["rival.py","payroll.py"]}}`
  ).bytes

  Kernel.session_nice[2] = 5
  programs = [
    work_py,
    rival_py,
    Program { ..plot_py, is_busy: false, has_window: true },
    Program { ..tiles_py, session: 2 },
  ]

  for program in programs { publish(program) }
  watch_during(() => run_programs(programs, 2m))
  expect Kernel.session_nice[2] == 0 and Kernel.nice.is_empty()
  expect has_logged("work.py (pid 41) alone: it is, starts or was started by payroll.py")
  expect history_lines().is_empty()
}

const full_entry = `[{"pid":41,"start_time":7},{"was_interactive":true,`
  + `"has_launched_interactive":true,"ancestors":[{"pid":40,"start_time":6}],"started_by":["a"],`
  + `"started_through":["b"],"lineage":["c"],"protected_above":["d"],"protected_below":["e"],`
  + `"forgotten_runs":["f"],"forgotten_starts":[{"starter":"g","started":"h"}],`
  + `"forgotten_starters":["i"],"forgotten_window":"j","command":"k","has_window":true}]`

test "every kind of mark is saved just as an earlier release saved it" {
  boot_if_off()
  Fs.files[marks_file] = marks_of([full_entry]).bytes
  marks = state.load_marks()
  Fs.files[marks_file] = []
  state.save_marks(marks)
  expect Fs.files[marks_file].utf8_lossy() == marks_of([full_entry])
}

test "a record of processes is damaged if it lacks a mark that every release has saved" {
  boot_if_off()
  field = each(
    "was_interactive",
    "has_launched_interactive",
    "ancestors",
    "started_by",
    "protected_above",
    "protected_below",
  )
  Fs.files[marks_file] = marks_of([full_entry.replace(field, "unknown")]).bytes
  expect state.load_marks() fails error.Error { .. }
}
