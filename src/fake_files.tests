// The files of a simulated machine: where the clerk's are kept, and what /proc shows of a task.
import system { FakeDisk }

with Fs, Disk, FileInfo, FileControl = FakeDisk.new()

pub const list_file = "/home/clerk/.config/sure-enough/protected"
pub const log_file = "/home/clerk/.local/state/sure-enough/decisions.log"
pub const history_file = "/home/clerk/.local/state/sure-enough/history.json"
pub const marks_file = "/home/clerk/.local/state/sure-enough/processes.json"
pub const sessions_file = "/home/clerk/.local/state/sure-enough/sessions.json"
pub const forgotten_file = "/home/clerk/.local/state/sure-enough/forgotten.json"
pub const boot_file = "/proc/sys/kernel/random/boot_id"
pub const autogroups_file = "/proc/sys/kernel/sched_autogroup_enabled"

// A process or one of its threads.
pub data Task {
  pid: Int,
  name: Text,
  state: Text = "S",
  parent: Int = 1,
  process_group: Int = 0,
  leader: Int = 0,
  terminal: Int = 0,
  foreground_group: Int = -1,
  flags: Int = 0,
  nice: Int = 0,
  start_time: Int = 0,
  policy: Int = 0,
  user: Int = 1000,
  running_ms: Int = 0,
  waiting_ms: Int = 0,
}

// As in proc_pid_stat(5). The other fields aren't all 0, so that reading a wrong one shows.
pub fn Task.stat(self) -> Text {
  "{@pid} ({@name}) {@state} {@parent} {@process_group} {@leader} {@terminal} {@foreground_group} "
    + "{@flags} 105 0 0 0 7 1 0 0 20 {@nice} 1 0 {@start_time} 3133440 411 18446744073709551615 "
    + "1 2 3 0 0 0 0 0 0 0 0 0 17 2 0 {@policy} 0 0 0 1 2 3 4 5 6 7 0\n"
}

// The files in its folder, by their names.
pub fn Task.files(self) -> List<(Text, Text)> {
  [
    ("stat", @stat()),
    ("status", "\nUid:\t{@user}\t{@user}\nvoluntary_ctxt_switches:\t0\n"),
    ("schedstat", "{@running_ms * 1_000_000} {@waiting_ms * 1_000_000} 0"),
  ]
}

pub fn write_task(folder: Str, task: Task) {
  for (name, contents) in task.files() { Fs.files["{folder}/{name}"] = contents.bytes }
}
