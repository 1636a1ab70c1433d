// A simulated office computer that has one CPU, for tests that run the whole watcher.
import clock { FakeRandom }
import io
import system { Disks, FakeDisk, FakeEnv, FakeLog }
import tasks
import unix { FakeProcess }
import zone
import ./explain
import ./fake_files { Task, autogroups_file, boot_file, log_file, write_task }
import ./fake_kernel { FakeKernel, link_to }
import ./forgetting
import ./kernel { Kernel, UnixSocket }
import ./protection
import ./watching/programs { Program }

const display = UnixSocket { inode: 10, peer_inode: 11, address: "/tmp/.X11-unix/X0".bytes }

with Kernel = FakeKernel { sockets: [display] },
  unix.Process = FakeProcess { own_user: 1000 },
  Env = FakeEnv { vars: Map.of_pairs([("HOME", "/home/clerk")]), arguments: [] },
  Fs, Disk, Disks, FileInfo, FileControl = FakeDisk.new(),
  Random = FakeRandom.new(),
  Log = FakeLog.new()

// Setting it up

pub fn boot_if_off() {
  if not Fs.files.has(boot_file) { Fs.files[boot_file] = "7a363577\n".bytes }
}

pub fn set_autogroups(are_on: Bool) {
  Fs.files[autogroups_file] = [if are_on { '1' } else { '0' }, '\n']
}

// `has_cpu` is whether its parent hands the CPU controller down to it.
pub fn make_cgroup(path: Str, has_cpu: Bool) {
  controllers = if has_cpu { "cpuset cpu pids\n" } else { "cpuset pids\n" }
  Fs.files["/sys/fs/cgroup/cgroup.controllers"] = "cpuset cpu io memory pids\n".bytes
  Fs.files["/sys/fs/cgroup{path}/cgroup.controllers"] = controllers.bytes
  Fs.files["/sys/fs/cgroup{path}/cgroup.type"] = "domain\n".bytes
}

// Running programs

pub fn publish(program: Program) {
  Program { pid, name, .. } = program
  task = Task {
    pid,
    name: (program.title else name).first_bytes(15),
    state: if program.is_busy { "R" } else { "S" },
    parent: program.parent,
    leader: program.session,
    terminal: if program.has_terminal { 34816 } else { 0 },
    nice: Kernel.nice.get(pid) else 0,
    start_time: program.start_time,
    user: program.user,
    running_ms: program.running_ms,
    waiting_ms: program.waiting_ms,
  }

  for folder in ["/proc/{pid}", "/proc/{pid}/task/{pid}"] {
    write_task(folder, task)
    Fs.files["{folder}/cgroup"] = "{program.cgroups}\n".bytes
  }

  Fs.files["/proc/{pid}/cmdline"] = (program.title else "{name}\0{program.script else ""}").bytes
  Kernel.session_of[pid] = program.session
  session_nice = Kernel.session_nice.get_or_insert(program.session, 0)
  Fs.files["/proc/{pid}/autogroup"] = "/autogroup-{program.session} nice {session_nice}\n".bytes
  Fs.files["/proc/{pid}/fd/3"] = []
  Kernel.links["{pid}/exe"] = link_to("/usr/bin/{name}")
  Kernel.links["{pid}/fd/3"] = link_to(if program.has_window { "socket:[11]" } else { "/dev/null" })
}

// Runs just these programs for a while. The busy ones share the CPU equally.
pub fn run_programs(take programs: List<Program>, time: Duration) {
  for name in io.list_names("/proc") {
    if name != "sys" { io.remove_tree("/proc/{name}") }
  }

  continue_programs(edit programs, time)
}

pub fn continue_programs(edit programs: List<Program>, time: Duration) {
  share = 1000 / max(programs.count(program => program.is_busy), 1)
  for _ in 0..time.seconds() {
    for edit program in programs {
      if program.is_busy {
        program.running_ms += share
        program.waiting_ms += 1000 - share
      }

      publish(program)
    }

    _ = tasks.sleep(1s)
  }
}

// Goes on until the watcher has finished its next look.
pub fn continue_for_a_look(edit programs: List<Program>) {
  looks = Kernel.unix_sockets.calls.size
  while Kernel.unix_sockets.calls.size == looks { continue_programs(edit programs, 1s) }
  continue_programs(edit programs, 1s)
}

pub fn show_programs(programs: List<Program>) {
  looks = Kernel.unix_sockets.calls.size
  run_programs(programs, 0s)
  for program in programs { publish(program) }
  while Kernel.unix_sockets.calls.size == looks { _ = tasks.sleep(250ms) }
  _ = tasks.sleep(250ms)
}

pub fn end(pid: Int, edit programs: List<Program>) {
  programs.retain(program => program.pid != pid)
  io.remove_tree("/proc/{pid}")
  _ = Kernel.session_of.swap_remove(pid)
}

// Running the watcher

pub fn usual() -> Settings {
  Settings {
    interval: 5s,
    patience: 60_000,
    under: none,
    is_dry_run: false,
    zone: zone.local("UTC0"),
  }
}

pub fn with_sessions() -> Settings {
  protection.protect(["rival.py"])
  set_autogroups(true)
  Settings { ..usual(), lowers_sessions: true }
}

pub fn watch_with(settings: Settings, story: concurrent fn()) {
  boot_if_off()
  tasks.cancel_when(() => {
    _ = tasks.sleep(500ms)
    run(settings)
  }, story)
}

pub fn watch_during(story: concurrent fn()) { watch_with(usual(), story) }

pub fn watch_sessions(story: concurrent fn()) { watch_with(with_sessions(), story) }

pub fn watch_hastily(story: concurrent fn()) {
  watch_with(Settings { ..usual(), interval: 1s, patience: 1000, is_dry_run: true }, story)
}

// Finding out what it did

// The decisions in the log, without their times or their reasons.
pub fn decisions() -> List<Text> {
  log = (Fs.files.get(log_file) else return []).utf8_lossy()
  log.lines().map(line => copy line["2027-03-01 09:00:00 ".size..].cut(':').0)
}

pub fn lines_about_work() -> List<Text> { decisions().filter(line => line.contains("work.py")) }

pub fn reasons_to_spare() -> List<Text> {
  log = (Fs.files.get(log_file) else []).utf8_lossy()
  reasons = log.lines().filter(line => line.contains(" alone: "))
  reasons.map(line => copy line["2027-03-01 09:00:00 ".size..]).sorted()
}

pub fn has_logged(words: Str) -> Bool { (Fs.files.get(log_file) else []).contains(words) }

pub fn times_logged(words: Str) -> Int {
  (Fs.files.get(log_file) else []).utf8_lossy().count(words)
}

// The changes that were made, as each session's number and its new value.
pub fn changes() -> List<(Int, Int)> {
  Kernel.set_session.calls.filter_map(call => {
    if call.result == :done { (call.args.session, Int(call.args.to)) } else { none }
  })
}

// What `history` shows.
pub fn history_lines() -> List<Text> {
  learned = forgetting.load_history()
  learned.commands.keys().sorted().map(command => explain.reputation(command, learned.of(command)))
}
