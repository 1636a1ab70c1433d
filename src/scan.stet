// Reads the processes from /proc.
import error
import io
import unix
import ./contact { Displays, Foreground }
import ./groups { Groups, Place }
import ./kernel { Kernel }
import ./process { Identity, Nice, Pid, Process, Processes, Scheduling, Session, Thread, Threads }

// Every process that this user can see, apart from the watcher itself.
pub fn all() -> Processes {
  displays = Displays.find()
  var groups = Groups.find(), processes = Map<Pid, Process>()
  for name in io.list_names("/proc") {
    pid = Pid.of(name.to_int() else continue) else continue
    if pid == unix.Process.pid() { continue }
    found = read_process(pid, displays, edit groups) else continue
    processes[found.identity.pid] = found
  }

  complete_sessions(edit processes)
  processes
}

// A process whose autogroup can't be read is still in the session of those that share its leader.
fn complete_sessions(edit processes: Map<Pid, Process>) {
  numbers =
    Map.of_pairs(processes.filter_map((_, found) => (try found.leader, (try found.session).number)))

  for _, edit found in processes {
    if found.session is none and found.leader is some(pid) and numbers.get(pid) is some(number) {
      found.session = Session { number, nice: none }
    }
  }
}

pub fn find(pid: Pid) -> Process? {
  var groups = Groups.find()
  read_process(pid, Displays.find(), edit groups)
}

// The file is missing if the kernel has no autogroups.
pub fn own_session() -> Int? {
  own = groups.session_of(unix.Process.pid()) catch io.Error { reason: :missing, .. } { none }
  own?.number
}

// A living thread of each process in a session, whether autogroups are on or not. It reads little
// else, so that it works even if a look doesn't.
pub fn threads_in(session: Int) -> List<Pid> {
  var threads = List<Pid>(), unreadable: Pid? = none
  for name in io.list_names("/proc") {
    pid = Pid.of(name.to_int() else continue) else continue
    found = groups.session_of(pid) catch _ {
      if read_file("/proc/{pid}", "stat") is not none { unreadable = pid }
      continue
    }

    if found?.number == session and read_threads(pid) is some(alive) { threads.push(alive[0].id) }
  }

  if threads.is_empty() and unreadable is some(pid) {
    fail error.other("/proc/{pid}/autogroup can't be read")
  }

  threads
}

// Pids and start times begin again at each boot, so an Identity only means something with this.
pub fn boot_id() -> Text { io.read_text("/proc/sys/kernel/random/boot_id").trim() }

// The fields of a stat file that are needed. proc_pid_stat(5) describes them.
data Stat {
  name: Text,
  is_runnable: Bool,
  is_dead: Bool,
  parent: Pid?,
  leader: Pid?,
  has_terminal: Bool,
  foreground: Foreground?,
  is_kernel: Bool,
  nice: Nice,
  start_time: Int,
  scheduling: Scheduling,
}

const kernel_thread_flag = 0x0020_0000

fn parse_stat(text: Str) -> Stat? {
  // A name can have spaces and parentheses of its own.
  (start, some(rest)) = text.cut_last(')') else return none
  fields = rest.words().list()
  is_foreground = (try stat_field(fields, 5)) == (try stat_field(fields, 8))
  Stat {
    name: try start.cut('(').1,
    is_runnable: (try fields.first()) == "R",
    is_dead: (try fields.first()) is "Z" | "X",
    parent: Pid.of(try stat_field(fields, 4)),
    leader: Pid.of(try stat_field(fields, 6)),
    has_terminal: (try stat_field(fields, 7)) != 0,
    foreground: if is_foreground { terminal_kind(try stat_field(fields, 7)) } else { none },
    is_kernel: ((try stat_field(fields, 9)) & kernel_thread_flag) != 0,
    nice: try Nice.of(try stat_field(fields, 19)),
    start_time: try stat_field(fields, 22),
    scheduling: scheduling_of(try stat_field(fields, 41)),
  }
}

// Majors 136 to 143 are the devices in /dev/pts.
fn terminal_kind(device: Int) -> Foreground {
  if ((device >> 8) & 0xfff) is 136..=143 { :pty } else { :console }
}

table scheduling_of(policy: Int) -> Scheduling {
  0 or 3 => :normal  // SCHED_OTHER and SCHED_BATCH
  5      => :idle
  else   => :real_time
}

// `number` is the manual's, which counts the pid and the name as 1 and 2.
fn stat_field(fields: [Str], number: Int) -> Int? { (try fields.get(number - 3)).to_int() }

// `label` begins with a line break, which the kernel never lets a process's name put in this file.
fn status_field(status: Str, label: Str) -> Str? {
  (try status.cut_text(label).1).cut('\n').0.trim()
}

// Returns true if the real and the effective user are both this one.
fn belongs_to(status: Str, user: Int) -> Bool? {
  [real, effective, ..] = (try status_field(status, "\nUid:")).words().list() else return none
  real.to_int() == user and effective.to_int() == user
}

fn parse_thread(id: Pid, stat: Stat, schedstat: Str, status: Str) -> Thread? {
  Stat { nice, scheduling, is_runnable, .. } = stat
  [running, waiting, ..] = schedstat.words().list() else return none
  Thread {
    id,
    nice,
    scheduling,
    is_runnable,
    running_ns: try running.to_u64(),
    waiting_ns: try waiting.to_u64(),
    sleeps: try (try status_field(status, "\nvoluntary_ctxt_switches:")).to_u64(),
  }
}

// Returns none if the process has ended or is hidden. Linux reports an end in several ways,
// depending on how far the read had got, so it's the folder that tells.
fn read_file(folder: Path, name: Str) -> Text? {
  contents = io.read("{folder}/{name}") catch e {
    return if e.reason is :denied or not io.exists(folder) { none } else { fail e }
  }

  contents.utf8_lossy()
}

// Returns the threads that are alive. The main one can end before the others.
fn read_threads(pid: Pid) -> Threads? {
  tasks: Path = "/proc/{pid}/task"
  names = io.list_names(tasks) catch e {
    return if not io.exists(tasks) { none } else { fail e }
  }

  Threads.of(names.filter_map(name => {
    folder: Path = "{tasks}/{name}"
    stat = parse_stat(try read_file(folder, "stat")) else fail malformed(pid)
    if stat.is_dead { return none }
    schedstat = try read_file(folder, "schedstat")
    status = try read_file(folder, "status")
    id = Pid.of(try name.to_int()) else fail malformed(pid)
    parse_thread(id, stat, schedstat, status) else fail malformed(pid)
  }))
}

fn read_process(pid: Pid, displays: Displays, edit groups: Groups) -> Process? {
  folder: Path = "/proc/{pid}"
  stat = parse_stat(try read_file(folder, "stat")) else fail malformed(pid)
  is_mine =
    belongs_to(try read_file(folder, "status"), unix.Process.user()) else fail malformed(pid)
  var found = Process {
    identity: Identity { pid, start_time: stat.start_time },
    parent: stat.parent,
    name: stat.name,
    threads: try read_threads(pid),
    is_own: is_mine and not stat.is_kernel and pid != 1,
    is_kernel: stat.is_kernel,
    leader: stat.leader,
    has_terminal: stat.has_terminal,
  }

  Place { group, session } = groups.of(pid, found.threads)
  found.group = group
  found.session = session
  if found.is_own {
    // Only a thread that's alive shows these. Each has a folder in /proc, though it isn't listed.
    alive = if found.threads.any(thread => thread.id == pid) { pid } else { found.threads[0].id }
    found.arguments = (try read_file("/proc/{alive}", "cmdline")).split('\0').filter_map(word => {
      if word.is_empty() { none } else { copy word }
    })

    if Kernel.process_link(alive, "exe") is :target(path) {
      // An upgrade replaces the file of a program that's running.
      found.executable = path.utf8_lossy().trim_suffix(" (deleted)")
      found.contact = displays.contact_of(alive, stat.foreground)
    }
  }

  found
}

fn malformed(pid: Pid) -> error.Error { error.other("/proc/{pid} isn't in the form expected") }
