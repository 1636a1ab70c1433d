import system { FakeDisk }
import unix { FakeProcess }
import ./fake_files { Task, autogroups_file }
import ./fake_kernel { FakeKernel, link_to }
import ./process { Contact }
import ./usage { Usage }

with Kernel = FakeKernel {},
  unix.Process = FakeProcess { own_user: 1000, own_pid: 77 },
  Fs, Disk, FileInfo, FileControl = FakeDisk.new()

// It's in the background at a terminal.
const background_task = Task {
  pid: 9,
  name: "ffmpeg",
  parent: 4,
  process_group: 9,
  leader: 4,
  terminal: 34816,
  foreground_group: 4,
  start_time: 3825,
}

fn stat_text(name: Str, state: Str = "R", flags: Int = 0, nice: Int = 0, policy: Int = 0) -> Text {
  Task { ..background_task, name, state, flags, nice, policy }.stat()
}

fn add_task(folder: Str, stat: Str, users: Str = "1000\t1000") {
  Fs.files["{folder}/stat"] = stat.bytes
  Fs.files["{folder}/schedstat"] = "5000 3000 12\n".bytes
  Fs.files["{folder}/cgroup"] = "1:cpu:/office\n".bytes
  status =
    "Name:\tx\nUid:\t{users}\t0\t0\nvoluntary_ctxt_switches:\t8\nnonvoluntary_ctxt_switches:\t4\n"
  Fs.files["{folder}/status"] = status.bytes
}

fn add_process(pid: Int, stat: Str, users: Str = "1000\t1000") {
  for folder in ["/proc/{pid}", "/proc/{pid}/task/{pid}"] { add_task(folder, stat, users) }
  Fs.files["/proc/{pid}/cmdline"] = "ffmpeg\0-i\0a b.mov\0".bytes
  Fs.files["/proc/{pid}/fd/0"] = []
  Kernel.links["{pid}/exe"] = link_to("/usr/bin/ffmpeg (deleted)")
}

test "a process is read with all of its threads" {
  add_process(9, stat_text("a) S 1 (b"))
  add_task("/proc/9/task/10", stat_text("worker", nice: -3, policy: 1))
  main = Thread { id: 9, is_runnable: true, running_ns: 5000, waiting_ns: 3000, sleeps: 8 }
  expect all().values() == [
    Process {
      identity: Identity { pid: 9, start_time: 3825 },
      parent: 4,
      name: "a) S 1 (b",
      threads: [Thread { ..main, id: 10, nice: -3, scheduling: :real_time }, main],
      is_own: true,
      group: :cgroup("/office"),
      leader: 4,
      has_terminal: true,
      executable: "/usr/bin/ffmpeg",
      arguments: ["ffmpeg", "-i", "a b.mov"],
      contact: :detached,
    },
  ]
}

test "other users' processes, setuid ones, the kernel's and init aren't the user's own" {
  add_process(1, stat_text("init"))
  add_process(2, stat_text("kthreadd", flags: 2129984))
  add_process(3, stat_text("theirs"), users: "1001\t1001")
  add_process(4, stat_text("sudo"), users: "1000\t0")
  add_process(5, stat_text("setuid"), users: "1001\t1000")
  expect all().values().map(found => found.is_own) == [false; 5]
  expect all().filter_map((pid, found) => if found.is_kernel { pid } else { none }) == [2]
}

test "the watcher, zombies and hidden processes are left out" {
  add_process(77, stat_text("sure-enough"))
  add_process(8, stat_text("dead", state: "Z"))
  add_process(9, stat_text("hidden"))
  Fs.denied = ["/proc/9/stat"]
  expect all().is_empty()
  expect find(10) is none
}

// Starts process 9, whose threads are numbered from 9. As in Linux, only the threads that are alive
// show its program, its arguments and its files, each in a folder that /proc doesn't list.
fn add_threads(are_alive: [Bool]) {
  for at, is_alive in are_alive {
    (id, stat) = (9 + at, stat_text("payroll", state: if is_alive { "S" } else { "Z" }))
    add_task("/proc/9/task/{id}", stat)
    add_process(id, stat)
    if not is_alive {
      Fs.files["/proc/{id}/cmdline"] = []
      Kernel.links["{id}/exe"] = :missing
    }
  }
}

test "a process is still seen after its main thread has ended" {
  add_threads([false, true])
  expect find(9) is some(found) and found.matches_command("payroll")
}

test "whichever threads have ended, it's read in full for as long as one is left" {
  add_threads([true])
  whole = find(9) else panic("it has started")
  are_alive = [each(false, true), each(false, true), each(false, true)]
  add_threads(are_alive)
  left = [9, 10, 11].filter(id => are_alive[id - 9])
  found = find(9) else {
    expect left.is_empty()
    return
  }

  expect found.threads.map(thread => Int(thread.id)).sorted() == left
  expect found == Process { ..whole, threads: found.threads }
}

test "nothing is assumed of a process whose program is hidden" {
  add_process(9, stat_text("ssh-agent"))
  Kernel.links["9/exe"] = :unreadable
  expect find(9)?.contact == :unknown
}

test "a kernel that doesn't measure waiting is reported" {
  add_process(9, stat_text("ffmpeg"))
  io.remove("/proc/9/task/9/schedstat")
  expect all() fails io.Error { reason: :missing, .. }
}

test "any name is read back" (name: Text) {
  expect parse_stat(stat_text(name, nice: 7)) is some(stat) and stat.name == name and stat.nice == 7
}

test "a stat file that's cut short is refused" {
  expect parse_stat(stat_text("x").first_bytes(each(0..110))) is none
}

test "a process matches its whole name, even if the kernel cut that inside a character" {
  name = each("jahresabschlusß", "comptabilité-générale", "abcdefghijkl📒", "会計-年度末の処理")
  add_process(9, stat_text("NAME"))
  (start, some(rest)) = stat_text("NAME").cut_text("NAME") else panic("it has a name")
  Fs.files["/proc/9/stat"] = concat([start, name.bytes[..15], rest])
  expect find(9) is some(found) and found.matches_command(name)
}

test "a thread that only asked for spare time doesn't count as kept waiting" {
  (policy, waiting) = each((0, 900), (3, 900), (1, 900), (5, 0))
  add_process(9, stat_text("indexer", policy: policy))
  Fs.files["/proc/9/task/9/schedstat"] = "5000 900000000 12\n".bytes
  expect find(9) is some(found)
    and Usage.between([], found.threads, 1000).waiting_up_to(19) == waiting
}

test "a process is at a terminal if its group is the one in the foreground" {
  (foreground_group, contact) = each((9, Contact.terminal), (4, :detached), (-1, :detached))
  add_process(9, Task { ..background_task, foreground_group }.stat())
  Kernel.links["9/fd/0"] = link_to("/dev/pts/0")
  expect find(9)?.contact == contact
}

test "a process in a terminal window's foreground is at it, even if its files all go elsewhere" {
  add_process(9, Task { ..background_task, foreground_group: 9 }.stat())
  Kernel.links["9/fd/0"] = link_to("/dev/null")
  expect find(9)?.contact == :terminal
}

type PtyNumber = Int where 0 <= it < 1_048_576
type ConsoleNumber = Int where 1 <= it <= 63

// Starts process 9 with this device as its controlling terminal, and returns its contact.
fn contact_at(major: Int, minor: Int, is_foreground: Bool, input: Str) -> Contact? {
  device = i32.wrap((minor & 0xff) | (major << 8) | ((minor >> 8) << 20))  // As in proc_pid_stat(5)
  group = if is_foreground { 9 } else { 4 }
  add_process(9, Task { ..background_task, terminal: device, foreground_group: group }.stat())
  Kernel.links["9/fd/0"] = link_to(input)
  find(9)?.contact
}

test "at any terminal window, only the foreground matters" (
  number: PtyNumber,
  is_foreground: Bool,
) {
  input = each("/dev/pts/{number}", "/dev/null", "pipe:[5]", "socket:[6]", "/home/clerk/in.csv")
  expected = if is_foreground { Contact.terminal } else { :detached }
  expect contact_at(136, number, is_foreground, input) == expected
}

test "a desktop that started from a console isn't all at a terminal" (number: ConsoleNumber) {
  expect contact_at(4, number, is_foreground: true, input: "/dev/null") == :detached
  expect contact_at(4, number, is_foreground: true, input: "/dev/tty{number}") == :terminal
}

test "a file that isn't in the form expected stops the look, and isn't taken for an end" {
  add_process(9, stat_text("ffmpeg"))
  name = each("stat", "status", "task/9/stat", "task/9/status", "task/9/schedstat")
  Fs.files["/proc/9/{name}"] = each("", "\nUid:\t1000\n").bytes
  expect all() fails error.Error { .. }
}

test "a process whose autogroup can't be read is put in its leader's session, with no value" {
  Fs.files[autogroups_file] = "1\n".bytes
  for pid in [8, 9] { add_process(pid, stat_text("tiles")) }
  add_process(10, Task { ..background_task, leader: 10, terminal: 0 }.stat())
  Fs.files["/proc/9/autogroup"] = "/autogroup-7 nice 5\n".bytes
  expect [8, 9, 10].map(pid => all()[pid].session)
    == [Session { number: 7, nice: none }, Session { number: 7, nice: 5 }, none]
  expect not all()[10].has_terminal
}
