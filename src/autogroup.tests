import system { FakeDisk }
import ./fake_files { Task, write_task }
import ./fake_kernel { FakeKernel }

with Kernel = FakeKernel {}, Fs, Disk, FileInfo, FileControl = FakeDisk.new()

fn start(pid: Int, session: Int, nice: Nice, state: Str = "S") {
  for folder in ["/proc/{pid}", "/proc/{pid}/task/{pid}"] {
    write_task(folder, Task { pid, name: "melt", state })
  }

  Fs.files["/proc/{pid}/autogroup"] = "/autogroup-{session} nice {nice}\n".bytes
  Kernel.session_of[pid] = session
  Kernel.session_nice[session] = nice
}

test "a session is only changed from a value that's expected" {
  start(9, session: 7, nice: 10)
  expect change(9, 7, [0, 5], to: 3) == :differs(10) and Kernel.session_nice[7] == 10
  expect change(9, 7, [5, 10], to: 3) == :changed_from(10) and Kernel.session_nice[7] == 3
}

test "a session is never changed by way of a pid that's now in another" {
  start(9, session: 8, nice: 5)
  expect change(9, 7, [5], to: 0) == :gone and change_any_way(7, [5], to: 0) == :gone
  expect Kernel.session_nice[8] == 5
}

test "a change that comes too soon after the last is tried again" {
  for pid in 9..13 { start(pid, session: pid, nice: 5) }
  for number in 9..13 {
    expect change_any_way(number, [5], to: 0) == :changed_from(5)
  }

  expect Kernel.set_session.calls.any(call => call.result == :too_soon)
}

test "a change that keeps coming too soon is given up" {
  start(9, session: 7, nice: 5)
  for _ in 0..max_tries { Kernel.set_session.answer_next(:too_soon) }
  expect change_any_way(7, [5], to: 0) fails TooSoon {}
}

test "if one of a session's processes won't do, another is tried" {
  for pid in [8, 9] { start(pid, session: 7, nice: 5) }
  match each(0..3) {
    0 => Kernel.others_threads = [8]
    1 => Kernel.session_of[8] = 6
    else => Fs.denied = ["/proc/8/autogroup"]
  }

  expect change_any_way(7, [5], to: 0) == :changed_from(5)
}

test "if none of a session's processes will do, it isn't taken to have ended" {
  start(8, session: 7, nice: 5)
  match each(0..3) {
    0 => Kernel.others_threads = [8]
    1 => Kernel.session_of[8] = 6
    else => Fs.denied = ["/proc/8/autogroup"]
  }

  expect change_any_way(7, [5], to: 0) fails _
}

test "a session has ended if only a zombie is left, whatever is hidden" {
  start(8, session: 7, nice: 5, state: "Z")
  start(9, session: 6, nice: 0)
  Fs.denied = ["/proc/9/autogroup", "/proc/9/stat"]
  expect change_any_way(7, [5], to: 0) == :gone
}
