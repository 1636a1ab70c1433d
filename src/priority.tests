import glue
import io
import system { FakeDisk }
import unix { FakeProcess }
import ./fake_files { Task, write_task }
import ./fake_kernel { FakeKernel, link_to }
import ./history { Reputation }
import ./policy { Case, judge }
import ./samples { busy_job }

with Kernel = FakeKernel {},
  unix.Process = FakeProcess { own_user: 1000 },
  Fs, Disk, FileInfo, FileControl = FakeDisk.new()

fn add_task(folder: Str, nice: Int = 0, start_time: Int = 0) {
  write_task(folder, Task { pid: 9, name: "ffmpeg", state: "R", nice, start_time })
  Fs.files["{folder}/cgroup"] = "0::/\n".bytes
}

// Starts process 9, whose threads are numbered from 9 and have these nice values, and judges it.
fn demotion_of(nice_values: [Int]) -> Demotion {
  add_task("/proc/9")
  for at, nice in nice_values { add_task("/proc/9/task/{9 + at}", nice) }
  Fs.files["/proc/9/cmdline"] = "ffmpeg".bytes
  Fs.files["/proc/9/fd/0"] = []
  Kernel.links["9/exe"] = link_to("/usr/bin/ffmpeg")
  job = busy_job(scan.find(9) else panic("it has started"), 60)
  case = Case { job, reputation: Reputation {}, protected: [], patience: 60_000 }
  :demote(demotion) = judge(case) else panic("it's convincing")
  demotion
}

test "every thread is lowered, apart from those that are low enough" {
  lower(demotion_of([2, 19, 6, 7]))
  expect Kernel.nice == Map.of_pairs([(9, 7), (11, 7)])
}

table Change | message: Str {
  ended      | "it has ended"
  pid_reused | "it has changed since it was judged"
  raised     | "it has changed since it was judged"
}

test "nothing is lowered if the process has ended, left its pid to another or been raised" {
  demotion = demotion_of([5])
  change = each(Change.all)
  match change {
    :ended => io.remove_tree("/proc/9")
    :pid_reused => add_task("/proc/9", start_time: 1)
    :raised => add_task("/proc/9/task/9", nice: 4)
  }

  expect lower(demotion) fails problem and "{problem}".contains(change.message)
  expect Kernel.nice.is_empty()
}

// Each thread starts another just before it's lowered, until there's one with the id `last`.
type Spawning { last: Int }

Spawning is Kernel {
  forward process_link, unix_sockets, set_session

  fn lower_thread(self, pid: Int, thread: Int, nice: Int) fails glue.LibraryError {
    if thread < @last { add_task("/proc/9/task/{thread + 1}") }
    Kernel.lower_thread(pid, thread, nice)
  }
}

test "a thread that starts meanwhile is lowered too" {
  demotion = demotion_of([0])
  with Kernel = Spawning { last: 12 } { lower(demotion) }
  expect Kernel.nice == Map.of_pairs([(9, 5), (10, 5), (11, 5), (12, 5)])
}

test "it gives up on a process that never stops starting them" {
  demotion = demotion_of([0])
  with Kernel = Spawning { last: 1000 } {
    expect lower(demotion) fails problem and "{problem}".contains("keeps starting threads")
  }
}
