// Processes for tests to start from.
import ./contention { Reading }
import ./process { Identity, Pid, Process, Processes, Thread, file_name }
import ./job { Job }
import ./usage { Usage, Wait }

// One of the user's own processes, with one thread and no window or terminal.
pub fn sample(pid: Pid, command_line: Str, parent: Pid? = none) -> Process {
  arguments = command_line.words().map(word => copy word)
  Process {
    identity: Identity { pid, start_time: 100 },
    parent,
    name: file_name(arguments[0]).first_bytes(15),
    threads: [Thread { id: pid }],
    is_own: true,
    group: :root,
    executable: "/usr/bin/{file_name(arguments[0])}",
    arguments,
    contact: :detached,
  }
}

pub fn by_pid(processes: [Process]) -> Processes {
  Map.of(processes, found => (found.identity.pid, found))
}

// Moves a process on by this many milliseconds of running and of waiting for a CPU.
pub fn work(edit worker: Process, running: u64, waiting: u64 = 0, sleeps: u64 = 0) {
  worker.threads[0].running_ns += running * 1_000_000
  worker.threads[0].waiting_ns += waiting * 1_000_000
  worker.threads[0].sleeps += sleeps
}

// A job that has been in a solid burst for this many seconds, while others waited for it.
pub fn busy_job(worker: Process, seconds: Int) -> Job {
  var job = Job { process: worker }
  for _ in 0..=seconds {
    job.evidence.observe(
      Usage { elapsed: 1000, running: 500, waits: [Wait { time: 500 }], sleeps: 0 },
      60_000,
    )
    job.contention.observe(Reading { elapsed: 1000, own_waiting: 500, others_waiting: 400 })
  }

  job
}
