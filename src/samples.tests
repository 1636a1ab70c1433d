// Processes for tests to start from.
import ./process { Identity, Pid, Process, Thread, file_name }

// One of the user's own processes, with one thread and no window or terminal.
pub fn sample(pid: Pid, command_line: Str, parent: Pid? = none) -> Process {
  arguments = command_line.words().map(word => copy word)
  Process {
    identity: Identity { pid, start_time: 100 },
    parent,
    name: file_name(arguments[0]).first_bytes(15),
    threads: [Thread { id: pid }],
    is_own: true,
    executable: "/usr/bin/{file_name(arguments[0])}",
    arguments,
    contact: :detached,
  }
}
