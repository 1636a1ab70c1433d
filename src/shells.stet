// The well-known shells, and whether one is running a script file.
import ./process { Process, file_name }
import ./script

pub const names: [Str] = [
  "ash", "bash", "busybox", "csh", "dash", "fish", "ksh", "mksh", "nu", "sh", "tcsh", "zsh",
]

// It's false for a shell whose commands come from an argument or a stream, and for other programs.
pub fn is_running_file(candidate: Process) -> Bool {
  path = script_of(candidate) else return false
  not (path == "/dev/stdin" or path.starts_with("/dev/fd/") or path.starts_with("/proc/"))
}

fn script_of(candidate: Process) -> Str? {
  // Busybox is many programs, and goes by the name that it's started by, or else its first
  // argument.
  all = candidate.arguments
  arguments = if file_name(try all.first()) == "busybox" { all[1..] } else { all[..] }
  started_by = file_name(try arguments.first())
  shell = if names.has(started_by) { started_by } else { candidate.program() }
  if not names.has(shell) or shell == "busybox" { return none }

  first = try arguments.get(1)
  if shell is "fish" | "nu" {
    return if first.starts_with("-") { none } else { first }
  }

  if first == "-" { return try arguments.get(2) }  // As after "#!/bin/sh -".
  script.find("sh", arguments)
}
