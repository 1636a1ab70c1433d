// Warns of a protected command that seems to protect nothing. A wrapper that goes straight to
// `exec` is one, since Linux keeps no record of it.
import io
import printf
import unix
import ./ancestry { ancestors_of }
import ./process { Pid, Process, is_name_for }
import ./protection { Command }
import ./scan
import ./state

pub fn warn_of(commands: [Command]) {
  // The commands are protected by now, so nothing may fail. What can't be read vouches for none.
  running = other_processes() catch _ { List<Process>() }
  names = state.load_history().commands.keys() catch _ { List<Text>() }

  for command in Set.of(commands) {
    if running.any(found => found.answers_to(command)) { continue }
    if names.any(name => is_name_for(name, command)) { continue }
    io.print_error(
      "sure-enough: {printf.replace_control_chars(command)} is protected, but nothing has been seen "
        + "to go by it. If it's a wrapper, protect what it runs."
    )
  }
}

// The user's processes, apart from this one and those above it, whose arguments may well have the
// very commands that are being protected.
fn other_processes() -> List<Process> {
  processes = scan.all()
  var above = Set<Pid>()
  if scan.find(unix.Process.pid())?.parent is some(parent) and processes.has(parent) {
    above = ancestors_of(parent, processes)
    _ = above.add(parent)
  }

  processes.values().filter(found => found.is_own and not above.has(found.identity.pid))
}
