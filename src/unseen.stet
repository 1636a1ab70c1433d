// Warns of a protected command that seems to protect nothing. A wrapper that goes straight to
// `exec` is one, since Linux keeps no record of it.
import io
import printf
import unix
import ./ancestry { ancestors_of }
import ./forgetting
import ./marks { SavedMarks }
import ./process { Pid, Process, Processes, is_name_for }
import ./protection { Command }
import ./scan
import ./state

pub fn warn_of(commands: [Command]) {
  // The commands are protected by now, so nothing may fail. What can't be read vouches for none.
  processes = scan.all() catch _ { Map<Pid, Process>() }
  own = processes.values().filter(found => found.is_own)
  running = other_processes(processes) catch _ { List<Process>() }
  names = forgetting.load_history().commands.keys() catch _ { List<Text>() }
  saved = (state.read_marks() catch _ { none }) else SavedMarks()

  for command in Set.of(commands) {
    if running.any(found => is_covered_by(found, command, saved)) { continue }
    if own.any(found => has_inherited_name_for(found, command, saved)) { continue }
    if names.any(name => is_name_for(name, command)) { continue }
    io.print_error(
      "sure-enough: {printf.replace_control_chars(command)} is protected, but nothing has been seen "
        + "to go by it. If it's a wrapper, protect what it runs."
    )
  }
}

// A command that has ended may have been matched by its arguments, if it was protected at the time.
fn is_covered_by(found: Process, command: Text, saved: SavedMarks) -> Bool {
  found.matches_command(command)
    or saved.get(found.identity)?.marks.value.protected_above.has(command) == true
}

// Whether it's known to come from a command of that name. Its own name doesn't count here.
fn has_inherited_name_for(found: Process, command: Text, saved: SavedMarks) -> Bool {
  known = saved.get(found.identity) else return false
  known.marks.value.protectable_names.any(
    name => is_name_for(name, command) and name != found.command()
  )
}

// The user's processes, apart from this one and those above it, whose arguments may well have the
// very commands that are being protected.
fn other_processes(processes: Processes) -> List<Process> {
  var above = Set<Pid>()
  if scan.find(unix.Process.pid())?.parent is some(parent) and processes.has(parent) {
    above = ancestors_of(parent, processes)
    _ = above.add(parent)
  }

  processes.values().filter(found => found.is_own and not above.has(found.identity.pid))
}
