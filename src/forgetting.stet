// Forgets what has been learned about a command. Only the watcher writes history.json, so the
// command goes on a list, which hides its line until a watcher has taken that out.
import error
import io
import ./explain { printable }
import ./history { History }
import ./protection
import ./state

// The history, less the commands that have been forgotten.
pub fn load_history() -> History {
  // This comes first, since the watcher only clears the list once it has saved the history.
  forgotten = state.load_forgotten()
  state.load_history().without(forgotten)
}

pub fn forget(name: Text) {
  // It only writes that list, under the lock, and only succeeds once the command is on it.
  claim never uses io.save except [state.save_forgotten]
  claim before state.save_forgotten(_) { protection.lock returned _ }
  claim if succeeds {
    last state.load_forgotten returned earlier
      and last command_shown_as returned command
      and (command == name or printable(command) == name)
      and last state.save_forgotten(saved) returned _
      and saved == earlier + [command]
  }

  _ = command_shown_as(name, load_history())  // Taking the lock may make a folder.

  // The watcher holds this from reading the list until it has looked at the processes.
  _lock = protection.lock()
  command = command_shown_as(name, load_history())
  earlier = state.load_forgotten()
  state.save_forgotten(earlier + [command]) catch e {
    state.save_forgotten(earlier) catch _ {}  // It may have failed after replacing the file.
    fail e
  }
}

fn command_shown_as(name: Text, learned: History) -> Text {
  claim if learned.commands.has(name) { succeeds and result == name }
  claim if succeeds {
    learned.commands.has(result) and (result == name or printable(result) == name)
  }

  if learned.commands.has(name) { return name }
  match learned.commands.keys().filter(command => printable(command) == name) {
    [command] => command
    [] => fail error.other("{name} isn't in the history")
    else => fail error.other("several commands in the history are shown as {name}")
  }
}
