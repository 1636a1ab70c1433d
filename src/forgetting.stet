// Forgets what has been learned about a command. Only the watcher writes history.json, so the
// command goes on a list, which hides what was forgotten until a watcher has taken that out.
import error
import io
import ./explain { printable }
import ./history { Forget, History, drops_start }
import ./protection
import ./state

// The history, less what has been forgotten.
pub fn load_history() -> History {
  // This comes first, since the watcher only clears the list once it has saved the history.
  forgotten = state.load_forgotten()
  state.load_history().without(forgotten)
}

// Returns the protected commands that it has started, which aren't forgotten.
pub fn forget(name: Text) -> List<Text> {
  // It only writes that list, under the lock, and only succeeds once the command is on it.
  claim never uses io.save except [state.save_forgotten]
  claim before state.save_forgotten(_) { protection.lock returned _ }
  claim if succeeds {
    last state.load_forgotten returned earlier
      and last command_shown_as returned command
      and (command == name or printable(command) == name)
      and last state.save_forgotten(saved) returned _
      and saved.has(command)
      and every other: Text {
        other == command or identical(saved.get(other), earlier.get(other))
      }
  }

  // It takes away a start just if the protected list, read under that lock, lacks what was started.
  claim before protection.load() { protection.lock returned _ }
  claim if succeeds {
    last state.load_forgotten returned earlier
      and last command_shown_as returned command
      and last protection.load returned protected
      and last state.save_forgotten(saved) returned _
      and every started: Text {
        drops_start(saved, command, started)
          == (drops_start(earlier, command, started) or not protected.has(started))
      }
  }

  _ = command_shown_as(name, load_history())  // Taking the lock may make a folder.

  // The watcher holds this from reading the list until it has looked at the processes.
  _lock = protection.lock()
  learned = load_history()
  command = command_shown_as(name, learned)
  protected = protection.load() catch e { fail error.other("can't read the protected list: {e}") }

  // What an earlier `forget` took away stays away, even if no watcher has followed that yet.
  earlier = state.load_forgotten()
  kept_starts =
    protected.filter(started => earlier.get(command)?.kept_starts.has(started) else true)
  var forgets = copy earlier
  forgets[command] = Forget { kept_starts }
  state.save_forgotten(forgets) catch e {
    state.save_forgotten(earlier) catch _ {}  // It may have failed after replacing the file.
    fail e
  }

  learned.of(command).has_started.filter(started => protected.has(started))
}

fn command_shown_as(name: Text, learned: History) -> Text {
  claim if learned.commands.has(name) { succeeds and result == name }
  claim if succeeds {
    learned.commands.has(result) and (result == name or printable(result) == name)
  }

  if learned.commands.has(name) { return name }
  match learned.commands.keys().filter(command => printable(command) == name) {
    [command] => command
    [] => fail error.other("{name} isn't in the history")
    else => fail error.other("several commands in the history are shown as {name}")
  }
}
