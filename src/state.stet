// The watcher's own files: what it has learned, and the log of its decisions.
import error
import io
import json
import settings
import ./history { History }

fn folder() -> Path {
  settings.path("XDG_STATE_HOME/sure-enough")
    else settings.path("HOME/.local/state/sure-enough")
    else fail settings.invalid("HOME", "it isn't set")
}

// Two watchers would each spend the same evidence on a step of their own.
pub fn lock() -> io.Lock {
  io.make_private_folders(folder())
  io.lock("{folder()}/watcher.lock", 0s) catch io.Error { reason: :busy, .. } {
    fail error.other("another watcher is already running")
  }
}

// A damaged history isn't replaced by an empty one, since it says which commands are launchers.
pub fn load_history() -> History {
  path: Path = "{folder()}/history.json"
  saved = io.read(path) catch io.Error { reason: :missing, .. } { return History.new() }
  json.decode_saved<History>(saved) catch e {
    fail error.other("{path.display()} is damaged, so mend or remove it: {e}")
  }
}

pub fn save_history(learned: History) { io.save("{folder()}/history.json", json.encode(learned)) }

// Once this returns, the line survives a power cut, unless an earlier line could be neither synced
// nor cut off again. Only copying the log would survive that, which is too slow before a demotion.
pub fn log_decision(line: Str) {
  claim if succeeds {
    any io.append_lines(_, bytes) returned _ { bytes == line.bytes + ['\n'] }
  }

  io.append_lines("{folder()}/decisions.log", "{line}\n")
}
