// The watcher's own files: what it has learned, and the log of its decisions.
import error
import io
import json { Json }
import settings
import ./history { Forget, Forgets, History }
import ./ledger { LoweredSessions }
import ./marks { SavedMarks }
import ./scan

fn folder() -> Path {
  settings.path("XDG_STATE_HOME/sure-enough")
    else settings.path("HOME/.local/state/sure-enough")
    else fail settings.invalid("HOME", "it isn't set")
}

// Two watchers would each spend the same evidence on a step of their own.
pub fn lock() -> io.Lock {
  io.make_private_folders(folder())
  io.lock("{folder()}/watcher.lock", 0s) catch io.Error { reason: :busy, .. } {
    fail error.other("another watcher is already running")
  }
}

// A damaged file isn't taken for a missing one, since it says what has to be left alone.
fn load<T: Json + Owned>(path: Path) -> T? {
  saved = io.read(path) catch io.Error { reason: :missing, .. } { return none }
  json.decode_saved<T>(saved) catch e {
    fail error.other("{path.display()} is damaged, so mend or remove it: {e}")
  }
}

// This may still have commands that have been forgotten.
pub fn load_history() -> History { load<History>("{folder()}/history.json") else History.new() }

pub fn save_history(learned: History) { io.save("{folder()}/history.json", json.encode(learned)) }

// `protected` has the starts that each command keeps. An earlier release left that out, and kept
// none.
data Forgotten { commands: List<Text>, protected: Map<Text, List<Text>> = Map() }

Forgotten is Json { is_saved = true }

// The commands that have been forgotten, and that no watcher has taken out of its files yet.
pub fn load_forgotten() -> Forgets {
  saved = load<Forgotten>("{folder()}/forgotten.json") else return Map()
  Map.of(saved.commands, command => {
    (command, Forget { kept_starts: saved.protected.get(command) else [] })
  })
}

pub fn save_forgotten(forgets: Forgets) {
  path: Path = "{folder()}/forgotten.json"
  if forgets.is_empty() { return io.remove(path) }
  protected = Map.of_pairs(forgets.map((command, forget) => (command, forget.kept_starts)))
  io.save(path, json.encode(Forgotten { commands: forgets.keys(), protected }))
}

data Running { boot_id: Text, processes: SavedMarks }

Running is Json { is_saved = true }

// Returns none after a reboot, since other processes may have those identities now.
pub fn read_marks() -> SavedMarks? {
  running = load<Running>("{folder()}/processes.json") else return SavedMarks()
  if running.boot_id == scan.boot_id() { running.processes } else { none }
}

// This removes those that are out of date, so it's only for the watcher, which has the lock.
pub fn load_marks() -> SavedMarks {
  read_marks() else {
    io.remove("{folder()}/processes.json")
    return Map()
  }
}

pub fn save_marks(processes: SavedMarks) {
  io.save("{folder()}/processes.json", json.encode(Running { boot_id: scan.boot_id(), processes }))
}

data Sessions { boot_id: Text, lowered: LoweredSessions }

Sessions is Json { is_saved = true }

// Sessions are numbered afresh at each boot too.
pub fn load_sessions() -> LoweredSessions {
  path: Path = "{folder()}/sessions.json"
  saved = load<Sessions>(path) else return Map()
  if saved.boot_id == scan.boot_id() { return saved.lowered }
  io.remove(path)
  Map()
}

pub fn save_sessions(lowered: LoweredSessions) {
  path: Path = "{folder()}/sessions.json"
  if lowered.is_empty() { return io.remove(path) }
  io.save(path, json.encode(Sessions { boot_id: scan.boot_id(), lowered }))
}

// Once this returns, the line survives a power cut, unless an earlier line could be neither synced
// nor cut off again. Only copying the log would survive that, which is too slow before a demotion.
pub fn log_decision(line: Str) {
  claim if succeeds {
    any io.append_lines(_, bytes) returned _ { bytes == line.bytes + ['\n'] }
  }

  io.append_lines("{folder()}/decisions.log", "{line}\n")
}
