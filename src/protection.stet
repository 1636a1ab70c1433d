// The commands that the user has protected. They're kept one to a line, in a file that the user may
// also edit by hand.
import error
import io
import settings

pub type Command = Text where is_command(it), "has to name a program, on one line"

fn is_command(text: Str) -> Bool {
  not text.is_blank() and text == text.trim() and not text.has('\n') and not text.ends_with("/")
}

fn folder() -> Path {
  settings.path("XDG_CONFIG_HOME/sure-enough")
    else settings.path("HOME/.config/sure-enough")
    else fail settings.invalid("HOME", "it isn't set")
}

// The watcher holds this from reading the list until it has acted on it. So once `protect` has
// returned, no demotion that's based on an older list can follow. `forget` takes it too.
pub fn lock() -> io.Lock {
  io.make_folders(folder())
  io.lock("{folder()}/")
}

// Dropping the lock does the same, but a claim can't refer to that.
pub fn unlock(take _lock: io.Lock) {}

pub fn load() -> List<Text> {
  text = io.read_text("{folder()}/protected") catch io.Error { reason: :missing, .. } { "" }
  text.trim_prefix("\u{feff}").lines().filter_map(line => {
    if line.is_blank() { none } else { copy line.trim() }
  })
}

fn save(commands: [Text]) {
  io.save("{folder()}/protected", commands.map(command => "{command}\n").join(""))
}

pub fn protect(added: [Command]) {
  _lock = lock()
  var commands = load()
  for command in added { _ = commands.push_unique(command) }
  save(commands)
}

pub fn unprotect(removed: Text) {
  _lock = lock()
  commands = load()
  if not commands.has(removed) { fail error.other("{removed} isn't protected") }
  save(commands.filter(command => command != removed))
}
