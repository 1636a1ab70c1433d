// Writes dated lines to the log of decisions. Printing can block for ever, so most of these return
// their lines, for the watcher to print once it has let go of the protected list's lock.
import zone
import ./ledger { Ledger }
import ./state

pub fn write(words: Str, local: zone.Zone) -> Text {
  line = dated(words, Clock.now(), local)
  state.log_decision(line)
  line
}

// If the ledger's notes can't be written, they're kept for the next look.
pub fn write_notes(edit ledger: Ledger, local: zone.Zone) -> List<Text> {
  lines = lines_for_notes(ledger, local)
  append(lines)
  ledger.clear_notes()
  lines
}

// For when there may be no next look. The notes are printed even if they can't be written.
pub fn write_and_print_notes(edit ledger: Ledger, local: zone.Zone) {
  lines = lines_for_notes(ledger, local)
  ledger.clear_notes()
  append(lines) catch e {
    print(lines)
    fail e
  }

  print(lines)
}

pub fn print(lines: [Text]) {
  for line in lines { Console.print(line) }
}

fn append(lines: [Text]) {
  if not lines.is_empty() { state.log_decision(lines.join("\n")) }
}

fn lines_for_notes(ledger: Ledger, local: zone.Zone) -> List<Text> {
  ledger.notes.map(note => dated(note.words, note.time, local))
}

fn dated(words: Str, time: Moment, local: zone.Zone) -> Text {
  "{local.format("%Y-%m-%d %H:%M:%S", time)} {words}"
}
