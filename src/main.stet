import cli
import error
import io
import sockets
import system
import zone
import ./explain
import ./forgetting
import ./kernel { Kernel }
import ./ledger
import ./printer
import ./priority
import ./process { Identity, Pid }
import ./protection
import ./scan
import ./unseen
import ./watch_settings { Settings }
import ./watcher

// No priority is ever changed without a Demotion, whose claims are the program's rules.
claim never uses Kernel.lower_thread except [priority.lower]

// Nor is a session's, except by a Step or to put it back.
claim never uses Kernel.set_session except [ledger.Ledger.lower, ledger.Ledger.put_back]

// Learns which of your processes are background work, and lowers their priority when the machine is
// crowded.
type Action =
  | watch(Watch)                 // watch until stopped
  | history                      // show what has been learned about each command
  | forget(command: Text)        // learn about a command afresh, by its name in the history
  | protect(commands: Commands)  // never demote these commands, or what they start
  | unprotect(command: Text)     // take a command off that list
  | protected                    // list the protected commands

type Commands = List<protection.Command> where it.size > 0

data Watch {
  interval: Interval = 5s,  // the time between looks
  patience: Patience = 3m,  // how much evidence each step needs, in time spent in long bursts
  under: Pid?,              // only demote this process and its descendants
  sessions: Bool,           // also lower a background job's whole session, and put it back
  dry_run: Bool,            // say what would be demoted, and change no priority
}

type Interval = Duration where 100ms <= it <= 1h, "has to be from 100ms to 1h"
type Patience = Duration where 1s <= it <= 24h, "has to be from 1s to 24h"

Action is cli.Cli

Watch is cli.Cli {
  interval as "--interval TIME", patience as "--patience TIME", under as "--under PID"
}

fn identify(pid: Pid) -> Identity {
  scan.find(pid)?.identity else fail error.other("there's no process {pid}")
}

fn watch(options: Watch) {
  claim if options.dry_run {
    Kernel.lower_thread never called and Kernel.set_session never called
  }

  claim if not options.sessions { ledger.Ledger.lower never called }
  claim before watcher.run(given) {
    given.patience == options.patience.ms()
      and given.interval == options.interval
      and (given.under is none) == (options.under is none)
  }

  settings = Settings {
    interval: options.interval,
    patience: options.patience.ms(),
    under: if options.under is some(pid) { identify(pid) } else { none },
    is_dry_run: options.dry_run,
    zone: zone.local(system.time_zone()),
    lowers_sessions: options.sessions,
  }

  if options.sessions { return watch_sessions(settings) }
  (_, received) = sockets.until_signal([:int, :term, :hup], 5s, () => watcher.run(settings))
  if received is some(signal) { Signals.exit_with_signal(signal) }
}

// It has to get as far as putting the sessions back, which takes 100 ms for each.
fn watch_sessions(settings: Settings) {
  (is_output_open, received) = sockets.until_signal(
    [:int, :term, :hup, :quit, :xcpu],
    forever,
    () => { printer.run_watcher(settings) },
  )

  if received is some(signal) {
    Signals.exit_with_signal(signal)
  } else if not is_output_open {
    Signals.exit_with_signal(:pipe)
  }
}

fn show_history() {
  learned = forgetting.load_history()
  for command in learned.commands.keys().sorted() {
    Console.print(explain.reputation(command, learned.of(command)))
  }
}

fn forget(name: Text) {
  for started in forgetting.forget(name).sorted() {
    io.print_error("sure-enough: {explain.kept_start(name, started)}")
  }
}

fn run(action: Action) {
  match action {
    :watch(options) => watch(options)
    :history => show_history()
    :forget(command) => forget(command)
    :protect(commands) => {
      protection.protect(commands)
      unseen.warn_of(commands)
    }
    :unprotect(command) => protection.unprotect(command)
    :protected => for command in protection.load() { Console.print(command) }
  }
}

fn main() -> u8 {
  action = cli.read<Action>("sure-enough") catch e { return cli.report(e) }
  run(action) catch e { return io.report(1, "sure-enough: {e}") }
  0
}
