import cli
import io
import ./protection

// Learns which of your processes are background work, and lowers their priority when the machine is
// crowded.
type Action =
  | protect(commands: Commands)  // never demote these commands, or what they start
  | unprotect(command: Text)     // take a command off that list
  | protected                    // list the protected commands

type Commands = List<protection.Command> where it.size > 0

Action is cli.Cli

fn run(action: Action) {
  match action {
    :protect(commands) => protection.protect(commands)
    :unprotect(command) => protection.unprotect(command)
    :protected => for command in protection.load() { Console.print(command) }
  }
}

fn main() -> u8 {
  action = cli.read<Action>("sure-enough") catch e { return cli.report(e) }
  run(action) catch e { return io.report(1, "sure-enough: {e}") }
  0
}
