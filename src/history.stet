// What has been learned about each command from its earlier runs.
import json { Json }
import ./evidence { Evidence, Patience }

pub type Run = background | other

const runs_kept = 5

pub type Runs = List<Run> where it.size <= runs_kept

pub data Reputation {
  runs: Runs = [],  // The latest is last.
  launches_interactive: Bool = false,
  has_started: List<Text> = [],  // Commands that were protected at the time.
}

pub type History { pub readonly commands: Map<Text, Reputation> = Map() }
  // Learning never loses a launcher, whether it launched an interactive or a protected command.
  claim every method { @keeps_launchers_of(old self) }

pub spec fn History.keeps_launchers_of(self, earlier: History) -> Bool {
  every command: Text {
    (@of(command).launches_interactive or not earlier.of(command).launches_interactive)
      and every started in earlier.of(command).has_started { @of(command).has_started.has(started) }
  }
}

pub spec fn History.has_launchers_of(self, other: History) -> Bool {
  every command: Text {
    @of(command).launches_interactive == other.of(command).launches_interactive
      and @of(command).has_started == other.of(command).has_started
  }
}

pub History is Json { is_saved = true }

pub fn History.new() -> History { History {} }

pub fn History.of(self, command: Str) -> Reputation {
  claim if @commands.get(command) is some(known) {
    result == known
  } else {
    result.runs.is_empty() and not result.launches_interactive and result.has_started.is_empty()
  }

  @commands.get(command) else Reputation {}
}

// A `forget` takes away all that's known of a command, apart from its having started one of these.
// They're the commands that were protected at the time.
pub data Forget { kept_starts: List<Text> }

// By the commands that are forgotten.
pub type Forgets = Map<Text, Forget>

// Whether it's to be forgotten that one command has started another.
pub spec fn drops_start(forgets: Forgets, starter: Text, started: Text) -> Bool {
  forgets.get(starter) is some(forget) and not forget.kept_starts.has(started)
}

// All that it may have left of those commands is which protected ones they've started.
pub spec fn History.has_forgotten(self, forgets: Forgets) -> Bool {
  every command, forget in forgets {
    @commands.get(command) is not some(left) or left.is_only_starter_of(forget.kept_starts)
  }
}

spec fn Reputation.is_only_starter_of(self, protected: [Text]) -> Bool {
  @runs.is_empty()
    and not @launches_interactive
    and not @has_started.is_empty()
    and every started in @has_started { protected.has(started) }
}

pub spec fn History.keeps_starts_of(self, earlier: History, forgets: Forgets) -> Bool {
  every command: Text {
    every started in earlier.of(command).has_started {
      @of(command).has_started.has(started) or drops_start(forgets, command, started)
    }
  }
}

pub fn History.without(self, forgets: Forgets) -> History {
  claim result.has_forgotten(forgets) and result.keeps_starts_of(self, forgets)
  claim every other: Text {
    forgets.has(other) or identical(result.commands.get(other), @commands.get(other))
  }

  var commands = @commands.filter((command, _) => not forgets.has(command))
  for command, forget in forgets {
    invariant every other: Text {
      if not forgets.has(other) {
        identical(commands.get(other), @commands.get(other))
      } else if _rest.has(other) {
        not commands.has(other)
      } else {
        is_left_of(commands.get(other), @of(other), forgets[other].kept_starts)
      }
    }

    has_started = @of(command).has_started.filter(started => forget.kept_starts.has(started))
    if not has_started.is_empty() { commands[command] = Reputation { has_started } }
  }

  History { commands }
}

spec fn is_left_of(entry: Reputation?, was: Reputation, protected: [Text]) -> Bool {
  (entry is not some(left) or left.is_only_starter_of(protected))
    and every started in was.has_started {
      not protected.has(started) or (entry is some(left) and left.has_started.has(started))
    }
}

pub fn History.add_run(edit self, command: Str, run: Run) {
  claim @has_launchers_of(old self)
  claim @of(command).runs == (old self).of(command).runs.last_items(4) + [run]
  claim every other: Text { other == command or @of(other) == (old self).of(other) }

  edit reputation = @commands.get_or_insert(command, Reputation {})
  reputation.runs = reputation.runs.last_items(runs_kept - 1) + [run]
}

pub fn History.add_launcher(edit self, command: Str) {
  claim @of(command).launches_interactive and @of(command).runs == (old self).of(command).runs
  claim every other: Text { other == command or @of(other) == (old self).of(other) }

  @commands.get_or_insert(command, Reputation {}).launches_interactive = true
}

pub fn History.add_launchers(edit self, launchers: Set<Text>) {
  claim every command: Text {
    @of(command).launches_interactive
      == ((old self).of(command).launches_interactive or launchers.has(command))
  }

  for command in launchers { @add_launcher(command) }
}

pub fn History.add_starters(edit self, starters: Set<Text>, protected: Text) {
  claim every starter in starters { @of(starter).has_started.has(protected) }
  claim every command: Text {
    @of(command).launches_interactive == (old self).of(command).launches_interactive
  }

  for starter in starters {
    _ = @commands.get_or_insert(starter, Reputation {}).has_started.push_unique(protected)
  }
}

// What a finished run says about its command, or none if it was too short to say anything. It
// doesn't matter whether it was demoted, so a mistake can't vouch for the next one.
pub fn classify(evidence: Evidence, was_interactive: Bool, patience: Patience) -> Run? {
  claim (result is none) == (2 * evidence.watched < patience)
  claim if result is some(run) {
    (run is :background) == (not was_interactive and 4 * evidence.busy >= 3 * evidence.watched)
  }

  if 2 * evidence.watched < patience { return none }
  if not was_interactive and 4 * evidence.busy >= 3 * evidence.watched {
    :background
  } else {
    :other
  }
}

pub fn Reputation.background_runs(self) -> Size { @runs.count(run => run is :background) }

// A background run counts for a twentieth of the weight needed, and any other for a tenth against.
pub fn Reputation.weight(self, patience: Patience) -> Int {
  claim 4 * result <= patience

  other_runs = @runs.size - @background_runs()
  (@background_runs() - 2 * other_runs) * patience / 20
}
