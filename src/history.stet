// What has been learned about each command from its earlier runs.
import json { Json }
import ./evidence { Evidence, Patience }

pub type Run = background | other

const runs_kept = 5

pub type Runs = List<Run> where it.size <= runs_kept

pub data Reputation {
  runs: Runs = [],  // The latest is last.
  launches_interactive: Bool = false,
}

pub type History { pub readonly commands: Map<Text, Reputation> = Map() }

pub History is Json { is_saved = true }

pub fn History.new() -> History { History {} }

pub fn History.of(self, command: Str) -> Reputation { @commands.get(command) else Reputation {} }

pub fn History.add_run(edit self, command: Str, run: Run) {
  claim @of(command).launches_interactive == (old self).of(command).launches_interactive

  edit reputation = @commands.get_or_insert(command, Reputation {})
  reputation.runs = reputation.runs.last_items(runs_kept - 1) + [run]
}

pub fn History.add_launcher(edit self, command: Str) {
  claim @of(command).launches_interactive

  @commands.get_or_insert(command, Reputation {}).launches_interactive = true
}

// What a finished run says about its command, or none if it was too short to say anything. It
// doesn't matter whether it was demoted, so a mistake can't vouch for the next one.
pub fn classify(evidence: Evidence, was_interactive: Bool, patience: Patience) -> Run? {
  if 2 * evidence.watched < patience { return none }
  if not was_interactive and 4 * evidence.busy >= 3 * evidence.watched {
    :background
  } else {
    :other
  }
}

pub fn Reputation.background_runs(self) -> Size { @runs.count(run => run is :background) }

// A background run counts for a twentieth of the weight needed, and any other for a tenth against.
pub fn Reputation.weight(self, patience: Patience) -> Int {
  claim 4 * result <= patience

  other_runs = @runs.size - @background_runs()
  (@background_runs() - 2 * other_runs) * patience / 20
}
