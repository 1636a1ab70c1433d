// A process, and all that has been found out about it.
import ./contention { Contention, Reading }
import ./evidence { Evidence, Patience }
import ./history { History, classify }
import ./process { Identity, Process }
import ./usage { Activity, Usage }

pub data Job {
  process: Process,

  // These are about the program that it's running now.
  activity: Activity? = none,  // Between the latest two looks.
  evidence: Evidence = Evidence.new(),
  contention: Contention = Contention.new(),

  // These marks last for as long as the process does, even if its parent ends or it runs another
  // program.
  was_interactive: Bool = false,
  has_launched_interactive: Bool = false,
  ancestors: Set<Identity> = Set(),
  started_by: Set<Text> = Set(),  // The commands of those ancestors that are the user's.

  // Protected commands. Only the first kind is passed down, so that siblings aren't covered.
  protected_above: Set<Text> = Set(),  // Seen in it or above it.
  protected_below: Set<Text> = Set(),
}

// Moves on to the next look, which shows the process as `current`.
pub fn Job.follow(
  edit self,
  current: Process,
  usage: Usage,
  reading: Reading,
  patience: Patience,
  edit history: History,
) {
  if current.runs_same_as(@process) {
    @activity = usage.activity()
    @evidence.observe(usage, patience)
    @contention.observe(reading)
  } else {
    @record_run(patience, edit history)
    @activity = none
    @evidence = Evidence.new()
    @contention = Contention.new()
  }

  @process = current
}

pub fn Job.record_run(self, patience: Patience, edit history: History) {
  if @process.is_own and classify(@evidence, @was_interactive, patience) is some(run) {
    history.add_run(@process.command(), run)
  }
}
