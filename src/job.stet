// A process, and all that has been found out about it.
import ./contention { Contention, Reading }
import ./evidence { Evidence, Patience }
import ./history { History, Run, classify }
import ./process { Identity, Process }
import ./usage { Activity, Usage }

pub data Job {
  process: Process,

  // These are about the program that it's running now.
  activity: Activity? = none,  // Between the latest two looks.
  evidence: Evidence = Evidence.new(),
  contention: Contention = Contention.new(),

  // These marks last for as long as the process does, even if its parent ends or it runs another
  // program.
  was_interactive: Bool = false,
  has_launched_interactive: Bool = false,
  ancestors: Set<Identity> = Set(),
  started_by: Set<Text> = Set(),  // The user's commands that they ran, or that it ran earlier.

  // Protected commands. Only the first kind is passed down, so that siblings aren't covered.
  protected_above: Set<Text> = Set(),  // Seen in it or above it.
  protected_below: Set<Text> = Set(),
}

// It has no evidence against it, and no readings of contention.
pub spec fn Job.is_fresh(self) -> Bool {
  @evidence.watched == 0
    and not @evidence.is_busy
    and not @evidence.is_in_burst
    and @contention.readings.is_empty()
    and @activity is none
}

// A job's evidence and contention move on by one look, or start again if it has run another
// program.
pub spec fn Job.follows(
  self,
  was: Job,
  usage: Usage,
  reading: Reading,
  patience: Patience,
) -> Bool {
  is_same_run = @process.executable == was.process.executable
    and @process.command() == was.process.command()
    and @process.is_own == was.process.is_own
  if not is_same_run { return @is_fresh() }
  @activity == usage.activity()
    and @evidence.follows(was.evidence, usage, patience)
    and @contention.follows(was.contention, reading)
}

pub spec fn Job.has_marks_of(self, other: Job) -> Bool {
  identical(self, Job {
    ..other,
    process: @process,
    activity: @activity,
    evidence: @evidence,
    contention: @contention,
  })
}

// Its marks are as they were, apart from a command that it has just left for another.
pub spec fn Job.carries_marks_of(self, was: Job) -> Bool {
  @has_marks_of(Job { ..was, started_by: @started_by }) and every command: Text {
    @started_by.has(command)
      == (was.started_by.has(command)
        or (@process.has_replaced(was.process) and command == was.process.command()))
  }
}

pub spec fn Job.is_run_of(self, other: Job) -> Bool {
  identical(@process, other.process)
    and @activity == other.activity
    and @evidence == other.evidence
    and @contention == other.contention
}

pub spec fn Job.keeps_marks_of(self, was: Job) -> Bool {
  (@was_interactive or not was.was_interactive)
    and (@has_launched_interactive or not was.has_launched_interactive)
    and @ancestors.has_all(was.ancestors)
    and @started_by.has_all(was.started_by)
    and @protected_above.has_all(was.protected_above)
    and @protected_below.has_all(was.protected_below)
}

// Moves on to the next look, which shows the process as `current`.
pub fn Job.follow(
  edit self,
  current: Process,
  usage: Usage,
  reading: Reading,
  patience: Patience,
  edit history: History,
) {
  claim identical(@process, current) and @carries_marks_of(old self)
  claim @follows(old self, usage, reading, patience)
  claim history.has_launchers_of(old history)

  if current.runs_same_as(@process) {
    @activity = usage.activity()
    @evidence.observe(usage, patience)
    @contention.observe(reading)
  } else {
    @record_run(patience, edit history)
    @activity = none
    @evidence = Evidence.new()
    @contention = Contention.new()
  }

  if current.has_replaced(@process) { _ = @started_by.add(@process.command()) }
  @process = current
}

pub fn Job.record_run(self, patience: Patience, edit history: History) {
  claim history.has_launchers_of(old history)

  // Only the user's own runs are remembered, and one that was interactive wasn't background work.
  claim if not @process.is_own or 2 * @evidence.watched < patience {
    identical(history, old history)
  } else {
    is_background = not @was_interactive and 4 * @evidence.busy >= 3 * @evidence.watched
    history.of(@process.command()).runs.last()
      == if is_background { Run.background } else { :other }
  }

  if @process.is_own and classify(@evidence, @was_interactive, patience) is some(run) {
    history.add_run(@process.command(), run)
  }
}
