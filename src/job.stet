// A process, and all that has been found out about it.
import ./contention { Contention, Reading }
import ./evidence { Evidence, Patience }
import ./history { Forgets, History, Run, classify, drops_start }
import ./process { Identity, Process }
import ./usage { Activity, Usage }

pub data Job {
  process: Process,

  // These are about the program that it's running now.
  activity: Activity? = none,  // Between the latest two looks.
  evidence: Evidence = Evidence.new(),
  contention: Contention = Contention.new(),
  session_contention: Contention = Contention.new(),  // With the threads outside its session.

  // These marks last for as long as the process does, even if its parent ends or it runs another
  // program, or the watcher is restarted.
  was_interactive: Bool = false,
  has_launched_interactive: Bool = false,
  ancestors: Set<Identity> = Set(),
  started_by: Set<Text> = Set(),       // The user's commands that they ran, or that it ran earlier.
  started_through: Set<Text> = Set(),  // Those that had led to its ancestors, by starts or execs.

  // Every command seen in it or above it, or that was handed down to it. Any of them may be
  // protected later.
  lineage: Set<Text> = Set(),

  // Protected commands. Only the first kind is passed down, so that siblings aren't covered.
  protected_above: Set<Text> = Set(),  // Seen in it or above it.
  protected_below: Set<Text> = Set(),

  // What was forgotten while it ran, and that it mustn't bring back into the history.
  forgotten_runs: Set<Text> = Set(),      // These commands' runs, until it runs another.
  forgotten_starts: Set<Start> = Set(),   // These too only last until then.
  forgotten_starters: Set<Text> = Set(),  // That these launch interactive programs.
  forgotten_window: Text? = none,         // That this one has a window, until that closes.
}

// That one command has led to another, which was protected.
pub data Start { starter: Text, started: Text }

// What a restart keeps of a job.
pub data Marks {
  was_interactive: Bool,
  has_launched_interactive: Bool,
  ancestors: Set<Identity>,
  started_by: Set<Text>,
  started_through: Set<Text> = Set(),
  lineage: Set<Text> = Set(),
  protected_above: Set<Text>,
  protected_below: Set<Text>,
  forgotten_runs: Set<Text> = Set(),
  forgotten_starts: Set<Start> = Set(),
  forgotten_starters: Set<Text> = Set(),
  forgotten_window: Text? = none,

  // What the latest look showed of it.
  command: Text? = none,  // If it's the user's own.
  has_window: Bool = false,
}

pub type SavedMarks = Map<Identity, Marks>

// Its own reasons to be left alone all stay. If it's only found to be interactive or protected
// later, that's news about its starters, and isn't covered.
pub fn Marks.forget(edit self, forgets: Forgets) {
  claim @has_forgotten(old self, forgets)

  @forgotten_starts.add_all(@starts_dropped_by(forgets))
  related = forgets.keys().filter(command => @lineage.has(command) or @started_by.has(command))
  @forgotten_runs.extend(related)
  if @was_interactive or @has_launched_interactive or not @protected_above.is_empty() {
    @forgotten_starters.extend(related)
  }

  if @has_window and @command is some(its) and forgets.has(its) { @forgotten_window = its }
}

fn Marks.starts_dropped_by(self, forgets: Forgets) -> Set<Start> {
  claim every start: Start { result.has(start) == @is_dropped(start, forgets) }

  var dropped = Set<Start>()
  for starter, forget in forgets {
    invariant every start: Start {
      dropped.has(start) == (@is_dropped(start, forgets) and not _rest.has(start.starter))
    }

    if not @started_by.has(starter) and not @started_through.has(starter) { continue }
    spec before = dropped
    for started in @protected_above {
      invariant every start: Start {
        is_new =
          start.starter == starter and @is_dropped(start, forgets) and not _rest.has(start.started)
        dropped.has(start) == (before.has(start) or is_new)
      }

      if not forget.kept_starts.has(started) { _ = dropped.add(Start { starter, started }) }
    }
  }

  dropped
}

spec fn Marks.is_dropped(self, start: Start, forgets: Forgets) -> Bool {
  (@started_by.has(start.starter) or @started_through.has(start.starter))
    and @protected_above.has(start.started)
    and drops_start(forgets, start.starter, start.started)
}

pub spec fn Marks.keeps(self, was: Marks) -> Bool {
  identical(self, Marks {
    ..was,
    forgotten_runs: @forgotten_runs,
    forgotten_starts: @forgotten_starts,
    forgotten_starters: @forgotten_starters,
    forgotten_window: @forgotten_window,
  }) and @forgotten_starters.has_all(was.forgotten_starters)
}

pub spec fn Marks.has_forgotten(self, was: Marks, forgets: Forgets) -> Bool {
  has_told =
    was.was_interactive or was.has_launched_interactive or not was.protected_above.is_empty()
  is_window_new = was.has_window and was.command is some(its) and forgets.has(its)
  window = if is_window_new { was.command } else { was.forgotten_window }
  @keeps(was)
    and @forgotten_window == window
    and (every start: Start {
      @forgotten_starts.has(start)
        == (was.forgotten_starts.has(start) or was.is_dropped(start, forgets))
    })
    and every command: Text {
      is_new = forgets.has(command) and (was.lineage.has(command) or was.started_by.has(command))
      @forgotten_runs.has(command) == (was.forgotten_runs.has(command) or is_new)
        and @forgotten_starters.has(command)
          == (was.forgotten_starters.has(command) or (is_new and has_told))
    }
}

// The job that has just these marks.
pub fn Job.new(process: Process, saved: Marks?) -> Job {
  claim identical(result.process, process) and result.is_fresh()

  marks = saved else return Job { process }
  Job {
    process,
    was_interactive: marks.was_interactive,
    has_launched_interactive: marks.has_launched_interactive,
    ancestors: marks.ancestors,
    started_by: marks.started_by,
    started_through: marks.started_through,
    lineage: marks.lineage,
    protected_above: marks.protected_above,
    protected_below: marks.protected_below,
    forgotten_runs: marks.forgotten_runs,
    forgotten_starts: marks.forgotten_starts,
    forgotten_starters: marks.forgotten_starters,
    forgotten_window: marks.forgotten_window,
  }
}

// The job for a process that this watcher hasn't seen before, though an earlier one may have.
pub fn Job.resume(process: Process, saved: Marks?) -> Job {
  claim identical(result.process, process) and result.is_fresh() and result.resumes(saved)

  var job = Job.new(process, saved)
  if saved?.command is some(earlier) and process.has_left(earlier) { job.note_exec_from(earlier) }
  job
}

// It has those marks, and was started by the command in them if it has left that since.
pub spec fn Job.resumes(self, saved: Marks?) -> Bool {
  was = Job.new(@process, saved)
  if saved?.command is some(earlier) and @process.has_left(earlier) {
    @has_marks_of(Job {
      ..was,
      started_by: @started_by,
      forgotten_runs: @forgotten_runs,
      forgotten_starts: @forgotten_starts,
    })
      and @forgotten_runs.is_empty()
      and @forgotten_starts.is_empty()
      and every command: Text {
        @started_by.has(command) == (was.started_by.has(command) or command == earlier)
      }
  } else {
    @has_marks_of(was)
  }
}

fn Job.note_exec_from(edit self, command: Text) {
  _ = @started_by.add(command)
  @forgotten_runs = Set()
  @forgotten_starts = Set()
}

// Nothing is kept about a process that has ended, so the ancestors are those still among `jobs`.
pub fn Job.marks(self, jobs: Map<Identity, Job>) -> Marks {
  claim result.are_those_of(self, jobs)

  Marks {
    was_interactive: @was_interactive,
    has_launched_interactive: @has_launched_interactive,
    ancestors: @ancestors.filter(ancestor => jobs.has(ancestor)),
    started_by: @started_by,
    started_through: @started_through,
    lineage: @lineage,
    protected_above: @protected_above,
    protected_below: @protected_below,
    forgotten_runs: @forgotten_runs,
    forgotten_starts: @forgotten_starts,
    forgotten_starters: @forgotten_starters,
    forgotten_window: @forgotten_window,
    command: if @process.is_own { @process.command() } else { none },
    has_window: @process.contact is :window,
  }
}

// Whether the history is told that its own command has a window.
pub fn Job.shows_window(self) -> Bool {
  @process.is_own and @process.contact is :window and @forgotten_window != @process.command()
}

// Whether it makes the command a launcher in the history.
pub spec fn Job.makes_launcher(self, command: Text) -> Bool {
  ((@was_interactive or @has_launched_interactive) and @has_starter(command))
    or (@shows_window() and @process.command() == command)
}

// The user's commands that it comes from, by any chain of starts and execs that was seen.
pub fn Job.origins(self) -> Set<Text> {
  claim every command: Text { result.has(command) == @has_origin(command) }

  @started_by.union(@started_through)
}

pub spec fn Job.has_origin(self, command: Text) -> Bool {
  @started_by.has(command) or @started_through.has(command)
}

// The commands that the history is told of if it's interactive or a launcher.
pub fn Job.starters(self) -> Set<Text> {
  claim every command: Text { result.has(command) == @has_starter(command) }

  @started_by.difference(@forgotten_starters)
}

pub spec fn Job.has_starter(self, command: Text) -> Bool {
  @started_by.has(command) and not @forgotten_starters.has(command)
}

// Nothing that's known of it so far can put what's forgotten back in the history.
pub spec fn Job.is_silent_on(self, forgets: Forgets) -> Bool {
  every command, forget in forgets {
    (@forgotten_runs.has(command) or not @lineage.has(command))
      and not @makes_launcher(command)
      and (not @has_origin(command) or every started in @protected_above {
        forget.kept_starts.has(started)
          or @forgotten_starts.has(Start { starter: command, started })
      })
  }
}

// They would bring back every mark of the job, including any kind that's added later.
pub spec fn Marks.are_those_of(self, job: Job, jobs: Map<Identity, Job>) -> Bool {
  Job.new(job.process, self).has_marks_of(Job { ..job, ancestors: @ancestors })
    and @command == (if job.process.is_own { job.process.command() } else { none })
    and @has_window == (job.process.contact is :window)
    and every other: Identity {
      @ancestors.has(other) == (job.ancestors.has(other) and jobs.has(other))
    }
}

// It has no evidence against it, and no readings of contention.
pub spec fn Job.is_fresh(self) -> Bool {
  @evidence.watched == 0
    and not @evidence.is_busy
    and not @evidence.is_in_burst
    and @contention.readings.is_empty()
    and @session_contention.readings.is_empty()
    and @activity is none
}

// A job's evidence and contention move on by one look, or start again if it has run another
// program.
pub spec fn Job.follows(
  self,
  was: Job,
  usage: Usage,
  reading: Reading,
  session_reading: Reading,
  patience: Patience,
) -> Bool {
  is_same_run = @process.executable == was.process.executable
    and @process.command() == was.process.command()
    and @process.is_own == was.process.is_own
  if not is_same_run { return @is_fresh() }
  @activity == usage.activity()
    and @evidence.follows(was.evidence, usage, patience)
    and @contention.follows(was.contention, reading)
    and @session_contention.follows(was.session_contention, session_reading)
}

pub spec fn Job.has_marks_of(self, other: Job) -> Bool {
  identical(self, Job {
    ..other,
    process: @process,
    activity: @activity,
    evidence: @evidence,
    contention: @contention,
    session_contention: @session_contention,
  })
}

// Its marks are as they were, apart from a command that it has just left for another, and a window
// that it has closed.
pub spec fn Job.carries_marks_of(self, was: Job) -> Bool {
  is_replaced = @process.has_replaced(was.process)
  is_closed = @process.contact is :detached | :terminal
  @has_marks_of(Job {
    ..was,
    started_by: @started_by,
    forgotten_runs: @forgotten_runs,
    forgotten_starts: @forgotten_starts,
    forgotten_window: if is_closed { none } else { was.forgotten_window },
  })
    and (every start: Start {
      @forgotten_starts.has(start) == (was.forgotten_starts.has(start) and not is_replaced)
    })
    and every command: Text {
      @started_by.has(command)
          == (was.started_by.has(command) or (is_replaced and command == was.process.command()))
        and @forgotten_runs.has(command) == (was.forgotten_runs.has(command) and not is_replaced)
    }
}

pub spec fn Job.is_run_of(self, other: Job) -> Bool {
  identical(@process, other.process)
    and @activity == other.activity
    and @evidence == other.evidence
    and @contention == other.contention
    and @session_contention == other.session_contention
}

pub spec fn Job.keeps_marks_of(self, was: Job) -> Bool {
  (@was_interactive or not was.was_interactive)
    and (@has_launched_interactive or not was.has_launched_interactive)
    and @ancestors.has_all(was.ancestors)
    and @started_by.has_all(was.started_by)
    and @started_through.has_all(was.started_through)
    and @lineage.has_all(was.lineage)
    and @protected_above.has_all(was.protected_above)
    and @protected_below.has_all(was.protected_below)
    and @forgotten_starters.has_all(was.forgotten_starters)
}

pub spec fn Job.hides_no_more_than(self, was: Job) -> Bool {
  was.forgotten_starts.has_all(@forgotten_starts)
    and (@forgotten_window is none or @forgotten_window == was.forgotten_window)
}

// Moves on to the next look, which shows the process as `current`.
pub fn Job.follow(
  edit self,
  current: Process,
  usage: Usage,
  reading: Reading,
  session_reading: Reading,
  patience: Patience,
  edit history: History,
) {
  claim identical(@process, current) and @carries_marks_of(old self)
  claim @follows(old self, usage, reading, session_reading, patience)
  claim history.has_launchers_of(old history)

  if current.runs_same_as(@process) {
    @activity = usage.activity()
    @evidence.observe(usage, patience)
    @contention.observe(reading)
    @session_contention.observe(session_reading)
  } else {
    @record_run(patience, edit history)
    @activity = none
    @evidence = Evidence.new()
    @contention = Contention.new()
    @session_contention = Contention.new()
  }

  if current.has_replaced(@process) { @note_exec_from(@process.command()) }
  if current.contact is :detached | :terminal { @forgotten_window = none }
  @process = current
}

pub fn Job.record_run(self, patience: Patience, edit history: History) {
  claim history.has_launchers_of(old history)

  // Only the user's own runs are remembered, and one that was interactive wasn't background work.
  claim if not @process.is_own
      or 2 * @evidence.watched < patience
      or @forgotten_runs.has(@process.command()) {
    identical(history, old history)
  } else {
    is_background = not @was_interactive and 4 * @evidence.busy >= 3 * @evidence.watched
    history.of(@process.command()).runs.last()
      == if is_background { Run.background } else { :other }
  }

  if @forgotten_runs.has(@process.command()) { return }
  if @process.is_own and classify(@evidence, @was_interactive, patience) is some(run) {
    history.add_run(@process.command(), run)
  }
}
