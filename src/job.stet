// A process, and all that has been found out about it.
import format
import ./contention { Contention, Reading }
import ./evidence { Evidence, Patience }
import ./history { Forgets, History, Run, classify, drops_start }
import ./marks { Marks, SavedJob, Start, marks_in }
import ./process { Identity, Process }
import ./usage { Activity, Usage }

pub data Job {
  process: Process,
  marks: Marks = Marks.new(),

  // These are about the program that it's running now.
  activity: Activity? = none,  // Between the latest two looks.
  evidence: Evidence = Evidence.new(),
  contention: Contention = Contention.new(),
  session_contention: Contention = Contention.new(),  // With the threads outside its session.
}

// The job for a process that this watcher hasn't seen before, though an earlier one may have.
pub fn Job.resume(process: Process, saved: SavedJob?) -> Job {
  claim identical(result.process, process) and result.is_fresh() and result.resumes(saved)

  earlier = saved else return Job { process }
  var job = Job { process, marks: earlier.marks.value }
  if earlier.command is some(left) and process.has_left(left) { job.marks.note_exec_from(left) }
  job
}

// It has those marks, and was started by the command in them if it has left that since.
pub spec fn Job.resumes(self, saved: SavedJob?) -> Bool {
  has_left = saved?.command is some(earlier) and @process.has_left(earlier)
  @marks.carry_on(marks_in(saved), if has_left { saved?.command } else { none })
}

// Nothing is kept about a process that has ended, so the ancestors are those still among `jobs`.
pub fn Job.to_save(self, jobs: Map<Identity, Job>) -> SavedJob {
  claim @is_saved_as(result, jobs)

  ancestors = @marks.ancestors.filter(ancestor => jobs.has(ancestor))
  SavedJob {
    marks: format.Flat(Marks { ..@marks, ancestors }),
    command: if @process.is_own { @process.command() } else { none },
    has_window: @process.contact is :window,
  }
}

pub spec fn Job.is_saved_as(self, saved: SavedJob, jobs: Map<Identity, Job>) -> Bool {
  kept = saved.marks.value
  identical(kept, Marks { ..@marks, ancestors: kept.ancestors })
    and saved.command == (if @process.is_own { @process.command() } else { none })
    and saved.has_window == (@process.contact is :window)
    and every other: Identity {
      kept.ancestors.has(other) == (@marks.ancestors.has(other) and jobs.has(other))
    }
}

// Whether the history is told that its own command has a window.
pub fn Job.shows_window(self) -> Bool {
  @process.is_own and @process.contact is :window and @marks.forgotten_window != @process.command()
}

// Whether it makes the command a launcher in the history.
pub spec fn Job.makes_launcher(self, command: Text) -> Bool {
  ((@marks.was_interactive or @marks.has_launched_interactive)
      and @marks.has_possible_launcher(command))
    or (@shows_window() and @process.command() == command)
}

// Keeps it from bringing those commands back into the history.
pub fn Job.forget(edit self, forgets: Forgets) {
  claim identical(self, Job { ..old self, marks: @marks }) and @follows_forget(old self, forgets)
  claim @marks.have_forgotten(
    old @marks,
    forgets,
    if @process.is_own and @process.contact is :window { @process.command() } else { none },
  )

  has_own_window = @process.is_own and @process.contact is :window
  @marks.forget(forgets, if has_own_window { @process.command() } else { none })
}

// It loses no reason to be left alone, and still tells of having led to a command that was
// protected at the `forget`.
pub spec fn Job.follows_forget(self, was: Job, forgets: Forgets) -> Bool {
  opaque

  @marks.keep(was.marks) and @is_silent_on(forgets) and @drops_only(was, forgets)
}

pub spec fn Job.drops_only(self, was: Job, forgets: Forgets) -> Bool {
  every start in @marks.forgotten_protected_starts {
    was.marks.forgotten_protected_starts.has(start)
      or drops_start(forgets, start.starter, start.started)
  }
}

// Nothing that's known of it so far can put what's forgotten back in the history.
pub spec fn Job.is_silent_on(self, forgets: Forgets) -> Bool {
  every command, forget in forgets {
    (@marks.forgotten_runs.has(command) or not @marks.protectable_names.has(command))
      and not @makes_launcher(command)
      and (not @marks.has_starter(command) or every started in @marks.protected_above {
        forget.kept_starts.has(started)
          or @marks.forgotten_protected_starts.has(Start { starter: command, started })
      })
  }
}

// It has no evidence against it, and no readings of contention.
pub spec fn Job.is_fresh(self) -> Bool {
  @evidence.watched == 0
    and not @evidence.is_busy
    and not @evidence.is_in_burst
    and @contention.readings.is_empty()
    and @session_contention.readings.is_empty()
    and @activity is none
}

// A job's evidence and contention move on by one look, or start again if it has run another
// program.
pub spec fn Job.follows(
  self,
  was: Job,
  usage: Usage,
  reading: Reading,
  session_reading: Reading,
  patience: Patience,
) -> Bool {
  is_same_run = @process.executable == was.process.executable
    and @process.command() == was.process.command()
    and @process.is_own == was.process.is_own
  if not is_same_run { return @is_fresh() }
  @activity == usage.activity()
    and @evidence.follows(was.evidence, usage, patience)
    and @contention.follows(was.contention, reading)
    and @session_contention.follows(was.session_contention, session_reading)
}

// Its marks are as they were, apart from a command that it has just left for another, and a window
// that it has closed.
pub spec fn Job.carries_marks_of(self, was: Job) -> Bool {
  is_closed = @process.contact is :detached | :terminal
  @marks.carry_on(
    Marks {
      ..was.marks,
      forgotten_window: if is_closed { none } else { was.marks.forgotten_window },
    },
    if @process.has_replaced(was.process) { was.process.command() } else { none },
  )
}

pub spec fn Job.is_run_of(self, other: Job) -> Bool {
  identical(@process, other.process)
    and @activity == other.activity
    and @evidence == other.evidence
    and @contention == other.contention
    and @session_contention == other.session_contention
}

// Moves on to the next look, which shows the process as `current`.
pub fn Job.follow(
  edit self,
  current: Process,
  usage: Usage,
  reading: Reading,
  session_reading: Reading,
  patience: Patience,
  edit history: History,
) {
  claim identical(@process, current) and @carries_marks_of(old self)
  claim @follows(old self, usage, reading, session_reading, patience)
  claim history.has_launchers_of(old history)

  if current.runs_same_as(@process) {
    @activity = usage.activity()
    @evidence.observe(usage, patience)
    @contention.observe(reading)
    @session_contention.observe(session_reading)
  } else {
    @record_run(patience, edit history)
    @activity = none
    @evidence = Evidence.new()
    @contention = Contention.new()
    @session_contention = Contention.new()
  }

  if current.has_replaced(@process) { @marks.note_exec_from(@process.command()) }
  if current.contact is :detached | :terminal { @marks.forgotten_window = none }
  @process = current
}

pub fn Job.record_run(self, patience: Patience, edit history: History) {
  claim history.has_launchers_of(old history)

  // Only the user's own runs are remembered, and one that was interactive wasn't background work.
  claim if not @process.is_own
      or 2 * @evidence.watched < patience
      or @marks.forgotten_runs.has(@process.command()) {
    identical(history, old history)
  } else {
    is_background = not @marks.was_interactive and 4 * @evidence.busy >= 3 * @evidence.watched
    history.of(@process.command()).runs.last()
      == if is_background { Run.background } else { :other }
  }

  if @marks.forgotten_runs.has(@process.command()) { return }
  if @process.is_own and classify(@evidence, @marks.was_interactive, patience) is some(run) {
    history.add_run(@process.command(), run)
  }
}
