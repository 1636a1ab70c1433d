// What a watcher has learned about commands and processes, and how much of that is on disk.
import ./evidence { Patience }
import ./family { have_same_keys }
import ./history { Forgets, History }
import ./marks { SavedMarks }
import ./state
import ./tracker { Look, Tracker, has_recalled, has_saved_marks_of, keep_marks_of }

pub type Knowledge {
  pub readonly history: History,
  pub tracker: Tracker = Tracker.new(),

  // What history.json and processes.json have.
  pub readonly saved_history: History,
  pub readonly saved_marks: SavedMarks,
}

pub fn Knowledge.load() -> Knowledge {
  history = state.load_history()
  Knowledge { history, saved_history: history, saved_marks: state.load_marks() }
}

// No job has lost a mark, and each new one has those that were saved for it.
pub spec fn Knowledge.keeps_marks_of(self, was: Knowledge) -> Bool {
  keep_marks_of(@tracker.jobs, was.tracker.jobs)
    and has_recalled(@tracker.jobs, was.tracker.jobs, was.saved_marks)
}

pub fn Knowledge.observe(edit self, look: Look, patience: Patience) {
  @tracker.observe(look, @saved_marks, patience, edit @history)
}

// This is finished before anything more is learned, so it does no harm to repeat it after a failure
// or a kill.
pub fn Knowledge.forget(edit self, forgets: Forgets) {
  // Just those commands leave the history, apart from their having started what was protected.
  claim @history.has_forgotten(forgets) and @history.keeps_starts_of(old @history, forgets)
  claim every other: Text {
    forgets.has(other)
      or identical(@history.commands.get(other), (old @history).commands.get(other))
  }

  // No process loses a reason to be left alone.
  claim have_same_keys(@tracker.jobs, old @tracker.jobs)
  claim every identity, job in @tracker.jobs { job.marks.keep((old @tracker.jobs)[identity].marks) }
  claim has_saved_marks_of(@saved_marks, old @saved_marks, @tracker.jobs)

  // None of them can bring that back by what's known of it so far.
  claim every _, job in @tracker.jobs { job.process.is_kernel or job.is_silent_on(forgets) }

  // The list is only cleared once both files are saved.
  claim before state.save_forgotten(_) {
    state.save_marks returned _
      and last state.save_history(saved) returned _
      and saved.has_forgotten(forgets)
  }

  claim if succeeds and not forgets.is_empty() { state.save_forgotten returned _ }

  if forgets.is_empty() { return }
  @history = @history.without(forgets)
  marks = @tracker.forget(forgets, @saved_marks)

  // Both are saved even if they seem unchanged, since a save that failed may have replaced a file.
  state.save_marks(marks)
  @saved_marks = marks
  state.save_history(@history)
  @saved_history = @history
  state.save_forgotten(Map())
}

pub spec fn Knowledge.is_saved(self) -> Bool {
  @saved_history == @history and are_marks_of(@saved_marks, @tracker)
}

spec fn are_marks_of(marks: SavedMarks, followed: Tracker) -> Bool {
  opaque

  marks == followed.to_save()
}

pub spec fn Knowledge.has_only_saved(self, was: Knowledge) -> Bool {
  identical(@history, was.history) and identical(@tracker, was.tracker)
}

// If one file can't be written, the other still is.
pub fn Knowledge.save(edit self) {
  claim if succeeds { @is_saved() }
  claim @has_only_saved(old self)

  @save_marks() catch e {
    @save_history()
    fail e
  }

  @save_history()
}

fn Knowledge.save_marks(edit self) {
  claim if succeeds { are_marks_of(@saved_marks, @tracker) }
  claim @saved_marks == old @saved_marks
    or (any state.save_marks(saved) returned _ { saved == @saved_marks })

  marks = @tracker.to_save()
  if marks == @saved_marks { return }
  state.save_marks(marks)
  @saved_marks = marks
}

fn Knowledge.save_history(edit self) {
  claim if succeeds { @saved_history == @history }
  claim @saved_history == old @saved_history
    or (any state.save_history(saved) returned _ { saved == @saved_history })

  if @history == @saved_history { return }
  state.save_history(@history)
  @saved_history = @history
}
