// What's remembered of a process for as long as it lasts, even if its parent ends, it runs another
// program or the watcher is restarted.
import format
import json { Json }
import ./history { Forgets, drops_start }
import ./process { Identity }

// A field that has no default is one that every release has saved.
pub data Marks {
  was_interactive: Bool,
  has_launched_interactive: Bool,
  ancestors: Set<Identity>,  // Those that it has been seen below.

  // The user's commands that led to it. If it's interactive, the near ones go into the history as
  // launchers. If it's protected, both kinds do, as having started it.
  near_starters: Set<Text>,             // Seen above it, or in it before an exec.
  distant_starters: Set<Text> = Set(),  // All the starters of those above it.

  // Protecting any of these, even later, protects it. Unlike the starters, they include its own
  // command and other users'. They're what was seen in it or above it, and all that those had.
  protectable_names: Set<Text> = Set(),

  // Protected commands. Only the first kind is passed down, so that siblings aren't covered.
  protected_above: Set<Text>,  // Seen in it or above it.
  protected_below: Set<Text>,

  // What was forgotten while it ran, and that it mustn't bring back into the history. The first two
  // last until it runs another command.
  forgotten_runs: Set<Text> = Set(),               // That these commands have had a run.
  forgotten_protected_starts: Set<Start> = Set(),  // That these led to a protected command.
  forgotten_launchers: Set<Text> = Set(),          // That these launch interactive programs.
  forgotten_window: Text? = none,                  // That this one has a window, until that closes.
}

// processes.json has these under their first names.
pub Marks is Json {
  near_starters as "started_by"
  distant_starters as "started_through"
  protectable_names as "lineage"
  forgotten_protected_starts as "forgotten_starts"
  forgotten_launchers as "forgotten_starters"
}

// That one command has led to another, which was protected.
pub data Start { starter: Text, started: Text }

pub fn Marks.new() -> Marks {
  Marks {
    was_interactive: false,
    has_launched_interactive: false,
    ancestors: Set(),
    near_starters: Set(),
    protected_above: Set(),
    protected_below: Set(),
  }
}

// None has been lost, of the kinds that last for the life of the process.
pub spec fn Marks.keep(self, was: Marks) -> Bool {
  (@was_interactive or not was.was_interactive)
    and (@has_launched_interactive or not was.has_launched_interactive)
    and @ancestors.has_all(was.ancestors)
    and @near_starters.has_all(was.near_starters)
    and @distant_starters.has_all(was.distant_starters)
    and @protectable_names.has_all(was.protectable_names)
    and @protected_above.has_all(was.protected_above)
    and @protected_below.has_all(was.protected_below)
    and @forgotten_launchers.has_all(was.forgotten_launchers)
}

pub spec fn Marks.hide_no_more_than(self, was: Marks) -> Bool {
  was.forgotten_protected_starts.has_all(@forgotten_protected_starts)
    and (@forgotten_window is none or @forgotten_window == was.forgotten_window)
}

// The user's commands that it comes from, by any chain of starts and execs that was seen.
pub fn Marks.all_starters(self) -> Set<Text> {
  claim every command: Text { result.has(command) == @has_starter(command) }

  @near_starters.union(@distant_starters)
}

pub spec fn Marks.has_starter(self, command: Text) -> Bool {
  @near_starters.has(command) or @distant_starters.has(command)
}

// The commands that go into the history as launchers if it's interactive, or a launcher itself.
pub fn Marks.possible_launchers(self) -> Set<Text> {
  claim every command: Text { result.has(command) == @has_possible_launcher(command) }

  @near_starters.difference(@forgotten_launchers)
}

pub spec fn Marks.has_possible_launcher(self, command: Text) -> Bool {
  @near_starters.has(command) and not @forgotten_launchers.has(command)
}

pub fn Marks.note_exec_from(edit self, command: Text) {
  _ = @near_starters.add(command)
  @forgotten_runs = Set()
  @forgotten_protected_starts = Set()
}

// They're as they were, unless the process has `left` a command for another. It was then started by
// that one, and has begun a new run.
pub spec fn Marks.carry_on(self, was: Marks, left: Text?) -> Bool {
  earlier = left else return identical(self, was)
  identical(self, Marks {
    ..was,
    near_starters: @near_starters,
    forgotten_runs: @forgotten_runs,
    forgotten_protected_starts: @forgotten_protected_starts,
  })
    and @forgotten_runs.is_empty()
    and @forgotten_protected_starts.is_empty()
    and every command: Text {
      @near_starters.has(command) == (was.near_starters.has(command) or command == earlier)
    }
}

// Keeps what's known of the process so far from bringing those commands back into the history. Its
// own reasons to be left alone all stay. `windowed` is its command, if it has a window open.
pub fn Marks.forget(edit self, forgets: Forgets, windowed: Text?) {
  claim @have_forgotten(old self, forgets, windowed)

  @forgotten_protected_starts.add_all(@starts_dropped_by(forgets))
  related =
    forgets.keys().filter(command => @protectable_names.has(command) or @near_starters.has(command))
  @forgotten_runs.extend(related)

  // The forgotten run is already known to have launched this process, if it's interactive, a
  // launcher or protected. So it's no news if a protected one, too, opens a window later. But any
  // other is news about its starters once it's found to be interactive.
  if @was_interactive or @has_launched_interactive or not @protected_above.is_empty() {
    @forgotten_launchers.extend(related)
  }

  if windowed is some(command) and forgets.has(command) { @forgotten_window = command }
}

fn Marks.starts_dropped_by(self, forgets: Forgets) -> Set<Start> {
  claim every start: Start { result.has(start) == @is_dropped(start, forgets) }

  var dropped = Set<Start>()
  for starter, forget in forgets {
    invariant every start: Start {
      dropped.has(start) == (@is_dropped(start, forgets) and not _rest.has(start.starter))
    }

    if not @near_starters.has(starter) and not @distant_starters.has(starter) { continue }
    spec before = dropped
    for started in @protected_above {
      invariant every start: Start {
        is_new =
          start.starter == starter and @is_dropped(start, forgets) and not _rest.has(start.started)
        dropped.has(start) == (before.has(start) or is_new)
      }

      if not forget.kept_starts.has(started) { _ = dropped.add(Start { starter, started }) }
    }
  }

  dropped
}

spec fn Marks.is_dropped(self, start: Start, forgets: Forgets) -> Bool {
  @has_starter(start.starter)
    and @protected_above.has(start.started)
    and drops_start(forgets, start.starter, start.started)
}

spec fn Marks.have_only_forgotten(self, was: Marks) -> Bool {
  identical(self, Marks {
    ..was,
    forgotten_runs: @forgotten_runs,
    forgotten_protected_starts: @forgotten_protected_starts,
    forgotten_launchers: @forgotten_launchers,
    forgotten_window: @forgotten_window,
  }) and @forgotten_launchers.has_all(was.forgotten_launchers)
}

pub spec fn Marks.have_forgotten(self, was: Marks, forgets: Forgets, windowed: Text?) -> Bool {
  is_known_launch =
    was.was_interactive or was.has_launched_interactive or not was.protected_above.is_empty()
  is_window_new = windowed is some(its) and forgets.has(its)
  @have_only_forgotten(was)
    and @forgotten_window == (if is_window_new { windowed } else { was.forgotten_window })
    and (every start: Start {
      @forgotten_protected_starts.has(start)
        == (was.forgotten_protected_starts.has(start) or was.is_dropped(start, forgets))
    })
    and every command: Text {
      is_new = forgets.has(command)
        and (was.protectable_names.has(command) or was.near_starters.has(command))
      @forgotten_runs.has(command) == (was.forgotten_runs.has(command) or is_new)
        and @forgotten_launchers.has(command)
          == (was.forgotten_launchers.has(command) or (is_new and is_known_launch))
    }
}

// What a restart keeps of a job.
pub data SavedJob {
  marks: format.Flat<Marks>,

  // What the latest look showed of it.
  command: Text? = none,  // If it's the user's own.
  has_window: Bool = false,
}

pub type SavedMarks = Map<Identity, SavedJob>

pub spec fn marks_in(saved: SavedJob?) -> Marks { saved?.marks.value else Marks.new() }

pub fn SavedJob.forget(edit self, forgets: Forgets) {
  claim @has_only_forgotten(old self)
  claim @marks.value.have_forgotten(
    old @marks.value,
    forgets,
    if @has_window { @command } else { none },
  )

  @marks.value.forget(forgets, if @has_window { @command } else { none })
}

pub spec fn SavedJob.has_only_forgotten(self, was: SavedJob) -> Bool {
  identical(self, SavedJob { ..was, marks: @marks })
    and @marks.value.have_only_forgotten(was.marks.value)
}
