// Passes what's known of each process down to its descendants and up to its ancestors.
import ./job { Job }
import ./process { Identity, Pid, Process, Processes }

// Takes a job for each of the processes.
pub fn mark(edit jobs: Map<Identity, Job>, processes: Processes, protected: [Text]) {
  mark_each(edit jobs, processes, protected)
  pass_down(edit jobs, processes)
  pass_up(edit jobs, protected)
}

fn mark_each(edit jobs: Map<Identity, Job>, processes: Processes, protected: [Text]) {
  parents = Set.of(processes.filter_map((_, child) => child.parent))
  for identity, edit job in jobs {
    if is_interactive(job, parents.has(identity.pid)) { job.was_interactive = true }
    job.protected_above.extend(protected.filter(command => job.process.answers_to(command)))
  }
}

// A process at a terminal may be only a compiler or a converter. But one that sleeps there, with no
// child to wait for, is probably waiting for a key.
fn is_interactive(job: Job, has_child: Bool) -> Bool {
  is_waiting = job.activity is some(:asleep) and not has_child
  job.process.contact is :window or (job.process.contact is :terminal and is_waiting)
}

// What a process hands down to its descendants.
data Legacy { command: Text, protected: Set<Text> }

fn pass_down(edit jobs: Map<Identity, Job>, processes: Processes) {
  var legacies = Map<Identity, Legacy>()
  for identity, job in jobs {
    legacies[identity] = Legacy { command: job.process.command(), protected: job.protected_above }
  }

  for identity, edit job in jobs {
    for pid in ancestors_of(identity.pid, processes) {
      ancestor = processes[pid]
      legacy = legacies[ancestor.identity]
      _ = job.ancestors.add(ancestor.identity)
      if ancestor.is_own { _ = job.started_by.add(legacy.command) }
      job.protected_above.add_all(legacy.protected)
      if is_helper(job.process, ancestor) { job.was_interactive = true }
    }
  }
}

// A browser's tabs run in copies of its own program, which have no windows themselves.
fn is_helper(descendant: Process, ancestor: Process) -> Bool {
  ancestor.contact is :window and ancestor.executable == descendant.executable
}

// A look isn't instant, so if a pid is reused during one, the parents can even form a circle.
fn ancestors_of(pid: Pid, processes: Processes) -> Set<Pid> {
  var ancestors = Set<Pid>(), current = pid
  while processes[current].parent is some(parent) and processes.has(parent) {
    if not ancestors.add(parent) { break }
    current = parent
  }

  ancestors
}

// This goes by the ancestors that a job remembers, since those in between may have ended.
fn pass_up(edit jobs: Map<Identity, Job>, protected: [Text]) {
  launchers = ancestors_where(jobs, job => job.was_interactive)
  for identity, edit job in jobs {
    if launchers.has(identity) { job.has_launched_interactive = true }
  }

  for command in protected {
    starters = ancestors_where(jobs, job => job.protected_above.has(command))
    for identity, edit job in jobs {
      if starters.has(identity) { _ = job.protected_below.add(command) }
    }
  }
}

fn ancestors_where(jobs: Map<Identity, Job>, is_wanted: fn(Job) -> Bool) -> Set<Identity> {
  var ancestors = Set<Identity>()
  for _, job in jobs {
    if is_wanted(job) { ancestors.add_all(job.ancestors) }
  }

  ancestors
}
