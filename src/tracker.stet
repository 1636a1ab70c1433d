// Follows the processes from one look to the next.
import ./contention { Contention, Waits }
import ./evidence { Evidence, Patience }
import ./history { History, classify }
import ./process { Identity, Pid, Process }
import ./usage { Elapsed, Usage }

// A process, and all that has been found out about it.
pub data Job {
  process: Process,
  evidence: Evidence = Evidence.new(),
  contention: Contention = Contention.new(),

  // These last for as long as the process does, even if its parent ends or it runs another program.
  was_interactive: Bool = false,
  has_launched_interactive: Bool = false,
  ancestors: Set<Identity> = Set(),
  started_by: Set<Text> = Set(),  // The commands of those ancestors that are the user's.

  // Protected commands. Only the first kind is passed down, so that siblings aren't covered.
  protected_above: Set<Text> = Set(),  // Seen in it or above it.
  protected_below: Set<Text> = Set(),
}

pub type Tracker { pub readonly jobs: Map<Identity, Job> = Map() }

pub fn Tracker.new() -> Tracker { Tracker {} }

pub data Look { processes: List<Process>, elapsed: Elapsed, protected: List<Text> }

pub fn Tracker.observe(edit self, look: Look, patience: Patience, edit history: History) {
  var earlier = replace(edit @jobs, Map())
  var usages = Map<Identity, Usage>(), waits = Waits.new()
  for current in look.processes {
    var job = earlier.swap_remove(current.identity) else {
      @jobs[current.identity] = Job { process: current }
      continue
    }

    usage = Usage.between(job.process.threads, current.threads, look.elapsed)
    waits.add(current.nice(), usage)
    if current.runs_same_as(job.process) {
      job.evidence.observe(usage, patience)
      usages[current.identity] = usage
    } else {
      job.end_run(patience, edit history)
    }

    job.process = current
    @jobs[current.identity] = job
  }

  for _, edit ended in earlier { ended.end_run(patience, edit history) }
  for identity, usage in usages {
    edit job = @jobs[identity]
    job.contention.observe(waits.reading_for(job.process.nice(), usage))
  }

  @trace_families(look, usages)
  for _, job in @jobs {
    if job.was_interactive {
      for command in job.started_by { history.add_launcher(command) }
    }
  }
}

fn Job.end_run(edit self, patience: Patience, edit history: History) {
  if @process.is_own and classify(@evidence, @was_interactive, patience) is some(run) {
    history.add_run(@process.command(), run)
  }

  @evidence = Evidence.new()
  @contention = Contention.new()
}

// Passes what's known of each process up to its ancestors and down to its descendants.
fn Tracker.trace_families(edit self, look: Look, usages: Map<Identity, Usage>) {
  by_pid = Map.of(look.processes, member => {
    var protected_as = look.protected.filter(command => member.answers_to(command))
    protected_as.append(@jobs[member.identity].protected_above.keys())
    (member.identity.pid, Member { process: member, command: member.command(), protected_as })
  })

  parents = Set.of(look.processes.filter_map(child => child.parent))
  for pid, member in by_pid {
    identity = member.process.identity
    is_waiting = not parents.has(pid) and usages.get(identity)?.activity() is some(:asleep)
    is_interactive = member.is_interactive(is_waiting)
    if is_interactive { @jobs[identity].was_interactive = true }
    @jobs[identity].protected_above.extend(member.protected_as)

    for ancestor_pid in ancestors_of(pid, by_pid) {
      ancestor = by_pid[ancestor_pid]
      edit above = @jobs[ancestor.process.identity]
      if is_interactive { above.has_launched_interactive = true }
      above.protected_below.extend(member.protected_as)

      edit below = @jobs[identity]
      _ = below.ancestors.add(ancestor.process.identity)
      if ancestor.process.is_own { _ = below.started_by.add(ancestor.command) }
      below.protected_above.extend(ancestor.protected_as)
      if ancestor.has_helper(member.process) { below.was_interactive = true }
    }
  }
}

data Member { process: read Process, command: Text, protected_as: List<Text> }

// A process at a terminal may be only a compiler or a converter. But one that sleeps there, with no
// child to wait for, is probably waiting for a key.
fn Member.is_interactive(self, is_waiting: Bool) -> Bool {
  @process.contact is :window or (@process.contact is :terminal and is_waiting)
}

// A browser's tabs run in copies of its own program, which have no windows themselves.
fn Member.has_helper(self, descendant: Process) -> Bool {
  @process.contact is :window and @process.executable == descendant.executable
}

// A look isn't instant, so if a pid is reused during one, the parents can even form a circle.
fn ancestors_of(pid: Pid, by_pid: Map<Pid, Member>) -> Set<Pid> {
  var ancestors = Set<Pid>(), current = pid
  while by_pid[current].process.parent is some(parent) and by_pid.has(parent) {
    if not ancestors.add(parent) { break }
    current = parent
  }

  ancestors
}

// After a demotion, the next step needs new evidence. And since this one may have been enough, the
// contention is measured again before anything else is demoted.
pub fn Tracker.note_demotion(edit self, demoted: Identity) {
  for identity, edit job in @jobs {
    if identity == demoted { job.evidence.spend() }
    job.contention = Contention.new()
  }
}
