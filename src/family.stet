// Passes what's known of each process down to its descendants and up to its ancestors.
part proofs/family

import ./ancestry { ancestors_of, is_above }
import ./job { Job }
import ./marks { Marks }
import ./process { Identity, Pid, Process, Processes, is_name_for }

pub type Jobs = Map<Identity, Job>

// There's a job for each of the processes, and no others.
pub spec fn are_jobs_for(jobs: Jobs, processes: Processes) -> Bool {
  (every _, found in processes { jobs.has(found.identity) }) and every identity, job in jobs {
    job.process.identity == identity and processes.get(identity.pid) == job.process
  }
}

pub spec fn have_same_keys(jobs: Jobs, earlier: Jobs) -> Bool {
  every identity: Identity { jobs.has(identity) == earlier.has(identity) }
}

pub spec fn has_window_below(processes: Processes, pid: Pid) -> Bool {
  any other, below in processes { below.contact is :window and is_above(processes, pid, other) }
}

// Whether a process above or below this one matches the command.
pub spec fn has_relative_matching(processes: Processes, pid: Pid, command: Text) -> Bool {
  any other, relative in processes {
    relative.matches_command(command)
      and (is_above(processes, other, pid) or is_above(processes, pid, other))
  }
}

spec fn is_in_use(job: Job, pid: Pid, processes: Processes) -> Bool {
  job.process.contact is :window
    or (job.process.contact is :terminal
      and job.activity is some(:asleep)
      and every _, other in processes { other.parent != pid })
}

pub spec fn is_helper_in(processes: Processes, found: Process) -> Bool {
  any pid, above in processes {
    is_above(processes, pid, found.identity.pid)
      and above.contact is :window
      and above.executable == found.executable
  }
}

// Arguments count for as long as the command runs.
pub spec fn runs_or_descends_from(job: Job, processes: Processes, command: Text) -> Bool {
  opaque

  job.process.matches_command(command)
    or (any name: Text { hands_down(job, name) and is_name_for(name, command) })
    or any above in job.marks.ancestors {
      is_running(processes, above, command) and hands_down(job, processes[above.pid].command())
    }
}

spec fn is_running(processes: Processes, identity: Identity, command: Text) -> Bool {
  processes.get(identity.pid) is some(found)
    and found.identity == identity
    and found.matches_command(command)
}

pub spec fn passes_on(job: Job, processes: Processes, protected: [Text], command: Text) -> Bool {
  job.marks.protected_above.has(command)
    or (protected.has(command) and runs_or_descends_from(job, processes, command))
}

pub spec fn hands_down(job: Job, name: Text) -> Bool {
  job.marks.protectable_names.has(name) or job.process.command() == name
}

pub spec fn has_protectable_names(
  job: Job,
  identity: Identity,
  earlier: Jobs,
  processes: Processes,
) -> Bool {
  opaque

  every name: Text {
    job.marks.protectable_names.has(name)
      == (had_name(earlier, identity, name) or any pid, above in processes {
        is_above(processes, pid, identity.pid) and had_name(earlier, above.identity, name)
      })
  }
}

pub spec fn has_distant_starters(
  job: Job,
  identity: Identity,
  earlier: Jobs,
  processes: Processes,
) -> Bool {
  opaque

  every command: Text {
    job.marks.distant_starters.has(command)
      == (earlier.get(identity)?.marks.distant_starters.has(command) == true
        or any pid, above in processes {
          is_above(processes, pid, identity.pid) and had_starter(earlier, above.identity, command)
        })
  }
}

pub spec fn had_starter(jobs: Jobs, identity: Identity, command: Text) -> Bool {
  jobs.get(identity) is some(job) and job.marks.has_starter(command)
}

pub spec fn had_name(jobs: Jobs, identity: Identity, name: Text) -> Bool {
  jobs.get(identity) is some(job) and hands_down(job, name)
}

pub spec fn is_protected_by_its_names(job: Job, protected: [Text]) -> Bool {
  every name in job.marks.protectable_names {
    every command in protected {
      not is_name_for(name, command) or job.marks.protected_above.has(command)
    }
  }
}

// Protection passes down from a protected command, or from a job that already has it from above.
pub spec fn has_protection(
  job: Job,
  identity: Identity,
  earlier: Jobs,
  processes: Processes,
  protected: [Text],
) -> Bool {
  earlier.has(identity) and every command: Text {
    job.marks.protected_above.has(command)
      == (passes_on(earlier[identity], processes, protected, command)
        or any pid, above in processes {
          is_above(processes, pid, identity.pid)
            and earlier.has(above.identity)
            and passes_on(earlier[above.identity], processes, protected, command)
        })
  }
}

pub fn mark(edit jobs: Jobs, processes: Processes, protected: [Text]) {
  proved require are_jobs_for(jobs, processes)
  claim have_same_keys(jobs, old jobs)
  claim every identity, job in jobs {
    job.is_run_of((old jobs)[identity]) and job.marks.keep((old jobs)[identity].marks)
  }

  claim every identity, job in jobs { job.marks.hide_no_more_than((old jobs)[identity].marks) }

  // A job remembers just the processes that it has been seen below, and their commands.
  claim every identity, job in jobs {
    every other: Identity {
      job.marks.ancestors.has(other)
        == ((old jobs)[identity].marks.ancestors.has(other) or any pid, above in processes {
          is_above(processes, pid, identity.pid) and above.identity == other
        })
    }
  }

  claim every identity, job in jobs {
    every command: Text {
      job.marks.near_starters.has(command)
        == ((old jobs)[identity].marks.near_starters.has(command) or any pid, above in processes {
          is_above(processes, pid, identity.pid) and above.is_own and above.command() == command
        })
    }
  }

  // So it comes from whatever those came from, however long the chain gets.
  claim every identity, job in jobs { has_distant_starters(job, identity, old jobs, processes) }

  // It can be protected by its own command's name, and by all that those above it can.
  claim every identity, job in jobs { has_protectable_names(job, identity, old jobs, processes) }

  // It's interactive once it's in use, or is a helper of a program that has a window.
  claim every identity, job in jobs {
    job.marks.was_interactive
      == ((old jobs)[identity].marks.was_interactive
        or is_in_use(job, identity.pid, processes)
        or is_helper_in(processes, job.process))
  }

  // It's a launcher once it's the ancestor of one that's interactive.
  claim every identity, job in jobs {
    job.marks.has_launched_interactive
      == ((old jobs)[identity].marks.has_launched_interactive or any _, below in jobs {
        below.marks.was_interactive and below.marks.ancestors.has(identity)
      })
  }

  claim every identity, job in jobs {
    has_protection(job, identity, old jobs, processes, protected)
  }

  // Protection reaches whatever a protected command was ever seen to start, however long ago.
  claim every _, job in jobs { is_protected_by_its_names(job, protected) }

  // It passes up to their ancestors, but not down again from those.
  claim every identity, job in jobs {
    every command: Text {
      job.marks.protected_below.has(command)
        == ((old jobs)[identity].marks.protected_below.has(command)
          or (protected.has(command) and any _, below in jobs {
            below.marks.protected_above.has(command) and below.marks.ancestors.has(identity)
          }))
    }
  }

  mark_each(edit jobs, processes, protected)
  spec marked = jobs
  pass_down(edit jobs, processes)
  spec inherited = jobs
  pass_up(edit jobs, protected)
  prove every identity, job in jobs {
    (old jobs).has(identity)
      and marked.has(identity)
      and inherited.has(identity)
      and is_marked(marked[identity], (old jobs)[identity], identity.pid, processes, protected)
      and has_inherited(inherited[identity], marked[identity], marked, processes)
      and has_heard(job, identity, inherited, protected)
  }

  prove every identity, job in jobs {
    job.marks.keep(inherited[identity].marks)
      and inherited[identity].marks.keep(marked[identity].marks)
      and marked[identity].marks.keep((old jobs)[identity].marks)
  } by {
    passing_up_keeps_marks(job, identity, inherited, protected)
    inheriting_keeps_marks(inherited[identity], marked[identity], marked, processes)
    marking_keeps_marks(marked[identity], (old jobs)[identity], identity.pid, processes, protected)
  }

  prove every identity, job in jobs {
    has_protectable_names(job, identity, old jobs, processes)
  } by {
    names_are_handed_down(inherited[identity], identity, old jobs, marked, processes)
  }

  prove every identity, job in jobs {
    has_distant_starters(job, identity, old jobs, processes)
  } by {
    starters_are_handed_down(inherited[identity], identity, old jobs, marked, processes)
  }

  prove every identity, job in inherited {
    has_protection(job, identity, old jobs, processes, protected)
  } by {
    protection_is_handed_down(job, identity, old jobs, marked, processes, protected)
  }

  prove every identity, job in inherited {
    jobs.has(identity)
      and identical(jobs[identity].marks.protected_above, job.marks.protected_above)
      and identical(jobs[identity].marks.ancestors, job.marks.ancestors)
  }

  prove every identity, job in marked { is_protected_by_its_names(job, protected) } by {
    marking_covers_names(job, (old jobs)[identity], identity.pid, processes, protected)
  }

  prove every identity, job in inherited { is_protected_by_its_names(job, protected) } by {
    inheriting_covers_names(job, marked[identity], marked, processes, protected)
  }
}

fn mark_each(edit jobs: Jobs, processes: Processes, protected: [Text]) {
  proved require are_jobs_for(jobs, processes)
  claim have_same_keys(jobs, old jobs)
  claim every identity, job in jobs {
    is_marked(job, (old jobs)[identity], identity.pid, processes, protected)
  }

  parents = Set.of(processes.filter_map((_, child) => child.parent))
  prove every pid: Pid {
    parents.has(pid) == any _, child in processes { child.parent == pid }
  }

  var runs = Map<Text, Set<Identity>>()
  for at, command in protected {
    invariant every done: Text { runs.has(done) == protected[..at].has(done) }
    invariant every done, found in runs { are_runs_of(found, done, processes) }

    runs[command] = runs_of(command, processes)
  }

  for identity, edit job in jobs {
    invariant have_same_keys(jobs, old jobs)
    invariant every key, value in jobs {
      if _rest.has(key) {
        identical(value, (old jobs)[key])
      } else {
        is_marked(value, (old jobs)[key], key.pid, processes, protected)
      }
    }

    if is_interactive(job, parents.has(identity.pid)) { job.marks.was_interactive = true }
    _ = job.marks.protectable_names.add(job.process.command())
    prove every name: Text {
      hands_down(job, name) == hands_down((old jobs)[identity], name)
    }

    prove every command: Text {
      runs_or_descends_from(job, processes, command)
        == runs_or_descends_from((old jobs)[identity], processes, command)
    }

    job.marks.protected_above.add_all(sources_of(job, runs, processes))
  }
}

fn runs_of(command: Text, processes: Processes) -> Set<Identity> {
  claim are_runs_of(result, command, processes)

  var runs = Set<Identity>()
  for _, found in processes {
    invariant every identity: Identity {
      runs.has(identity)
        == (not _rest.has(identity.pid) and is_running(processes, identity, command))
    }

    if found.matches_command(command) { _ = runs.add(found.identity) }
  }

  runs
}

// The protected commands that a job comes from, given the processes that are running each of them.
fn sources_of(job: Job, runs: Map<Text, Set<Identity>>, processes: Processes) -> Set<Text> {
  proved require every command, found in runs { are_runs_of(found, command, processes) }
  proved require processes.get(job.process.identity.pid) == job.process
  proved require job.marks.protectable_names.has(job.process.command())
  claim every command: Text {
    result.has(command) == (runs.has(command) and runs_or_descends_from(job, processes, command))
  }

  var sources = Set<Text>()
  for command, found in runs {
    invariant every done: Text {
      sources.has(done)
        == (runs.has(done) and not _rest.has(done) and runs_or_descends_from(job, processes, done))
    }

    // It may have been cut off from a run that's still going, when a process in between ended. But
    // that run may only have begun since, by an exec, so its name has to be one of the job's too.
    is_source = found.has(job.process.identity)
      or job.marks.protectable_names.any(name => is_name_for(name, command))
      or job.marks.ancestors.any(above => {
        found.has(above) and job.marks.protectable_names.has(processes[above.pid].command())
      })

    prove is_source == runs_or_descends_from(job, processes, command)
    if is_source { _ = sources.add(command) }
  }

  sources
}

// A process at a terminal may be only a compiler or a converter. But one that sleeps there, with no
// child to wait for, is probably waiting for a key.
fn is_interactive(job: Job, has_child: Bool) -> Bool {
  is_waiting = job.activity is some(:asleep) and not has_child
  job.process.contact is :window or (job.process.contact is :terminal and is_waiting)
}

// What a process hands down to its descendants.
data Legacy {
  command: Text,
  all_starters: Set<Text>,
  protectable_names: Set<Text>,
  protected: Set<Text>,
}

fn pass_down(edit jobs: Jobs, processes: Processes) {
  proved require are_jobs_for(jobs, processes)
  claim have_same_keys(jobs, old jobs)
  claim every identity, job in jobs {
    has_inherited(job, (old jobs)[identity], old jobs, processes)
  }

  var legacies = Map<Identity, Legacy>()
  for identity, job in jobs {
    invariant every key, value in jobs { _rest.has(key) or is_legacy_of(legacies.get(key), value) }

    legacies[identity] = Legacy {
      command: job.process.command(),
      all_starters: job.marks.all_starters(),
      protectable_names: job.marks.protectable_names,
      protected: job.marks.protected_above,
    }
  }

  spec before = jobs
  for _, edit job in jobs {
    invariant have_same_keys(jobs, before)
    invariant every key, value in jobs {
      if _rest.has(key) {
        identical(value, before[key])
      } else {
        has_inherited(value, before[key], before, processes)
      }
    }

    inherit(edit job, legacies, processes, proof_only(before))
  }
}

fn inherit(
  edit job: Job,
  legacies: Map<Identity, Legacy>,
  processes: Processes,
  jobs: ProofOnly<Jobs>,
) {
  proved require are_jobs_for(jobs, processes)
  proved require every identity, each_job in jobs { is_legacy_of(legacies.get(identity), each_job) }
  claim has_inherited(job, old job, jobs, processes)

  pids = ancestors_of(job.process.identity.pid, processes)
  for pid in pids {
    invariant every identity: Identity {
      job.marks.ancestors.has(identity)
        == ((old job).marks.ancestors.has(identity) or any key, above in processes {
          pids.has(key) and not _rest.has(key) and above.identity == identity
        })
    }

    invariant every command: Text {
      job.marks.near_starters.has(command)
        == ((old job).marks.near_starters.has(command) or any key, above in processes {
          pids.has(key) and not _rest.has(key) and above.is_own and above.command() == command
        })
    }

    invariant every command: Text {
      job.marks.distant_starters.has(command)
        == ((old job).marks.distant_starters.has(command) or any key, above in processes {
          pids.has(key)
            and not _rest.has(key)
            and legacies[above.identity].all_starters.has(command)
        })
    }

    invariant every command: Text {
      job.marks.protected_above.has(command)
        == ((old job).marks.protected_above.has(command) or any key, above in processes {
          pids.has(key)
            and not _rest.has(key)
            and jobs[above.identity].marks.protected_above.has(command)
        })
    }

    invariant every name: Text {
      job.marks.protectable_names.has(name)
        == ((old job).marks.protectable_names.has(name) or any key, above in processes {
          pids.has(key)
            and not _rest.has(key)
            and jobs[above.identity].marks.protectable_names.has(name)
        })
    }

    invariant job.marks.was_interactive
      == ((old job).marks.was_interactive or any key, above in processes {
        pids.has(key) and not _rest.has(key) and is_helper(job.process, above)
      })

    ancestor = processes[pid]
    legacy = legacies[ancestor.identity]
    _ = job.marks.ancestors.add(ancestor.identity)
    if ancestor.is_own { _ = job.marks.near_starters.add(legacy.command) }
    job.marks.distant_starters.add_all(legacy.all_starters)
    job.marks.protectable_names.add_all(legacy.protectable_names)
    job.marks.protected_above.add_all(legacy.protected)
    if is_helper(job.process, ancestor) { job.marks.was_interactive = true }
  }
}

// A browser's tabs run in copies of its own program, which have no windows themselves.
fn is_helper(descendant: Process, ancestor: Process) -> Bool {
  ancestor.contact is :window and ancestor.executable == descendant.executable
}

// This goes by the ancestors that a job remembers, since those in between may have ended.
fn pass_up(edit jobs: Jobs, protected: [Text]) {
  claim have_same_keys(jobs, old jobs)
  claim every identity, job in jobs { has_heard(job, identity, old jobs, protected) }

  launchers = ancestors_where(jobs, job => job.marks.was_interactive)
  var starters = Map<Text, Set<Identity>>()
  for at, command in protected {
    invariant every done in protected[..at] {
      starters.has(done) and every identity: Identity {
        starters[done].has(identity) == any _, below in jobs {
          below.marks.protected_above.has(done) and below.marks.ancestors.has(identity)
        }
      }
    }

    starters[command] = ancestors_where(jobs, job => job.marks.protected_above.has(command))
  }

  for identity, edit job in jobs {
    invariant every key, value in jobs {
      if _rest.has(key) {
        identical(value, (old jobs)[key])
      } else {
        has_heard(value, key, old jobs, protected)
      }
    }

    if launchers.has(identity) { job.marks.has_launched_interactive = true }
    job.marks.protected_below.extend(protected.filter(command => starters[command].has(identity)))
  }
}

fn ancestors_where(jobs: Jobs, is_wanted: fn(Job) -> Bool) -> Set<Identity> {
  claim every identity: Identity {
    result.has(identity)
      == any _, job in jobs { is_wanted(job) and job.marks.ancestors.has(identity) }
  }

  var ancestors = Set<Identity>()
  for _, job in jobs {
    if is_wanted(job) { ancestors.add_all(job.marks.ancestors) }
  }

  ancestors
}
