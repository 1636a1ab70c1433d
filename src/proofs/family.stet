// What each pass does to one job. The claims on `mark` are proved from these.
part of family

spec fn has_same_run(job: Job, was: Job) -> Bool { identical(job, Job { ..was, marks: job.marks }) }

spec fn is_marked(job: Job, was: Job, pid: Pid, processes: Processes, protected: [Text]) -> Bool {
  has_same_run(job, was)
    and identical(job.marks, Marks {
      ..was.marks,
      protectable_names: job.marks.protectable_names,
      was_interactive: job.marks.was_interactive,
      protected_above: job.marks.protected_above,
    })
    and job.marks.was_interactive == (was.marks.was_interactive or is_in_use(was, pid, processes))
    and (every name: Text {
      job.marks.protectable_names.has(name) == hands_down(was, name)
    })
    and every command: Text {
      job.marks.protected_above.has(command) == passes_on(was, processes, protected, command)
    }
}

spec fn are_runs_of(runs: Set<Identity>, command: Text, processes: Processes) -> Bool {
  every identity: Identity {
    runs.has(identity) == is_running(processes, identity, command)
  }
}

spec fn is_legacy_of(legacy: Legacy?, job: Job) -> Bool {
  legacy is some(left)
    and left.command == job.process.command()
    and (every command: Text {
      left.all_starters.has(command) == job.marks.has_starter(command)
    })
    and identical(left.protectable_names, job.marks.protectable_names)
    and identical(left.protected, job.marks.protected_above)
}

spec fn has_inherited(job: Job, was: Job, jobs: Jobs, processes: Processes) -> Bool {
  pid = was.process.identity.pid
  has_same_run(job, was)
    and identical(job.marks, Marks {
      ..was.marks,
      ancestors: job.marks.ancestors,
      near_starters: job.marks.near_starters,
      distant_starters: job.marks.distant_starters,
      protectable_names: job.marks.protectable_names,
      was_interactive: job.marks.was_interactive,
      protected_above: job.marks.protected_above,
    })
    and (every identity: Identity {
      job.marks.ancestors.has(identity)
        == (was.marks.ancestors.has(identity) or any key, above in processes {
          is_above(processes, key, pid) and above.identity == identity
        })
    })
    and (every command: Text {
      job.marks.near_starters.has(command)
        == (was.marks.near_starters.has(command) or any key, above in processes {
          is_above(processes, key, pid) and above.is_own and above.command() == command
        })
    })
    and (every command: Text {
      job.marks.protected_above.has(command)
        == (was.marks.protected_above.has(command) or any key, above in processes {
          is_above(processes, key, pid)
            and jobs.get(above.identity)?.marks.protected_above.has(command) == true
        })
    })
    and (every command: Text {
      job.marks.distant_starters.has(command)
        == (was.marks.distant_starters.has(command) or any key, above in processes {
          is_above(processes, key, pid) and had_starter(jobs, above.identity, command)
        })
    })
    and (every name: Text {
      job.marks.protectable_names.has(name)
        == (was.marks.protectable_names.has(name) or any key, above in processes {
          is_above(processes, key, pid)
            and jobs.get(above.identity)?.marks.protectable_names.has(name) == true
        })
    })
    and job.marks.was_interactive
      == (was.marks.was_interactive or is_helper_in(processes, was.process))
}

spec fn has_heard(job: Job, identity: Identity, jobs: Jobs, protected: [Text]) -> Bool {
  was = jobs.get(identity) else return false
  has_same_run(job, was)
    and identical(job.marks, Marks {
      ..was.marks,
      has_launched_interactive: job.marks.has_launched_interactive,
      protected_below: job.marks.protected_below,
    })
    and job.marks.has_launched_interactive
      == (was.marks.has_launched_interactive or any _, below in jobs {
        below.marks.was_interactive and below.marks.ancestors.has(identity)
      })
    and every command: Text {
      job.marks.protected_below.has(command)
        == (was.marks.protected_below.has(command)
          or (protected.has(command) and any _, below in jobs {
            below.marks.protected_above.has(command) and below.marks.ancestors.has(identity)
          }))
    }
}

proof fn marking_keeps_marks(
  job: Job,
  was: Job,
  pid: Pid,
  processes: Processes,
  protected: [Text],
) {
  require is_marked(job, was, pid, processes, protected)
  claim job.marks.keep(was.marks)
}

proof fn inheriting_keeps_marks(job: Job, was: Job, marked: Jobs, processes: Processes) {
  require has_inherited(job, was, marked, processes)
  claim job.marks.keep(was.marks)
}

proof fn passing_up_keeps_marks(job: Job, identity: Identity, inherited: Jobs, protected: [Text]) {
  require inherited.has(identity) and has_heard(job, identity, inherited, protected)
  claim job.marks.keep(inherited[identity].marks)
}

proof fn names_are_handed_down(
  job: Job,
  identity: Identity,
  earlier: Jobs,
  marked: Jobs,
  processes: Processes,
) {
  require marked.has(identity) and marked[identity].process.identity == identity
  require has_inherited(job, marked[identity], marked, processes)
  require every key: Identity {
    every name: Text {
      (marked.get(key)?.marks.protectable_names.has(name) == true) == had_name(earlier, key, name)
    }
  }

  claim has_protectable_names(job, identity, earlier, processes)
}

proof fn starters_are_handed_down(
  job: Job,
  identity: Identity,
  earlier: Jobs,
  marked: Jobs,
  processes: Processes,
) {
  require marked.has(identity) and marked[identity].process.identity == identity
  require has_inherited(job, marked[identity], marked, processes)
  require have_same_keys(marked, earlier)
  require every key, value in marked {
    identical(value.marks.near_starters, earlier[key].marks.near_starters)
      and identical(value.marks.distant_starters, earlier[key].marks.distant_starters)
  }

  claim has_distant_starters(job, identity, earlier, processes)
}

proof fn marking_covers_names(
  job: Job,
  was: Job,
  pid: Pid,
  processes: Processes,
  protected: [Text],
) {
  require is_marked(job, was, pid, processes, protected)
  claim is_protected_by_its_names(job, protected)
}

proof fn inheriting_covers_names(
  job: Job,
  was: Job,
  marked: Jobs,
  processes: Processes,
  protected: [Text],
) {
  require has_inherited(job, was, marked, processes) and is_protected_by_its_names(was, protected)
  require every _, above in marked { is_protected_by_its_names(above, protected) }
  claim is_protected_by_its_names(job, protected)
}

proof fn protection_is_handed_down(
  job: Job,
  identity: Identity,
  earlier: Jobs,
  marked: Jobs,
  processes: Processes,
  protected: [Text],
) {
  require marked.has(identity) and marked[identity].process.identity == identity
  require has_inherited(job, marked[identity], marked, processes)
  require have_same_keys(marked, earlier)
  require every key, value in marked {
    every command: Text {
      value.marks.protected_above.has(command)
        == passes_on(earlier[key], processes, protected, command)
    }
  }

  claim has_protection(job, identity, earlier, processes, protected)
}
