// What each pass does to one job. The claims on `mark` are proved from these.
part of family

spec fn is_marked(job: Job, was: Job, pid: Pid, processes: Processes, protected: [Text]) -> Bool {
  identical(job, Job {
    ..was,
    lineage: job.lineage,
    was_interactive: job.was_interactive,
    protected_above: job.protected_above,
  })
    and job.was_interactive == (was.was_interactive or is_in_use(was, pid, processes))
    and (every name: Text { job.lineage.has(name) == hands_down(was, name) })
    and every command: Text {
      job.protected_above.has(command) == passes_on(was, processes, protected, command)
    }
}

spec fn are_runs_of(runs: Set<Identity>, command: Text, processes: Processes) -> Bool {
  every identity: Identity {
    runs.has(identity) == is_running(processes, identity, command)
  }
}

spec fn is_legacy_of(legacy: Legacy?, job: Job) -> Bool {
  legacy is some(left)
    and left.command == job.process.command()
    and (every command: Text { left.origins.has(command) == job.has_origin(command) })
    and identical(left.lineage, job.lineage)
    and identical(left.protected, job.protected_above)
}

spec fn has_inherited(job: Job, was: Job, jobs: Jobs, processes: Processes) -> Bool {
  pid = was.process.identity.pid
  identical(job, Job {
    ..was,
    ancestors: job.ancestors,
    started_by: job.started_by,
    started_through: job.started_through,
    lineage: job.lineage,
    was_interactive: job.was_interactive,
    protected_above: job.protected_above,
  })
    and (every identity: Identity {
      job.ancestors.has(identity)
        == (was.ancestors.has(identity) or any key, above in processes {
          is_above(processes, key, pid) and above.identity == identity
        })
    })
    and (every command: Text {
      job.started_by.has(command)
        == (was.started_by.has(command) or any key, above in processes {
          is_above(processes, key, pid) and above.is_own and above.command() == command
        })
    })
    and (every command: Text {
      job.protected_above.has(command)
        == (was.protected_above.has(command) or any key, above in processes {
          is_above(processes, key, pid)
            and jobs.get(above.identity)?.protected_above.has(command) == true
        })
    })
    and (every command: Text {
      job.started_through.has(command)
        == (was.started_through.has(command) or any key, above in processes {
          is_above(processes, key, pid) and had_origin(jobs, above.identity, command)
        })
    })
    and (every name: Text {
      job.lineage.has(name)
        == (was.lineage.has(name) or any key, above in processes {
          is_above(processes, key, pid) and jobs.get(above.identity)?.lineage.has(name) == true
        })
    })
    and job.was_interactive == (was.was_interactive or is_helper_in(processes, was.process))
}

spec fn has_heard(job: Job, identity: Identity, jobs: Jobs, protected: [Text]) -> Bool {
  was = jobs.get(identity) else return false
  identical(job, Job {
    ..was,
    has_launched_interactive: job.has_launched_interactive,
    protected_below: job.protected_below,
  })
    and job.has_launched_interactive
      == (was.has_launched_interactive
        or any _, below in jobs { below.was_interactive and below.ancestors.has(identity) })
    and every command: Text {
      job.protected_below.has(command)
        == (was.protected_below.has(command)
          or (protected.has(command) and any _, below in jobs {
            below.protected_above.has(command) and below.ancestors.has(identity)
          }))
    }
}

proof fn lineage_is_handed_down(
  job: Job,
  identity: Identity,
  earlier: Jobs,
  marked: Jobs,
  processes: Processes,
) {
  require marked.has(identity) and marked[identity].process.identity == identity
  require has_inherited(job, marked[identity], marked, processes)
  require every key: Identity {
    every name: Text {
      (marked.get(key)?.lineage.has(name) == true) == had_name(earlier, key, name)
    }
  }

  claim has_lineage(job, identity, earlier, processes)
}

proof fn origins_are_handed_down(
  job: Job,
  identity: Identity,
  earlier: Jobs,
  marked: Jobs,
  processes: Processes,
) {
  require marked.has(identity) and marked[identity].process.identity == identity
  require has_inherited(job, marked[identity], marked, processes)
  require have_same_keys(marked, earlier)
  require every key, value in marked {
    identical(value.started_by, earlier[key].started_by)
      and identical(value.started_through, earlier[key].started_through)
  }

  claim has_origins(job, identity, earlier, processes)
}

proof fn marking_covers_lineage(
  job: Job,
  was: Job,
  pid: Pid,
  processes: Processes,
  protected: [Text],
) {
  require is_marked(job, was, pid, processes, protected)
  claim is_protected_by_lineage(job, protected)
}

proof fn inheriting_covers_lineage(
  job: Job,
  was: Job,
  marked: Jobs,
  processes: Processes,
  protected: [Text],
) {
  require has_inherited(job, was, marked, processes) and is_protected_by_lineage(was, protected)
  require every _, above in marked { is_protected_by_lineage(above, protected) }
  claim is_protected_by_lineage(job, protected)
}

spec fn has_protection(
  job: Job,
  identity: Identity,
  earlier: Jobs,
  processes: Processes,
  protected: [Text],
) -> Bool {
  earlier.has(identity) and every command: Text {
    job.protected_above.has(command)
      == (passes_on(earlier[identity], processes, protected, command)
        or any pid, above in processes {
          is_above(processes, pid, identity.pid)
            and earlier.has(above.identity)
            and passes_on(earlier[above.identity], processes, protected, command)
        })
  }
}

proof fn protection_is_handed_down(
  job: Job,
  identity: Identity,
  earlier: Jobs,
  marked: Jobs,
  processes: Processes,
  protected: [Text],
) {
  require marked.has(identity) and marked[identity].process.identity == identity
  require has_inherited(job, marked[identity], marked, processes)
  require have_same_keys(marked, earlier)
  require every key, value in marked {
    every command: Text {
      value.protected_above.has(command) == passes_on(earlier[key], processes, protected, command)
    }
  }

  claim has_protection(job, identity, earlier, processes, protected)
}
