// The steps that the claims on `Tracker.observe` and its callers are proved by.
part of tracker

// `jobs` is what `family.mark` made of `earlier`. What this requires follows from that one's
// claims.
proof fn marking_reaches_relatives(
  jobs: Jobs,
  earlier: Jobs,
  processes: Processes,
  protected: [Text],
) {
  require are_jobs_for(earlier, processes) and have_same_keys(jobs, earlier)
  require every identity, job in jobs {
    identical(job.process, earlier[identity].process)
      and knows_its_family(job, processes)
      and has_heard_from_below(job, jobs, protected)
      and family.has_protection(job, identity, earlier, processes, protected)
  }

  claim have_marked_relatives(jobs, processes, protected)
  claim every _, below in processes {
    jobs.get(below.identity) is some(job)
      and job.process == below
      and knows_its_family(job, processes)
  }

  prove every _, found in processes {
    every command in protected {
      if found.matches_command(command) {
        family.passes_on(earlier[found.identity], processes, protected, command)
      }
    }
  }

  prove every pid, below in processes {
    jobs.has(below.identity)
      and (below.contact is not :window or jobs[below.identity].marks.was_interactive)
      and (every command in protected {
        not below.matches_command(command)
          or jobs[below.identity].marks.protected_above.has(command)
      })
      and every identity, _ in jobs {
        not is_above(processes, identity.pid, pid)
          or jobs[below.identity].marks.ancestors.has(identity)
      }
  }

  prove every identity, job in jobs {
    every pid, below in processes {
      every command in protected {
        if below.matches_command(command) and is_above(processes, identity.pid, pid) {
          job.marks.protected_below.has(command)
        }
      }
    }
  }

  prove every identity, job in jobs {
    every pid, above in processes {
      every command in protected {
        if above.matches_command(command) and is_above(processes, pid, identity.pid) {
          job.marks.protected_above.has(command)
        }
      }
    }
  }
}

spec fn knows_its_family(job: Job, processes: Processes) -> Bool {
  (job.marks.was_interactive
      or not (job.process.contact is :window or is_helper_in(processes, job.process)))
    and every pid, above in processes {
      not is_above(processes, pid, job.process.identity.pid)
        or job.marks.ancestors.has(above.identity)
    }
}

spec fn has_heard_from_below(job: Job, jobs: Jobs, protected: [Text]) -> Bool {
  every _, below in jobs {
    if below.marks.ancestors.has(job.process.identity) {
      (job.marks.has_launched_interactive or not below.marks.was_interactive)
        and every command in protected {
          job.marks.protected_below.has(command) or not below.marks.protected_above.has(command)
        }
    }
  }
}

// Marks that outlast a forget, and then a look, have outlasted both.
pub proof fn marks_carry_on(
  jobs: Jobs,
  between: Jobs,
  earlier: Jobs,
  resaved: SavedMarks,
  saved: SavedMarks,
) {
  require have_same_keys(between, earlier) and has_saved_marks_of(resaved, saved, between)
  require every identity, job in between { job.marks.keep(earlier[identity].marks) }
  require every identity, job in jobs {
    between.get(identity) is not some(was) or job.marks.keep(was.marks)
  }

  require has_recalled(jobs, between, resaved)
  claim every identity, job in jobs {
    earlier.get(identity) is not some(was) or job.marks.keep(was.marks)
  }

  claim has_recalled(jobs, earlier, saved)
}
