// Follows the processes from one look to the next.
part proofs/tracker

import ./ancestry { is_above }
import ./contention { Contention, Load, Waits }
import ./evidence { Patience }
import ./family {
  Jobs, are_jobs_for, have_same_keys, has_relative_matching, has_window_below, is_helper_in,
}
import ./history { Forgets, History }
import ./job { Job }
import ./marks { SavedMarks, Start, marks_in }
import ./process { Identity, Processes }
import ./usage { Elapsed, Usage }

pub type Tracker { pub readonly jobs: Map<Identity, Job> = Map() }
  claim every identity, job in @jobs { job.process.identity == identity }

pub fn Tracker.new() -> Tracker { Tracker {} }

pub data Look { processes: Processes, elapsed: Elapsed, protected: List<Text> }

pub fn Tracker.observe(
  edit self,
  look: Look,
  saved: SavedMarks,
  patience: Patience,
  edit history: History,
) {
  claim are_jobs_for(@jobs, look.processes)

  // A job moves on by what was measured. A new process, or one with a reused pid, starts afresh.
  claim every identity, job in @jobs {
    waits = measure(old @jobs, look)
    if (old @jobs).get(identity) is some(was) {
      job.follows(
        was,
        waits.loads[identity].usage,
        waits.reading_for(identity),
        waits.session_reading_for(identity),
        patience,
      )
    } else {
      job.is_fresh()
    }
  }

  // No mark is ever lost, and nor is one that an earlier watcher saved.
  claim keep_marks_of(@jobs, old @jobs) and has_recalled(@jobs, old @jobs, saved)
  claim have_noted_execs(@jobs, old @jobs)

  // Whatever came before, this look marks the relatives of each window and protected command, and
  // whatever a protected command was ever seen to start, however long ago.
  claim have_marked_relatives(@jobs, look.processes, look.protected)
  claim every _, job in @jobs { family.is_protected_by_its_names(job, look.protected) }

  // The history gains the launchers, and the commands that led to a protected one.
  claim history.keeps_launchers_of(old history) and has_new_launchers(history, old history, @jobs)
  claim has_launchers_of_windows(history, @jobs, look.processes)
  claim has_starters(history, @jobs, look.protected)

  // Only a `forget` makes an exception to those, and never a look.
  claim hide_nothing_new(@jobs, old @jobs, saved)

  waits = measure(@jobs, look)
  follow(edit @jobs, look, saved, waits, patience, edit history)
  spec followed = @jobs
  family.mark(edit @jobs, look.processes, look.protected)
  proof marking_reaches_relatives(@jobs, followed, look.processes, look.protected)
  record_launchers(@jobs, edit history)
  record_starters(@jobs, look.protected, edit history)
}

pub spec fn keep_marks_of(jobs: Jobs, earlier: Jobs) -> Bool {
  every identity, job in jobs {
    earlier.get(identity) is not some(was) or job.marks.keep(was.marks)
  }
}

pub spec fn has_recalled(jobs: Jobs, earlier: Jobs, saved: SavedMarks) -> Bool {
  every identity, job in jobs {
    earlier.has(identity) or job.marks.keep(marks_in(saved.get(identity)))
  }
}

// A priority is inherited through an exec as it is through a fork. So a command has also started
// the program that it was seen to turn into.
spec fn have_noted_execs(jobs: Jobs, earlier: Jobs) -> Bool {
  every identity, job in jobs {
    if earlier.get(identity) is some(was) and job.process.has_replaced(was.process) {
      job.marks.near_starters.has(was.process.command())
    }
  }
}

spec fn have_marked_relatives(jobs: Jobs, processes: Processes, protected: [Text]) -> Bool {
  every identity, job in jobs {
    (not has_window_below(processes, identity.pid) or job.marks.has_launched_interactive)
      and (not is_helper_in(processes, job.process) or job.marks.was_interactive)
      and every command in protected {
        if has_relative_matching(processes, identity.pid, command) {
          job.marks.protected_above.has(command) or job.marks.protected_below.has(command)
        }
      }
  }
}

// They're the commands that have a window, and those that started an interactive job or its
// launcher.
spec fn has_new_launchers(history: History, earlier: History, jobs: Jobs) -> Bool {
  every command: Text {
    history.of(command).launches_interactive
      == (earlier.of(command).launches_interactive
        or any _, job in jobs { job.makes_launcher(command) })
  }
}

// A command that has a window or is above one is a launcher, unless just that was forgotten.
spec fn has_launchers_of_windows(history: History, jobs: Jobs, processes: Processes) -> Bool {
  (every _, job in jobs {
    command = job.process.command()
    if job.process.is_own and job.process.contact is :window {
      history.of(command).launches_interactive or job.marks.forgotten_window == command
    }
  })
    and every pid, above in processes {
      if above.is_own and has_window_below(processes, pid) {
        history.of(above.command()).launches_interactive or every other, below in processes {
          if below.contact is :window and is_above(processes, pid, other) {
            jobs.get(below.identity)?.marks.forgotten_launchers.has(above.command()) == true
          }
        }
      }
    }
}

spec fn hide_nothing_new(jobs: Jobs, earlier: Jobs, saved: SavedMarks) -> Bool {
  every identity, job in jobs {
    job.marks.hide_no_more_than(earlier.get(identity)?.marks else marks_in(saved.get(identity)))
  }
}

// Leaves a job for each process of the look, and no others.
fn follow(
  edit jobs: Jobs,
  look: Look,
  saved: SavedMarks,
  waits: Waits,
  patience: Patience,
  edit history: History,
) {
  claim are_jobs_for(jobs, look.processes)
  claim every identity, job in jobs {
    is_next(job, (old jobs).get(identity), saved, waits, patience)
  }

  claim history.has_launchers_of(old history)

  var earlier = replace(edit jobs, Map())
  for _, current in look.processes {
    invariant every pid, found in look.processes { _rest.has(pid) or jobs.has(found.identity) }
    invariant every key, value in jobs {
      not _rest.has(key.pid)
        and value.process.identity == key
        and look.processes.get(key.pid) == value.process
        and is_next(value, (old jobs).get(key), saved, waits, patience)
    }

    invariant every key: Identity {
      not _rest.has(key.pid) or identical(earlier.get(key), (old jobs).get(key))
    }

    invariant history.has_launchers_of(old history)

    identity = current.identity
    var job = earlier.swap_remove(identity) else {
      jobs[identity] = Job.resume(current, saved.get(identity))
      continue
    }

    job.follow(
      current,
      waits.loads[identity].usage,
      waits.reading_for(identity),
      waits.session_reading_for(identity),
      patience,
      edit history,
    )
    jobs[identity] = job
  }

  for _, ended in earlier { ended.record_run(patience, edit history) }
}

spec fn is_next(
  job: Job,
  earlier: Job?,
  saved: SavedMarks,
  waits: Waits,
  patience: Patience,
) -> Bool {
  identity = job.process.identity
  was = earlier else return job.is_fresh() and job.resumes(saved.get(identity))

  job.carries_marks_of(was)
    and waits.loads.get(identity) is some(load)
    and job.follows(
      was,
      load.usage,
      waits.reading_for(identity),
      waits.session_reading_for(identity),
      patience,
    )
}

// What each process has done since the last look, if it was there then.
fn measure(jobs: Jobs, look: Look) -> Waits {
  claim every identity, _ in result.loads {
    jobs.has(identity) and look.processes.get(identity.pid)?.identity == identity
  }

  claim every _, current in look.processes {
    if jobs.get(current.identity) is some(job) {
      result.loads.get(current.identity) == Load {
        nice: current.nice(),
        usage: Usage.between(job.process.threads, current.threads, look.elapsed),
        group: if current.group == job.process.group { current.group } else { none },
        session: current.session,
      }
    }
  }

  var waits = Waits.new()
  for _, current in look.processes {
    job = jobs.get(current.identity) else continue
    usage = Usage.between(job.process.threads, current.threads, look.elapsed)

    // If it has moved, there's no telling in which group it waited.
    group = if current.group == job.process.group { current.group } else { none }
    waits.add(current.identity, Load {
      nice: current.nice(),
      usage,
      group,
      session: current.session,
    })
  }

  waits
}

// Whatever started a launcher is one too. So is a command that opens its own window, since its next
// run may work for a long time first.
fn record_launchers(jobs: Jobs, edit history: History) {
  claim history.keeps_launchers_of(old history) and has_new_launchers(history, old history, jobs)

  for _, job in jobs {
    // The launchers so far are those of the jobs that are done.
    invariant every command: Text {
      history.of(command).launches_interactive
        == ((old history).of(command).launches_interactive
          or any key, done in jobs { not _rest.has(key) and done.makes_launcher(command) })
    }

    if job.marks.was_interactive or job.marks.has_launched_interactive {
      history.add_launchers(job.marks.possible_launchers())
    }

    if job.shows_window() { history.add_launcher(job.process.command()) }
  }
}

spec fn has_starters(history: History, jobs: Jobs, protected: [Text]) -> Bool {
  every _, job in jobs {
    every command in protected {
      if job.process.matches_command(command) {
        every starter: Text {
          if job.marks.has_starter(starter) {
            history.of(starter).has_started.has(command)
              or job.marks.forgotten_protected_starts.has(Start { starter, started: command })
          }
        }
      }
    }
  }
}

// A starter's next run may work for a long time before it reaches the protected command.
fn record_starters(jobs: Jobs, protected: [Text], edit history: History) {
  claim has_starters(history, jobs, protected)
  claim history.keeps_launchers_of(old history)
  claim every command: Text {
    history.of(command).launches_interactive == (old history).of(command).launches_interactive
  }

  for _, job in jobs {
    for command in protected {
      if not job.process.matches_command(command) { continue }
      starters = job.marks.all_starters().filter(starter => {
        not job.marks.forgotten_protected_starts.has(Start { starter, started: command })
      })

      history.add_starters(starters, command)
    }
  }
}

// The kernel's threads are left out, since they keep changing and never become the user's.
pub fn Tracker.to_save(self) -> SavedMarks {
  claim every identity, job in @jobs { job.process.is_kernel or result.has(identity) }
  claim every identity, saved in result {
    @jobs.get(identity) is some(job) and job.is_saved_as(saved, @jobs)
  }

  var saved = SavedMarks()
  for identity, job in @jobs {
    if not job.process.is_kernel { saved[identity] = job.to_save(@jobs) }
  }

  saved
}

// Keeps the processes that have been seen so far from bringing what's forgotten back into the
// history. Returns the marks to save.
pub fn Tracker.forget(edit self, forgets: Forgets, saved: SavedMarks) -> SavedMarks {
  // No process loses a reason to be left alone, whether it has a job yet or not.
  claim have_same_keys(@jobs, old @jobs)
  claim every identity, job in @jobs { job.marks.keep((old @jobs)[identity].marks) }
  claim has_saved_marks_of(result, saved, @jobs)

  claim every _, job in @jobs { job.process.is_kernel or job.is_silent_on(forgets) }

  // But each still tells of having led to a command that was protected at the `forget`.
  claim every identity, job in @jobs { job.drops_only((old @jobs)[identity], forgets) }

  for _, edit job in @jobs {
    invariant have_same_keys(@jobs, old @jobs)
    invariant every key, value in @jobs {
      was = (old @jobs)[key]
      if _rest.has(key) or was.process.is_kernel {
        identical(value, was)
      } else {
        identical(value.process, was.process) and value.follows_forget(was, forgets)
      }
    }

    if not job.process.is_kernel { job.forget(forgets) }
  }

  // Before the first look there are only the saved marks, and after it those may be out of date.
  var all = saved
  for _, edit known in all { known.forget(forgets) }
  for identity, latest in take @to_save() { all[identity] = latest }
  all
}

// It has all the marks that were saved, for each process that has no job.
pub spec fn has_saved_marks_of(now: SavedMarks, saved: SavedMarks, jobs: Jobs) -> Bool {
  every identity, was in saved {
    jobs.has(identity) or (now.get(identity) is some(known) and known.has_only_forgotten(was))
  }
}

pub spec fn Tracker.has_spent(self, demoted: Identity) -> Bool {
  (every _, job in @jobs {
    job.contention.readings.is_empty() and job.session_contention.readings.is_empty()
  }) and (@jobs.get(demoted) is not some(job) or job.evidence.solid + job.evidence.choppy == 0)
}

// After a demotion, the next step needs new evidence. And since this one may have been enough, the
// contention is measured again before anything else is demoted.
pub fn Tracker.note_demotion(edit self, demoted: Identity) {
  claim @has_spent(demoted)

  // Nothing else is lost.
  claim have_same_keys(@jobs, old @jobs)
  claim every identity, job in @jobs {
    was = (old @jobs)[identity]
    identical(job.marks, was.marks)
      and identical(job.process, was.process)
      and (identity == demoted or job.evidence == was.evidence)
  }

  if edit @jobs.get(demoted) is some(job) { job.evidence.spend() }
  @reset_contention()
}

pub spec fn Tracker.has_spent_session(self, session: Int) -> Bool {
  every _, job in @jobs {
    job.contention.readings.is_empty()
      and job.session_contention.readings.is_empty()
      and (job.process.session?.number != session or job.evidence.solid + job.evidence.choppy == 0)
  }
}

// The same for a session's step, which spends the bursts of every job in it.
pub fn Tracker.note_step(edit self, session: Int) {
  claim @has_spent_session(session)

  claim have_same_keys(@jobs, old @jobs)
  claim every identity, job in @jobs {
    was = (old @jobs)[identity]
    identical(job.marks, was.marks)
      and identical(job.process, was.process)
      and (job.process.session?.number == session or job.evidence == was.evidence)
  }

  for _, edit job in @jobs {
    invariant have_same_keys(@jobs, old @jobs)
    invariant every key, value in @jobs {
      was = (old @jobs)[key]
      identical(value, Job { ..was, evidence: value.evidence })
        and if _rest.has(key) or was.process.session?.number != session {
          value.evidence == was.evidence
        } else {
          value.evidence.solid + value.evidence.choppy == 0
        }
    }

    if job.process.session?.number == session { job.evidence.spend() }
  }

  @reset_contention()
}

pub fn Tracker.reset_contention(edit self) {
  claim have_same_keys(@jobs, old @jobs)
  claim every identity, job in @jobs {
    job.contention.readings.is_empty()
      and job.session_contention.readings.is_empty()
      and identical(job, Job {
        ..(old @jobs)[identity],
        contention: job.contention,
        session_contention: job.session_contention,
      })
  }

  for _, edit job in @jobs {
    job.contention = Contention.new()
    job.session_contention = Contention.new()
  }
}
