// Follows the processes from one look to the next.
import ./contention { Contention, Load, Waits }
import ./evidence { Patience }
import ./family
import ./history { History }
import ./job { Job }
import ./process { Identity, Processes }
import ./usage { Elapsed, Usage }

pub type Tracker { pub readonly jobs: Map<Identity, Job> = Map() }

pub fn Tracker.new() -> Tracker { Tracker {} }

pub data Look { processes: Processes, elapsed: Elapsed, protected: List<Text> }

pub fn Tracker.observe(edit self, look: Look, patience: Patience, edit history: History) {
  follow(edit @jobs, look, patience, edit history)
  family.mark(edit @jobs, look.processes, look.protected)
  record_launchers(@jobs, edit history)
}

// Leaves a job for each process of the look, and no others.
fn follow(edit jobs: Map<Identity, Job>, look: Look, patience: Patience, edit history: History) {
  waits = measure(jobs, look)
  var earlier = replace(edit jobs, Map())
  for _, current in look.processes {
    identity = current.identity
    var job = earlier.swap_remove(identity) else {
      jobs[identity] = Job { process: current }
      continue
    }

    job.follow(
      current,
      waits.loads[identity].usage,
      waits.reading_for(identity),
      patience,
      edit history,
    )
    jobs[identity] = job
  }

  for _, ended in earlier { ended.record_run(patience, edit history) }
}

// What each process has done since the last look, if it was there then.
fn measure(jobs: Map<Identity, Job>, look: Look) -> Waits {
  var waits = Waits.new()
  for _, current in look.processes {
    job = jobs.get(current.identity) else continue
    usage = Usage.between(job.process.threads, current.threads, look.elapsed)
    waits.add(current.identity, Load { nice: current.nice(), usage })
  }

  waits
}

// Whatever started a launcher is one too.
fn record_launchers(jobs: Map<Identity, Job>, edit history: History) {
  for _, job in jobs {
    if job.was_interactive or job.has_launched_interactive {
      for command in job.started_by { history.add_launcher(command) }
    }
  }
}

// After a demotion, the next step needs new evidence. And since this one may have been enough, the
// contention is measured again before anything else is demoted.
pub fn Tracker.note_demotion(edit self, demoted: Identity) {
  for identity, edit job in @jobs {
    if identity == demoted { job.evidence.spend() }
    job.contention = Contention.new()
  }
}
