// The terms that the watcher's claims are written in. Only proofs use them.
import ./family { Jobs, has_relative_matching, has_window_below, is_helper_in }
import ./history { History, drops_start }
import ./job { Job }
import ./policy { Case, is_protected_or_in_use }
import ./process { Processes, is_name_for }
import ./protection
import ./scan
import ./state

// The history's word on a command has one exception, which is a `forget` that the watcher has read.
spec fn was_forgotten(command: Text) -> Bool {
  any state.load_forgotten() returned forgets { forgets.has(command) }
}

// That only covers a start of a command that wasn't protected at the `forget`.
spec fn was_start_forgotten(starter: Text, started: Text) -> Bool {
  any state.load_forgotten() returned forgets { drops_start(forgets, starter, started) }
}

pub spec fn keeps_unforgotten_launchers(later: History, earlier: History) -> Bool {
  every command: Text {
    later.of(command).launches_interactive
      or not earlier.of(command).launches_interactive
      or was_forgotten(command)
  }
}

pub spec fn keeps_unforgotten_starts(later: History, earlier: History) -> Bool {
  every command: Text {
    every started in earlier.of(command).has_started {
      later.of(command).has_started.has(started) or was_start_forgotten(command, started)
    }
  }
}

// Whether the history has the job's command as a launcher, and that hasn't been forgotten since.
pub spec fn is_unforgotten_launcher(case: Case, learned: History) -> Bool {
  command = case.job.process.command()
  learned.of(command).launches_interactive and not was_forgotten(command)
}

// The same for its having started a command that's protected.
pub spec fn is_unforgotten_starter(case: Case, learned: History) -> Bool {
  command = case.job.process.command()
  any started in case.protected {
    learned.of(command).has_started.has(started) and not was_start_forgotten(command, started)
  }
}

// The latest look left each job that it didn't find clear with a reason to be left alone.
pub spec fn are_spared_unless_clear(jobs: Jobs, protected: [Text]) -> Bool {
  last scan.all returned processes and every _, job in jobs {
    is_protected_or_in_use(job, protected) or is_clear_in(job, processes, protected)
  }
}

// The look showed no window below the job or that it's a helper of, and nothing protected in it,
// above it or below it. Nor does it come from a protected command that has ended.
pub spec fn was_clear_at_look(job: Job) -> Bool {
  last scan.all returned processes
    and last protection.load returned protected
    and is_clear_in(job, processes, protected)
}

spec fn is_clear_in(job: Job, processes: Processes, protected: [Text]) -> Bool {
  opaque

  pid = job.process.identity.pid
  processes.get(pid) == job.process
    and not has_window_below(processes, pid)
    and not is_helper_in(processes, job.process)
    and every command in protected {
      not job.process.matches_command(command)
        and not has_relative_matching(processes, pid, command)
        and every name in job.marks.protectable_names { not is_name_for(name, command) }
    }
}
