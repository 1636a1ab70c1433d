// All that the decisions at one look are based on.
import ./job { Job }
import ./knowledge { Knowledge }
import ./policy { Case }
import ./watch_settings { Settings }

pub data Situation { known: read Knowledge, settings: read Settings, protected: [Text] }

pub fn Situation.is_in_scope(self, job: Job) -> Bool {
  @settings.under is not some(top) or job.process.identity == top or job.marks.ancestors.has(top)
}

pub fn Situation.is_candidate(self, job: Job) -> Bool {
  job.process.is_own and job.evidence.is_in_burst and @is_in_scope(job)
}

pub fn Situation.case_for(self, job: Job) -> Case {
  reputation = @known.history.of(job.process.command())
  Case { job, reputation, protected: copy @protected, patience: @settings.patience }
}

// Whether this is all that's known of one of the jobs.
pub spec fn Situation.is_known(self, case: Case) -> Bool {
  @known.tracker.jobs.get(case.job.process.identity) is some(job)
    and identical(case.job, job)
    and case.reputation == @known.history.of(job.process.command())
    and case.protected == @protected
    and case.patience == @settings.patience
}

// What `is_in_scope` is checked against.
pub spec fn Situation.is_under_top(self, job: Job) -> Bool {
  @settings.under is not some(top) or job.process.identity == top or job.marks.ancestors.has(top)
}

// Whether this is all that's known of a job that the watcher was asked to watch.
pub spec fn Situation.is_case_for_job(self, case: Case) -> Bool {
  @is_known(case) and @is_under_top(case.job)
}
