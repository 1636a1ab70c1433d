// Chooses the one step that a look may take, for a process or for a session.
import ./job { Job }
import ./ledger { Release }
import ./policy { Case, Demotion, judge }
import ./refusals { Refusal, refusals_for }
import ./rosters { Rosters }
import ./sessions { Step }
import ./situation { Situation }

// The most convincing of the demotions that are allowed, and why other convincing jobs are spared.
pub data Review { chosen: Choice?, refusals: List<Refusal> }
pub type Choice = process(Demotion) | session(Step)

fn Choice.case(self) -> read Case {
  match self {
    :process(demotion) => demotion.case
    :session(step) => step.case
  }
}

// By the sessions' numbers.
pub type Verdicts = Map<Int, sessions.Verdict>

pub fn judge_sessions(now: Situation, rosters: Rosters) -> Verdicts {
  claim every number, verdict in result {
    now.settings.lowers_sessions
      and rosters.get(number) is some(roster)
      and (verdict is not :lower(step) or identical(step.roster, roster))
  }

  var verdicts = Verdicts()
  if not now.settings.lowers_sessions { return verdicts }
  for number, roster in rosters { verdicts[number] = sessions.judge(roster) }
  verdicts
}

fn verdict_on_session_of(job: Job, verdicts: Verdicts) -> read sessions.Verdict? {
  verdicts.get(try job.process.session?.number)
}

// A session's step can be undone, so a job takes none of its own while that's on the way.
fn waits_for_session(job: Job, verdicts: Verdicts) -> Bool {
  verdict_on_session_of(job, verdicts) is some(:lower(_) | :unconvinced_of(_))
}

// A session that's `due` to be put back takes no step.
pub fn review(now: Situation, verdicts: Verdicts, due: Map<Int, Release>) -> Review {
  claim if result.chosen is some(:process(demotion)) {
    now.is_case_for_job(demotion.case) and not waits_for_session(demotion.case.job, verdicts)
  }

  claim if result.chosen is some(:session(step)) { is_step_in(step, verdicts) }
  claim every number, verdict in verdicts {
    if verdict is :lower(step) and not due.has(number) {
      result.chosen is some(choice) and choice.case().worth() >= step.case.worth()
    }
  }

  // If any job meets every condition, one is chosen, and none of them is more convincing.
  claim every case: Case {
    if now.is_case_for_job(case)
        and case.meets_every_condition()
        and not waits_for_session(case.job, verdicts) {
      result.chosen is some(choice) and choice.case().worth() >= case.worth()
    }
  }

  var allowed = List<Demotion>(), refusals = List<Refusal>()
  for _, job in now.known.tracker.jobs {
    invariant every demotion in allowed {
      now.is_case_for_job(demotion.case) and not waits_for_session(demotion.case.job, verdicts)
    }

    invariant every case: Case {
      if now.is_case_for_job(case)
          and case.meets_every_condition()
          and not waits_for_session(case.job, verdicts)
          and not _rest.has(case.job.process.identity) {
        any demotion in allowed { identical(demotion.case, case) }
      }
    }

    if not now.is_candidate(job) { continue }
    case = now.case_for(job)
    verdict = judge(case)
    if verdict is :demote(demotion) and not waits_for_session(job, verdicts) {
      allowed.push(demotion)
    } else if verdict is not :unconvinced {
      refusals.append(refusals_for(case, verdict, verdict_on_session_of(job, verdicts)))
    }
  }

  chosen = choose(allowed.max_by(demotion => demotion.case.weight()), best_step(verdicts, due))
  Review { chosen, refusals }
}

spec fn is_step_in(step: Step, verdicts: Verdicts) -> Bool {
  any _, verdict in verdicts { verdict is :lower(allowed) and identical(allowed, step) }
}

fn best_step(verdicts: Verdicts, due: Map<Int, Release>) -> Step? {
  claim if result is some(best) { is_step_in(best, verdicts) }
  claim every number, verdict in verdicts {
    if verdict is :lower(step) and not due.has(number) {
      result is some(best) and best.case.worth() >= step.case.worth()
    }
  }

  var best: Step? = none
  for number, verdict in verdicts {
    :lower(step) = verdict else continue
    if due.has(number) { continue }
    if best is not some(other) or step.case.weight() > other.case.weight() { best = step }
  }

  best
}

fn choose(demotion: Demotion?, step: Step?) -> Choice? {
  for_session = step else return :process(try demotion)
  if demotion is some(own) and own.case.weight() > for_session.case.weight() {
    :process(own)
  } else {
    :session(for_session)
  }
}
