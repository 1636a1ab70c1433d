// Gathers what a look found in each session.
import ./ledger { LoweredSessions }
import ./sessions { Member, Roster }
import ./situation { Situation }

// By the sessions' numbers.
pub type Rosters = Map<Int, Roster>

// Those of the sessions that have been lowered or might be. `own_session` is the watcher's.
pub fn gather(now: Situation, lowered: LoweredSessions, own_session: Int?) -> Rosters {
  claim every number, roster in result {
    roster.number == number and is_whole(roster, now, own_session)
  }

  claim every number, _ in lowered { result.has(number) }

  var numbers = lowered.keys()
  if now.settings.lowers_sessions {
    for _, job in now.known.tracker.jobs {
      if now.is_candidate(job) and job.process.session is some(its) { numbers.push(its.number) }
    }
  }

  var rosters = Rosters()
  for at, number in numbers {
    invariant every done in numbers[..at] { rosters.has(done) }
    invariant every key, roster in rosters {
      roster.number == key
        and roster.members.is_empty()
        and roster.has_watcher == (key == own_session)
    }

    rosters[number] = Roster { number, members: [], has_watcher: number == own_session }
  }

  for _, job in now.known.tracker.jobs {
    invariant every number, _ in lowered { rosters.has(number) }
    invariant every number, roster in rosters {
      roster.number == number
        and roster.has_watcher == (number == own_session)
        and every member in roster.members { is_member(member, number, now) }
    }

    invariant every identity, done in now.known.tracker.jobs {
      if not _rest.has(identity) and done.process.session is some(its) and rosters.has(its.number) {
        any member in rosters[its.number].members { member.case.job.process.identity == identity }
      }
    }

    edit roster = rosters.get(job.process.session?.number else continue) else continue
    roster.members.push(Member { case: now.case_for(job), is_in_scope: now.is_in_scope(job) })
  }

  rosters
}

// Whether it has all that's known of every job in its session, and of no others.
pub spec fn is_whole(roster: Roster, now: Situation, own_session: Int?) -> Bool {
  roster.has_watcher == (roster.number == own_session)
    and (every member in roster.members { is_member(member, roster.number, now) })
    and every identity, job in now.known.tracker.jobs {
      job.process.session?.number != roster.number
        or any member in roster.members { member.case.job.process.identity == identity }
    }
}

spec fn is_member(member: Member, number: Int, now: Situation) -> Bool {
  job = member.case.job
  now.is_known(member.case)
    and job.process.session?.number == number
    and member.is_in_scope == now.is_under_top(job)
}
