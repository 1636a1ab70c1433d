// Decides whether a whole session may be lowered. Only this module can make a Step, and no session
// is lowered without one.
import ./policy { Case, Exemption, is_protected_or_in_use, lowest, step_below }
import ./process { Nice, Process }

pub data Member { case: Case, is_in_scope: Bool }

// All that one look found in a session.
pub data Roster { number: Int, members: List<Member>, has_watcher: Bool = false }

// Its processes only disagree if the value changed during the look, or one's couldn't be read.
pub fn Roster.nice(self) -> Nice? {
  claim every nice: Nice { (result == nice) == @is_at(nice) }

  nice = try (try (try @members.first()).case.job.process.session).nice
  if @members.all(member => member.case.job.process.session?.nice == nice) { nice } else { none }
}

pub spec fn Roster.is_at(self, nice: Nice) -> Bool {
  not @members.is_empty()
    and every member in @members { member.case.job.process.session?.nice == nice }
}

pub fn Roster.is_busy(self) -> Bool { @members.any(member => member.case.job.evidence.is_busy) }

// Why a session is left alone, and put back if it has been lowered.
pub type Hold =
  | has_watcher
  | has_terminal
  | exempt(Process, Exemption)
  | out_of_scope(Process)
  | unknown_value
  | raised

// It leaves out which process is the reason, since those may come and go.
pub fn Hold.kind(self) -> Text {
  match self {
    :has_watcher => "has_watcher"
    :has_terminal => "has_terminal"
    :exempt(_, reason) => "{reason}"
    :out_of_scope(_) => "out_of_scope"
    :unknown_value => "unknown_value"
    :raised => "raised"
  }
}

pub spec fn Roster.is_held(self) -> Bool {
  @has_watcher
    or (any member in @members {
      member.case.holds_session() or not member.is_in_scope or member.case.job.process.has_terminal
    })
    or @nice() is not some(nice)
    or nice < 0
}

pub fn Roster.hold(self) -> Hold? {
  claim (result is not none) == @is_held()

  if @has_watcher { return :has_watcher }
  if @members.any(member => member.case.job.process.has_terminal) { return :has_terminal }
  for Member { case, is_in_scope } in @members {
    if case.session_exemption() is some(reason) { return :exempt(case.job.process, reason) }
    if not is_in_scope { return :out_of_scope(case.job.process) }
  }

  nice = @nice() else return :unknown_value
  if nice < 0 { :raised } else { none }
}

spec fn has_enough_evidence(case: Case) -> Bool {
  case.job.evidence.is_in_burst and case.worth() >= case.patience
}

pub spec fn is_in_the_way(case: Case) -> Bool {
  has_enough_evidence(case) and case.job.session_contention.readings.size == 3
}

// It could take a step, or lacks only the others' evidence.
pub spec fn Roster.is_ripe(self) -> Bool {
  not @is_held() and @nice() != 19 and any member in @members { is_in_the_way(member.case) }
}

pub spec fn Roster.is_convincing(self) -> Bool {
  every member in @members {
    not member.case.job.evidence.is_busy or has_enough_evidence(member.case)
  }
}

// `case` is the job that it's made for.
pub type Step {
  pub readonly roster: Roster,
  pub readonly case: Case,
  pub readonly from: Nice,
  pub readonly to: Nice,
}
  // One of its jobs was crowding those outside at the last three looks, and all that are busy have
  // enough evidence.
  claim is_in_the_way(@case) and any member in @roster.members { identical(member.case, @case) }
  claim @roster.is_convincing() and not @roster.is_held()

  // All that it slows down is the user's own, and none of it is protected or in use.
  claim every member in @roster.members {
    member.case.job.process.is_own
      and not is_protected_or_in_use(member.case.job, member.case.protected)
  }

  // Whatever its history, that very run has been seen at work for a good while.
  claim 2 * (@case.job.evidence.solid + @case.job.evidence.choppy) >= @case.patience

  // It goes down by one step.
  claim @roster.is_at(@from) and 0 <= @from < @to and @to == min(@from + 5, 19)

pub type Verdict =
  | lower(Step)
  | held(Hold)
  | lowest_priority
  | uncrowded                // No convincing job has been in the way for long enough.
  | unconvinced_of(Process)  // That one's evidence is all that it lacks.

pub fn judge(roster: Roster) -> Verdict {
  claim (result is :held(_)) == roster.is_held()
  claim (result is :lower(_) | :unconvinced_of(_)) == roster.is_ripe()
  claim (result is :lower(_)) == (roster.is_ripe() and roster.is_convincing())
  claim if result is :lower(step) {
    identical(step.roster, roster) and every member in roster.members {
      not is_in_the_way(member.case) or member.case.worth() <= step.case.worth()
    }
  }

  if roster.hold() is some(hold) { return :held(hold) }
  from = roster.nice() else panic("an unknown value holds it back")
  if from == lowest { return :lowest_priority }

  crowding = roster.members.filter(member => {
    member.case.is_convincing() and member.case.job.session_contention.is_sustained()
  })

  first = crowding.max_by(member => member.case.weight()) else return :uncrowded
  for Member { case, .. } in roster.members {
    if case.job.evidence.is_busy and not case.is_convincing() {
      return :unconvinced_of(case.job.process)
    }
  }

  :lower(Step { roster, case: first.case, from, to: step_below(from) })
}
