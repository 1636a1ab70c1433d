// Puts decisions into words. Evidence is given in points, of which a demotion needs 100.
import printf
import ./contention { Contention }
import ./history { Reputation }
import ./ledger { Lowered, Release }
import ./policy { Case, Demotion, Exemption }
import ./process { Nice, Process }
import ./sessions { Hold, Step }

// A process chooses its own name, so it could otherwise forge a line of the log.
pub fn printable(name: Str) -> Text { printf.replace_control_chars(name) }

// What the log calls a process.
pub fn label(subject: Process) -> Text {
  "{printable(subject.command())} (pid {subject.identity.pid})"
}

pub fn demotion(decided: Demotion, is_dry_run: Bool) -> Text {
  case = decided.case
  verb = if is_dry_run { "Would lower" } else { "Lowering" }
  "{verb} {label(case.job.process)} from nice {case.job.process.nice()} to {decided.to}: "
    + "other processes {waited(case.job.contention)}. {evidence(case)}"
}

pub fn step(decided: Step, is_dry_run: Bool) -> Text {
  case = decided.case
  verb = if is_dry_run { "Would lower" } else { "Lowering" }
  size = decided.roster.members.size.with_noun("process", "processes")
  "{verb} the session of {label(case.job.process)}, with {size}, "
    + "from nice {decided.from} to {decided.to}: "
    + "processes outside it {waited(case.job.session_contention)}. {evidence(case)}"
}

fn waited(contention: Contention) -> Text {
  waiting = seconds(contention.readings.sum(reading => reading.others_waiting))
  elapsed = seconds(contention.readings.sum(reading => reading.elapsed))
  "waited {waiting} for a CPU in the last {elapsed}"
}

pub fn step_setback(decided: Step, reason: Str) -> Text {
  "Couldn't finish lowering the session of {label(decided.case.job.process)}: {reason}."
}

pub fn setback(decided: Demotion, reason: Str) -> Text {
  "Couldn't finish lowering {label(decided.case.job.process)}: {reason}."
}

pub fn exemption(case: Case, reason: Exemption) -> Text {
  "Leaving {label(case.job.process)} alone: {why_exempt(reason)}."
}

fn why_exempt(reason: Exemption) -> Text {
  match reason {
    :not_own => "it isn't yours"
    :protected(command) =>
      "it is, starts or was started by {printable(command)}, which is protected"
    :launcher => "it's known to launch interactive programs, which would inherit the change"
    :interactive => "it's an interactive program, or part of one"
    :foreground => "it's in the foreground of a terminal"
    :unknown_contact => "the system won't say whether it has a window"
    :special_priority => "it was given a special priority on purpose"
    :lowest_priority => "it already has the lowest priority"
    :unknown_group => "there's no telling which scheduling group it's in"
  }
}

pub fn uncrowded(case: Case) -> Text {
  "Leaving {label(case.job.process)} alone for now: it isn't crowding anything. {evidence(case)}"
}

pub fn crowded_outside(case: Case) -> Text {
  "Leaving {label(case.job.process)} alone: "
    + "lowering it wouldn't help since those that wait are in another scheduling group."
}

pub fn held(case: Case, hold: Hold) -> Text {
  "Leaving the session of {label(case.job.process)} alone: {why_held(hold)}."
}

pub fn lowest_session(case: Case) -> Text {
  "Leaving the session of {label(case.job.process)} alone: it already has the lowest priority."
}

pub fn unconvinced_of(case: Case, other: Process) -> Text {
  "Leaving the session of {label(case.job.process)} alone for now: {label(other)} is busy in it "
    + "too, and there isn't enough evidence against that yet."
}

fn why_held(hold: Hold) -> Text {
  match hold {
    :has_watcher => "the watcher is in it"
    :has_terminal => "it has a controlling terminal"
    :exempt(member, reason) => "{label(member)} is in it, and {why_exempt(reason)}"
    :out_of_scope(member) => "{label(member)} is in it, and it's outside --under"
    :unknown_value => "there's no telling what nice value applies to it"
    :raised => "it was given a higher priority on purpose"
  }
}

pub fn put_back(lowered: Lowered, from: Nice, reason: Release) -> Text {
  words: Text = match reason {
    :held(hold) => why_held(hold)
    :idle => "nothing in it has been busy for three looks"
    :blind => "a look failed, so there's no telling what's in it"
    :stopping => "the watcher is stopping"
    :left_over => "an earlier watcher left it lowered"
  }

  "Put the session of {lowered.job} back from nice {from} to {lowered.original}: {words}."
}

pub fn not_put_back(lowered: Lowered, reason: Str) -> Text {
  "Couldn't put the session of {lowered.job} back to nice {lowered.original} yet: {reason}."
}

// A watcher that's killed just after putting a session back leaves it at its original value too.
pub fn given_up(lowered: Lowered, nice: Nice) -> Text {
  words = if nice == lowered.original { "it's back already" } else { "someone else has changed it" }
  "Leaving the session of {lowered.job} at nice {nice}: {words}."
}

fn evidence(case: Case) -> Text {
  gathered = case.job.evidence
  bursts = points(gathered.from_bursts(), case)
  sleep = points(gathered.from_sleep(), case)
  total = points(case.weight(), case)
  past = points(case.reputation.weight(case.patience), case)
  burst_time = seconds(gathered.from_bursts())
  habit = if gathered.from_sleep() > 0 { "seldom" } else { "often" }
  "Evidence {total} of 100: {bursts} for {burst_time} in long bursts, "
    + "{sleep} for {habit} sleeping, {past} for {runs(case.reputation)}."
}

fn seconds(ms: Int) -> Duration { Duration.from_ms(ms - ms % 100) }

fn points(weight: Int, case: Case) -> Int { 100 * weight / case.patience }

fn runs(reputation: Reputation) -> Text {
  if reputation.runs.is_empty() { return "no earlier runs" }
  "background work in {reputation.background_runs()} of {reputation.runs.size.with_noun("recent run", "recent runs")}"
}

pub fn reputation(command: Str, learned: Reputation) -> Text {
  summary = if learned.launches_interactive {
    "launches interactive programs"
  } else {
    runs(learned)
  }

  started = learned.has_started.sorted().map(name => "; has started {printable(name)}")
  "{printable(command)}: {summary}{started.join("")}"
}

pub fn kept_start(starter: Str, started: Str) -> Text {
  "kept that {printable(starter)} has started {printable(started)}, which is protected"
}
