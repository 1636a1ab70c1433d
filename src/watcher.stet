// Looks at the processes at regular intervals, and acts on what it finds.
import tasks
import ./choice { Choice, Review }
import ./decision_log
import ./explain
import ./guarantees {
  are_spared_unless_clear, is_unforgotten_launcher, is_unforgotten_starter,
  keeps_unforgotten_launchers, keeps_unforgotten_starts, was_clear_at_look,
}
import ./kernel { Kernel }
import ./knowledge { Knowledge }
import ./ledger { Ledger, Release }
import ./policy { Demotion, is_protected_or_in_use }
import ./priority
import ./process { Identity }
import ./protection
import ./refusals { Refusal }
import ./rosters { Rosters, is_whole }
import ./scan
import ./sessions { Step }
import ./situation { Situation }
import ./state
import ./tracker { Look, marks_carry_on }
import ./usage { Elapsed }
import ./watch_settings { Settings }

type Watcher {
  settings: Settings,
  known: Knowledge,
  last_look: MonotonicTime,
  ledger: Ledger,
  own_session: Int?,
  has_looked: Bool = false,  // In this turn.
  last_protected: List<Text> = [],
  explained: Set<(Identity, Text)> = Set(),  // So that a reason for leaving a job is given once.
}

// Runs until it's canceled.
pub fn run(settings: Settings) {
  claim if settings.is_dry_run { Kernel.lower_thread never called }
  claim if settings.is_dry_run { Kernel.set_session never called }
  claim if not settings.lowers_sessions { Ledger.lower never called }
  claim never uses Ledger.lower except [Watcher.lower_session]
  claim never uses Watcher.lower_session except [Watcher.take_turn]
  claim never uses priority.lower except [Watcher.demote]
  claim never uses Watcher.demote except [Watcher.take_turn]

  // What an earlier watcher left lowered is put back even if the history is damaged.
  claim before state.load_history() { put_all_back called }

  // A launcher that an earlier watcher saved is never demoted, however long this one runs.
  claim before priority.lower(demotion) {
    last state.load_history returned saved and not is_unforgotten_launcher(demotion.case, saved)
  }

  // Nor is one that has started a protected command, whatever is forgotten while that's protected.
  claim before priority.lower(demotion) {
    last state.load_history returned saved and not is_unforgotten_starter(demotion.case, saved)
  }

  _lock = state.lock()
  var ledger = if settings.is_dry_run { Ledger.new() } else { Ledger.load() }
  put_all_back(edit ledger, :left_over, settings) catch e { Log.line("sure-enough: {e}") }

  known = Knowledge.load()
  spec loaded = known.history
  var watcher = Watcher {
    settings,
    known,
    last_look: Clock.monotonic(),
    ledger,
    own_session: if settings.lowers_sessions { scan.own_session() } else { none },
  }

  // A failure now is probably in the setup. A later one, such as a full disk, may well pass.
  watcher.take_whole_turn()
  var last_problem = ""
  while tasks.sleep(settings.interval) is :woke {
    invariant keeps_unforgotten_launchers(watcher.known.history, loaded)
    invariant keeps_unforgotten_starts(watcher.known.history, loaded)

    watcher.take_whole_turn() catch e {
      if "{e}" != last_problem { Log.line("sure-enough: {e}") }
      last_problem = "{e}"
      continue
    }

    last_problem = ""
  }

  put_all_back(edit watcher.ledger, :stopping, settings) catch e { Log.line("sure-enough: {e}") }
}

// There may be no later look to try again at, or to write the log.
fn put_all_back(edit ledger: Ledger, reason: Release, settings: Settings) {
  claim if settings.is_dry_run { Kernel.set_session never called }

  if settings.is_dry_run { return }
  tasks.uncanceled(forever, () => {
    ledger.release_all(reason)
    ledger.put_back()
    for _ in 0..2 {
      if ledger.due.is_empty() { break }
      _ = tasks.sleep(200ms)
      ledger.put_back()
    }

    ledger.save() catch e {
      decision_log.write_and_print_notes(edit ledger, settings.zone)
      fail e
    }

    decision_log.write_and_print_notes(edit ledger, settings.zone)
  })
}

// Stopping partway could lose what was learned, or leave a demotion in the log that wasn't made.
fn Watcher.take_whole_turn(edit self) {
  claim before priority.lower(demotion) {
    not is_unforgotten_starter(demotion.case, old @known.history)
  }

  claim if old @settings.is_dry_run { Kernel.set_session never called }

  @has_looked = false
  tasks.uncanceled(forever, () => @take_turn()) catch e {
    // Anything might have come into a lowered session. `e` is the failure to report.
    if not @has_looked {
      put_all_back(edit @ledger, :blind, @settings) catch _ {}
    }

    fail e
  }
}

fn Watcher.take_turn(edit self) {
  // It takes at most one step, of a kind that the settings allow.
  claim priority.lower.calls.size <= 1 and Ledger.lower.calls.size <= 1
  claim priority.lower never called or Ledger.lower never called
  claim if old @settings.is_dry_run { Kernel.set_session never called }
  claim if not old @settings.lowers_sessions { Ledger.lower never called }
  claim identical(@settings, old @settings)

  // However it ends, nothing that's known is lost. If it succeeds, it has acted and saved.
  claim keeps_unforgotten_launchers(@known.history, old @known.history)
  claim keeps_unforgotten_starts(@known.history, old @known.history)
  claim @known.keeps_marks_of(old @known)
  claim if succeeds { has_acted_on_review() and @known.is_saved() }

  // The lock is taken once. Under it, the look comes after the list is read and each `forget` is
  // followed.
  claim protection.lock.calls.size <= 1
  claim before protection.load() { protection.lock returned _ }
  claim before state.load_forgotten() { protection.lock returned _ }
  claim before scan.all() { protection.load returned _ }
  claim before Watcher.look(watcher, _) {
    last state.load_forgotten returned forgets and watcher.known.history.has_forgotten(forgets)
  }

  // It's held until the step is made. Printing can block for ever, so that comes after saving too.
  claim before priority.lower(_) { protection.unlock never called }
  claim before Ledger.lower(_, _) { protection.unlock never called }
  claim before Console.print(_) { protection.unlock called and Watcher.save called }

  // A step is judged on that list, that look and the history as the look left it.
  claim before Watcher.demote(watcher, demotion) { watcher.has_judged(:process(demotion)) }
  claim before Watcher.lower_session(watcher, step) { watcher.has_judged(:session(step)) }
  claim before priority.lower(demotion) { was_clear_at_look(demotion.case.job) }
  claim before priority.lower(demotion) {
    not is_unforgotten_launcher(demotion.case, old @known.history)
      and not is_unforgotten_starter(demotion.case, old @known.history)
  }

  // Every look is followed by putting back what it found to be due, before the log can fail.
  claim before Ledger.put_back(_) { Watcher.check_sessions returned _ }
  claim if not old @settings.is_dry_run {
    after scan.all() returned _ { Ledger.put_back called }
  }

  claim before state.log_decision(_) { old @settings.is_dry_run or Ledger.put_back called }

  lock = protection.lock()
  protected = protection.load()
  @learn(protected)
  found = @check_sessions(protected)
  Review { chosen, refusals } = @review(found, protected)

  // Only this comes between the look and the demotion, since it mustn't depend on the log.
  if not @settings.is_dry_run { @ledger.put_back() }
  lines = (decision_log.write_notes(edit @ledger, @settings.zone) + @act_on(chosen)) catch e {
    @save()  // The log may stay unwritable until the watcher is stopped.
    fail e
  }

  protection.unlock(lock)
  @save_and_report(lines, refusals)
}

spec fn has_acted_on_review() -> Bool {
  last choice.review returned review and match review.chosen {
    none => true
    some(:process(_)) => Watcher.demote called
    some(:session(_)) => Watcher.lower_session called
  }
}

spec fn Watcher.has_judged(self, chosen: Choice) -> Bool {
  last protection.load returned protected and @is_based_on_all(chosen, protected)
}

// A demotion has all that's known of its job, and a session's step has that of every job in it.
spec fn Watcher.is_based_on_all(self, chosen: Choice, protected: [Text]) -> Bool {
  match chosen {
    :process(demotion) => @situation(protected).is_case_for_job(demotion.case)
    :session(step) => is_whole(step.roster, @situation(protected), @own_session)
  }
}

// The claims' own view of it, which the code doesn't use.
spec fn Watcher.situation(self, protected: [Text]) -> Situation {
  Situation { known: @known, settings: @settings, protected }
}

// Follows each `forget` that's waiting, and then looks at the processes.
fn Watcher.learn(edit self, protected: [Text]) {
  claim keeps_unforgotten_launchers(@known.history, old @known.history)
  claim keeps_unforgotten_starts(@known.history, old @known.history)
  claim @known.keeps_marks_of(old @known)

  @known.forget(state.load_forgotten())
  spec between = @known
  @look(protected)
  proof marks_carry_on(
    @known.tracker.jobs,
    between.tracker.jobs,
    old @known.tracker.jobs,
    between.saved_marks,
    old @known.saved_marks,
  )
}

fn Watcher.look(edit self, protected: [Text]) {
  claim if succeeds { are_spared_unless_clear(@known.tracker.jobs, protected) }

  // The list may be missing or cut short while an editor saves it. So when it loses a command,
  // nothing is demoted until that has been missing at three looks.
  if @last_protected.any(command => not protected.has(command)) {
    @known.tracker.reset_contention()
  }

  @last_protected = protected

  now = Clock.monotonic()
  processes = scan.all()
  elapsed: Elapsed = max((now - @last_look).ms(), 1)  // Only the first look can take no time.
  @last_look = now
  @has_looked = true
  @known.observe(Look { processes, elapsed, protected }, @settings.patience)
  @explained.retain(((identity, _)) => @known.tracker.jobs.has(identity))
}

// Finds out which of the lowered sessions are due to be put back, and returns the rosters.
fn Watcher.check_sessions(edit self, protected: [Text]) -> Rosters {
  claim identical(self, Watcher { ..old self, ledger: @ledger })
  claim every number, roster in result {
    roster.number == number and is_whole(roster, @situation(protected), @own_session)
  }

  // A lowered session is due if anything in it is protected or in use.
  claim every _, job in @known.tracker.jobs {
    if job.process.session is some(its) and @ledger.lowered.has(its.number) {
      @ledger.due.has(its.number) or not is_protected_or_in_use(job, protected)
    }
  }

  now = Situation { known: @known, settings: @settings, protected }
  found = rosters.gather(now, @ledger.lowered, @own_session)
  @ledger.observe(found)
  found
}

fn Watcher.review(self, found: Rosters, protected: [Text]) -> Review {
  proved require every _, roster in found { is_whole(roster, @situation(protected), @own_session) }
  claim if result.chosen is some(chosen) { @is_based_on_all(chosen, protected) }
  claim if result.chosen is some(:process(demotion)) {
    reputation = @known.history.of(demotion.case.job.process.command())
    not is_protected_or_in_use(demotion.case.job, protected)
      and not reputation.launches_interactive
      and every started in demotion.case.protected { not reputation.has_started.has(started) }
  }

  now = Situation { known: @known, settings: @settings, protected }
  choice.review(now, choice.judge_sessions(now, found), @ledger.due)
}

// This and those that it calls return the lines that they logged, for printing.
fn Watcher.act_on(edit self, chosen: Choice?) -> List<Text> {
  claim identical(@known.history, old @known.history)
  claim every identity, job in @known.tracker.jobs {
    (old @known.tracker.jobs).get(identity) is some(was)
      and identical(job.marks, was.marks)
      and identical(job.process, was.process)
  }

  match chosen {
    none => []
    some(:process(demotion)) => @demote(demotion)
    some(:session(step)) => @lower_session(step)
  }
}

fn Watcher.demote(edit self, demotion: Demotion) -> List<Text> {
  claim priority.lower.calls.size <= 1

  // The last line to be logged is this demotion's explanation.
  claim before priority.lower(lowered) {
    identical(lowered, demotion)
      and last state.log_decision(line) returned _
      and line.ends_with(explain.demotion(demotion, is_dry_run: false))
  }

  claim if succeeds and not @settings.is_dry_run { priority.lower called }

  // However it turns out, the next step needs new evidence and new readings.
  claim if succeeds or priority.lower called {
    @known.tracker.has_spent(demotion.case.job.process.identity)
  }

  line = @log(explain.demotion(demotion, @settings.is_dry_run))
  demoted = demotion.case.job.process.identity
  @known.tracker.note_demotion(demoted)
  @explained.retain(((identity, _)) => identity != demoted)

  if not @settings.is_dry_run {
    priority.lower(demotion) catch e { return [line, @log(explain.setback(demotion, "{e}"))] }
  }

  [line]
}

fn Watcher.lower_session(edit self, step: Step) -> List<Text> {
  claim Ledger.lower.calls.size <= 1
  claim before Ledger.lower(_, lowered) {
    identical(lowered, step)
      and last state.log_decision(line) returned _
      and line.ends_with(explain.step(step, is_dry_run: false))
  }

  claim if succeeds and not @settings.is_dry_run { Ledger.lower called }
  claim if succeeds or Ledger.lower called { @known.tracker.has_spent_session(step.roster.number) }

  line = @log(explain.step(step, @settings.is_dry_run))
  @known.tracker.note_step(step.roster.number)
  members = Set.of(step.roster.members.map(member => member.case.job.process.identity))
  @explained.retain(((identity, _)) => not members.has(identity))

  if not @settings.is_dry_run {
    @ledger.lower(step) catch e { return [line, @log(explain.step_setback(step, "{e}"))] }
  }

  [line]
}

// `lines` have been logged already.
fn Watcher.save_and_report(edit self, lines: [Text], refusals: [Refusal]) {
  claim if succeeds { @known.is_saved() }
  claim @known.has_only_saved(old @known)

  @save() catch e {
    decision_log.print(lines)
    fail e
  }

  decision_log.print(lines)
  for refusal in refusals { @explain_once(refusal) }
}

// If one file can't be written, the others still are.
fn Watcher.save(edit self) {
  claim if succeeds { @known.is_saved() }
  claim identical(self, Watcher { ..old self, known: @known, ledger: @ledger })
  claim @known.has_only_saved(old @known)

  @ledger.save() catch e {
    @known.save()
    fail e
  }

  @known.save()
}

fn Watcher.explain_once(edit self, refusal: Refusal) {
  key = (refusal.identity, refusal.reason)
  if @explained.has(key) { return }
  Console.print(@log(refusal.words))
  _ = @explained.add(key)
}

fn Watcher.log(self, words: Str) -> Text { decision_log.write(words, @settings.zone) }
