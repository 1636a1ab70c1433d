// Looks at the processes at regular intervals, and acts on what it finds.
import tasks
import zone
import ./evidence { Patience }
import ./explain
import ./history { History }
import ./kernel { Kernel }
import ./policy { Case, Demotion, judge }
import ./priority
import ./process { Identity }
import ./protection
import ./scan
import ./state
import ./tracker { Look, Tracker }
import ./usage { Elapsed }

pub data Settings {
  interval: Duration,
  patience: Patience,
  under: Identity?,
  is_dry_run: Bool,
  zone: zone.Zone,
}

type Watcher {
  settings: Settings,
  history: History,
  saved_history: History,
  last_look: MonotonicTime,
  tracker: Tracker = Tracker.new(),
  explained: Set<(Identity, Text)> = Set(),  // So that a reason for leaving a job is given once.
}

// Runs until it's canceled.
pub fn run(settings: Settings) {
  claim if settings.is_dry_run { Kernel.lower_thread never called }
  claim never uses priority.lower except [Watcher.demote]

  _lock = state.lock()
  history = state.load_history()
  var watcher = Watcher { settings, history, saved_history: history, last_look: Clock.monotonic() }

  // A failure now is probably in the setup. A later one, such as a full disk, may well pass.
  watcher.take_whole_turn()
  var last_problem = ""
  while tasks.sleep(settings.interval) is :woke {
    watcher.take_whole_turn() catch e {
      if "{e}" != last_problem { Log.line("sure-enough: {e}") }
      last_problem = "{e}"
      continue
    }

    last_problem = ""
  }
}

// Stopping partway could lose what was learned, or leave a demotion in the log that wasn't made.
fn Watcher.take_whole_turn(edit self) { tasks.uncanceled(forever, () => @take_turn()) }

fn Watcher.take_turn(edit self) {
  lock = protection.lock()
  protected = protection.load()
  @look(protected)

  // Nothing slow comes between the look and the demotion.
  Review { chosen, refusals } = @review(protected)
  if chosen is some(demotion) { @demote(demotion) }
  _ = take lock

  @save_history()
  for refusal in refusals { @explain_once(refusal) }
}

fn Watcher.look(edit self, protected: [Text]) {
  now = Clock.monotonic()
  processes = scan.all()
  elapsed: Elapsed = max((now - @last_look).ms(), 1)  // Only the first look can take no time.
  @last_look = now
  @tracker.observe(Look { processes, elapsed, protected }, @settings.patience, edit @history)
  @explained.retain(((identity, _)) => @tracker.jobs.has(identity))
}

fn Watcher.save_history(edit self) {
  if @history == @saved_history { return }
  state.save_history(@history)
  @saved_history = @history
}

// The most convincing of the demotions that are allowed, and why other convincing jobs are spared.
data Review { chosen: Demotion?, refusals: List<Refusal> }
data Refusal { identity: Identity, reason: Text, words: Text }

fn Watcher.review(self, protected: [Text]) -> Review {
  var allowed = List<Demotion>(), refusals = List<Refusal>()
  for identity, job in @tracker.jobs {
    is_in_scope = @settings.under is not some(top) or identity == top or job.ancestors.has(top)
    if not is_in_scope or not job.process.is_own or not job.evidence.is_in_burst { continue }
    reputation = @history.of(job.process.command())
    case = Case { job, reputation, protected: copy protected, patience: @settings.patience }
    match judge(case) {
      :demote(demotion) => allowed.push(demotion)
      :exempt(why) => {
        refusals.push(Refusal { identity, reason: "{why}", words: explain.exemption(case, why) })
      }
      :uncrowded => {
        refusals.push(Refusal { identity, reason: "uncrowded", words: explain.uncrowded(case) })
      }
      :unconvinced | :measuring => {}
    }
  }

  Review { chosen: allowed.max_by(demotion => demotion.case.weight()), refusals }
}

fn Watcher.demote(edit self, demotion: Demotion) {
  claim before priority.lower(lowered) {
    identical(lowered, demotion) and state.log_decision returned _
  }

  line = @timestamped(explain.demotion(demotion, @settings.is_dry_run))
  state.log_decision(line)
  demoted = demotion.case.job.process.identity
  @tracker.note_demotion(demoted)
  @explained.retain(((identity, _)) => identity != demoted)

  var setback: Text? = none
  if not @settings.is_dry_run {
    priority.lower(demotion) catch e { setback = "{e}" }
  }

  // Printing can block for any length of time, so it comes afterward.
  Console.print(line)
  if setback is some(reason) { @announce(explain.setback(demotion, reason)) }
}

fn Watcher.explain_once(edit self, refusal: Refusal) {
  key = (refusal.identity, refusal.reason)
  if @explained.has(key) { return }
  @announce(refusal.words)
  _ = @explained.add(key)
}

fn Watcher.announce(self, words: Str) {
  line = @timestamped(words)
  state.log_decision(line)
  Console.print(line)
}

fn Watcher.timestamped(self, words: Str) -> Text {
  "{@settings.zone.format("%Y-%m-%d %H:%M:%S", Clock.now())} {words}"
}
