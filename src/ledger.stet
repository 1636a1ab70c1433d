// The sessions that have been lowered. Each is on disk from before its first step until it has been
// put back, so that the next watcher can do that if this one is killed.
import error
import ./autogroup
import ./explain
import ./kernel { Kernel }
import ./process { Nice }
import ./sessions { Hold, Roster, Step }
import ./state

pub type Values = List<Nice> where it.size > 0

pub data Lowered {
  job: Text,       // What the log calls it by.
  original: Nice,  // Its value before its first step.

  // The value that the watcher gave it. While a step is being made, it may still have the last one.
  values: Values,
}

// By the sessions' numbers.
pub type LoweredSessions = Map<Int, Lowered>

// Why a session is put back.
pub type Release = held(Hold) | idle | blind | stopping | left_over

// Something that has happened, and that the log has yet to say.
pub data Note { time: Moment, words: Text }

pub type Ledger {
  pub readonly lowered: LoweredSessions = Map(),
  pub readonly due: Map<Int, Release> = Map(),  // To be put back, as soon as the system allows.
  pub readonly notes: List<Note> = [],
  idle_looks: Map<Int, Size> = Map(),  // In a row, up to the latest.
  refused: Set<Int> = Set(),           // So that a refusal is noted once.
  is_saved: Bool = true,
}

pub fn Ledger.new() -> Ledger { Ledger {} }

pub fn Ledger.load() -> Ledger { Ledger { lowered: state.load_sessions() } }

pub fn Ledger.save(edit self) {
  if @is_saved { return }
  state.save_sessions(@lowered)
  @is_saved = true
}

pub fn Ledger.lower(edit self, step: Step) {
  // Its original value is on disk first, with both of the values that a kill could leave it at.
  claim before Kernel.set_session(_, number, from, to) {
    number == step.roster.number
      and from == step.from
      and to == step.to
      and last state.save_sessions(saved) returned _
      and saved.get(number) is some(lowered)
      and lowered.values.has(from)
      and lowered.values.has(to)
      and lowered.original == (old self).start_of(number, from)
  }

  claim if succeeds {
    last Kernel.set_session returned :done
      and @start_of(step.roster.number, step.to)
        == (old self).start_of(step.roster.number, step.from)
      and (@lowered.get(step.roster.number) is not some(lowered) or lowered.values == [step.to])
  }

  (number, job) = (step.roster.number, step.case.job.process)
  original = @start_of(number, step.from)
  before = Lowered { job: explain.label(job), original, values: [step.from] }
  @record(number, Lowered { ..before, values: [step.from, step.to] })
  outcome = {
    state.save_sessions(@lowered)
    autogroup.change(job.threads[0].id, number, [step.from], step.to)
  } catch e {
    @record(number, before)
    fail e
  }

  match outcome {
    :changed_from(_) => @record(number, Lowered { ..before, values: [step.to] })
    :gone => fail error.other("the job has ended or left it")  // It may be at either value.
    :differs(_) => {
      @remove(number)
      fail error.other("someone else has changed it")
    }
  }
}

// What it goes back to after a step from this value. One that someone else set is a new start.
pub fn Ledger.start_of(self, number: Int, nice: Nice) -> Nice {
  if @lowered.get(number) is some(known) and known.values.has(nice) { known.original } else { nice }
}

fn Ledger.record(edit self, number: Int, take lowered: Lowered) {
  if lowered.values == [lowered.original] { return @remove(number) }
  @lowered[number] = lowered
  @is_saved = false
}

fn Ledger.remove(edit self, number: Int) {
  _ = @lowered.swap_remove(number)
  _ = @due.swap_remove(number)
  _ = @idle_looks.swap_remove(number)
  _ = @refused.swap_remove(number)
  @is_saved = false
}

const idle_looks_needed = 3

// Finds those that are due to be put back, and lets go of those that someone else has changed.
pub fn Ledger.observe(edit self, rosters: Map<Int, Roster>) {
  require every number, _ in @lowered { rosters.has(number) }
  claim every number, _ in @lowered {
    rosters.get(number) is some(roster) and (@due.has(number) or not roster.is_held())
  }

  numbers = @lowered.keys()
  for at, number in numbers {
    invariant every other, _ in @lowered {
      (old @lowered).has(other)
        and (numbers[at..].has(other) or @due.has(other) or not rosters[other].is_held())
    }

    @observe_one(number, rosters[number])
  }
}

fn Ledger.observe_one(edit self, number: Int, roster: Roster) {
  claim not @lowered.has(number) or @due.has(number) or not roster.is_held()
  claim every other: Int {
    other == number
      or (@lowered.get(other) == (old @lowered).get(other)
        and @due.has(other) == (old @due).has(other))
  }

  // It's only dropped if it was found at its original value, or at one that's someone else's.
  claim if @lowered.get(number) is some(kept) {
    kept.original == (old @lowered)[number].original
  } else {
    roster.nice() is some(nice)
      and (nice == (old @lowered)[number].original or not (old @lowered)[number].values.has(nice))
  }

  lowered = @lowered[number]
  if roster.nice() is some(nice) and lowered.values != [nice] {
    if not lowered.values.has(nice) {
      @note(explain.given_up(lowered, nice))
      return @remove(number)
    }

    // A step was cut short, and now it's known how that turned out.
    @record(number, Lowered { ..lowered, values: [nice] })
    if not @lowered.has(number) { return }
  }

  @idle_looks[number] = if roster.is_busy() { 0 } else { (@idle_looks.get(number) else 0) + 1 }
  if roster.hold() is some(hold) {
    _ = @due.get_or_insert(number, :held(hold))
  } else if @idle_looks[number] >= idle_looks_needed {
    _ = @due.get_or_insert(number, :idle)
  }
}

pub fn Ledger.release_all(edit self, reason: Release) {
  claim identical(@lowered, old @lowered) and every number, _ in @lowered { @due.has(number) }

  for number, _ in @lowered { _ = @due.get_or_insert(number, reason) }
}

// Puts back those that are due. One that the system refuses stays due.
pub fn Ledger.put_back(edit self) {
  // Each goes from a value that the watcher gave it to just what it was.
  claim before Kernel.set_session(_, number, from, to) {
    (old @due).has(number)
      and (old @lowered).get(number) is some(lowered)
      and lowered.values.has(from)
      and to == lowered.original
  }

  // Every one is tried. It's only dropped once it's back, has ended or is someone else's.
  claim every number, _ in old @due { autogroup.change_any_way(number: number) called }
  claim every number, lowered in old @lowered {
    autogroup.change_any_way(number: number) returned _
      or (@lowered.get(number) == lowered and @due.has(number) == (old @due).has(number))
  }

  for number in @due.keys() {
    @put_back_one(number) catch e {
      if @refused.add(number) { @note(explain.not_put_back(@lowered[number], "{e}")) }
    }
  }
}

fn Ledger.put_back_one(edit self, number: Int) {
  lowered = @lowered[number]
  match autogroup.change_any_way(number, lowered.values, lowered.original) {
    :changed_from(nice) if nice == lowered.original => {}  // Its first step was never made.
    :changed_from(nice) => @note(explain.put_back(lowered, nice, @due[number]))
    :differs(nice) => @note(explain.given_up(lowered, nice))
    :gone => {}
  }

  @remove(number)
}

fn Ledger.note(edit self, take words: Text) { @notes.push(Note { time: Clock.now(), words }) }

pub fn Ledger.clear_notes(edit self) { @notes.clear() }
