// Measures whether a process is in anyone's way, by the time that the scheduler kept threads
// waiting for a CPU. A machine that's fully used but keeps nobody waiting isn't crowded.
import ./process { Group, Identity, Nice, Session }
import ./usage { Elapsed, Milliseconds, Usage }

// `group` is the one that it was in at both looks, if that's known.
pub data Load { nice: Nice, usage: Usage, group: Group?, session: Session? = none }

// The value that it competes with sessions at, if that's known.
fn Load.session_nice(self) -> Nice? {
  if (try @group) is :autogroup(_) { (try @session).nice } else { 0 }
}

// All of its waiting, if its session has this nice value or a lower one. Where no autogroup
// applies, that's taken to be 0.
pub spec fn Load.waited_in_sessions_up_to(self, nice: Int) -> Int {
  does_count = match @group {
    none => false
    some(:autogroup(_)) => @session is some(own) and own.nice is some(value) and value <= nice
    some(_) => 0 <= nice
  }

  if does_count { @usage.waited_up_to(19) } else { 0 }
}

// What all processes did between two looks.
pub type Waits {
  pub readonly loads: Map<Identity, Load> = Map(),

  // For each group, and each nice value from -20, the waiting at that value or below.
  up_to: Map<Group, [Milliseconds; 40]> = Map(),
  in_all_groups: Milliseconds = 0,

  // The same by the sessions' nice values, for all threads together and for each session's.
  in_all_sessions: [Milliseconds; 40] = [0; 40],
  in_session: Map<Int, [Milliseconds; 40]> = Map(),
}
  claim every group: Group {
    every level in 0..40 {
      (@up_to.get(group) else [0; 40])[level] == @loads.entry_list().sum(entry => {
        if entry.value.group == group { entry.value.usage.waited_up_to(level - 20) } else { 0 }
      })
    }
  }

  claim @in_all_groups == @loads.entry_list().sum(entry => {
    if entry.value.group is not none { entry.value.usage.waited_up_to(19) } else { 0 }
  })

  claim every level in 0..40 {
    @in_all_sessions[level]
      == @loads.entry_list().sum(entry => entry.value.waited_in_sessions_up_to(level - 20))
  }

  claim every number: Int {
    every level in 0..40 {
      (@in_session.get(number) else [0; 40])[level] == @loads.entry_list().sum(entry => {
        is_in_it = entry.value.session?.number == number
        if is_in_it { entry.value.waited_in_sessions_up_to(level - 20) } else { 0 }
      })
    }
  }

pub fn Waits.new() -> Waits { Waits {} }

pub fn Waits.add(edit self, identity: Identity, load: Load) {
  require not @loads.has(identity)
  claim @loads.get(identity) == load
  claim every other: Identity {
    other == identity or @loads.get(other) == (old @loads).get(other)
  }

  @loads[identity] = load
  group = load.group else return
  edit up_to = @up_to.get_or_insert(group, [0; 40])
  add_by_level(edit up_to, load.usage)
  @in_all_groups += load.usage.waiting_up_to(19)
  if load.usage.waits.is_empty() { return }
  add_by_session_level(edit @in_all_sessions, load)
  if load.session is some(session) {
    edit in_session = @in_session.get_or_insert(session.number, [0; 40])
    add_by_session_level(edit in_session, load)
  }
}

fn add_by_session_level(edit up_to: [Milliseconds; 40], load: Load) {
  claim every level in 0..40 {
    up_to[level] == (old up_to)[level] + load.waited_in_sessions_up_to(level - 20)
  }

  nice = load.session_nice() else return
  waiting = load.usage.waiting_up_to(19)
  for level in nice + 20..40 { up_to[level] += waiting }
}

fn add_by_level(edit up_to: [Milliseconds; 40], usage: Usage) {
  claim every level in 0..40 {
    up_to[level] == (old up_to)[level] + usage.waited_up_to(level - 20)
  }

  for level in 0..40 { up_to[level] += usage.waiting_up_to(level - 20) }
}

// Threads with a lower priority than this process are meant to wait for it, so they don't count.
// Nor do those of another group, which would get no more of a CPU if it were demoted.
pub fn Waits.reading_for(self, identity: Identity) -> Reading {
  require @loads.has(identity)
  spec own = @loads[identity]
  claim result.elapsed == own.usage.elapsed
  claim result.own_waiting == own.usage.waited_up_to(own.nice)
  claim if own.group is none { result.others_waiting == 0 and result.outside_waiting == 0 }

  // It's all the waiting of the other processes' threads that are in its group, and have the same
  // or a higher priority.
  claim if own.group is not none {
    result.others_waiting == @loads.entry_list().sum(entry => {
      is_rival = entry.key != identity and entry.value.group == own.group
      if is_rival { entry.value.usage.waited_up_to(own.nice) } else { 0 }
    })
  }

  Load { nice, usage, group, session: _ } = @loads[identity]
  own_waiting = usage.waiting_up_to(nice)
  known = group else return Reading { elapsed: usage.elapsed, own_waiting, others_waiting: 0 }
  up_to = @up_to[known]
  Reading {
    elapsed: usage.elapsed,
    own_waiting,
    others_waiting: up_to[nice + 20] - own_waiting,
    outside_waiting: @in_all_groups - up_to[19 + 20],
  }
}

// Whether its session is in the way of the threads outside. Those in a session of a lower priority
// are meant to wait for it. A thread's own nice value makes no difference between sessions.
pub fn Waits.session_reading_for(self, identity: Identity) -> Reading {
  require @loads.has(identity)
  spec own = @loads[identity]
  claim result.elapsed == own.usage.elapsed and result.own_waiting == own.usage.waited_up_to(19)
  claim if own.group is some(:autogroup(_))
      and own.session is some(its)
      and its.nice is some(nice) {
    result.others_waiting == @loads.entry_list().sum(entry => {
      is_in_it = entry.value.session?.number == its.number
      if is_in_it { 0 } else { entry.value.waited_in_sessions_up_to(nice) }
    })
  } else {
    result.others_waiting == 0
  }

  Load { usage, group, session, .. } = @loads[identity]
  var others_waiting = 0
  if group is some(:autogroup(_)) and session is some(known) and known.nice is some(nice) {
    inside = if @in_session.get(known.number) is some(up_to) { up_to[nice + 20] } else { 0 }
    others_waiting = @in_all_sessions[nice + 20] - inside
    prove @in_all_sessions[nice + 20]
      == @loads.entry_list().sum(entry => entry.value.waited_in_sessions_up_to(nice))
    prove inside == @loads.entry_list().sum(entry => {
      is_in_it = entry.value.session?.number == known.number
      if is_in_it { entry.value.waited_in_sessions_up_to(nice) } else { 0 }
    })

    proof waiting_is_inside_or_outside(@loads.entry_list(), known.number, nice)
  }

  Reading { elapsed: usage.elapsed, own_waiting: usage.waiting_up_to(19), others_waiting }
}

proof fn waiting_is_inside_or_outside(entries: [MapEntry<Identity, Load>], number: Int, nice: Int) {
  claim entries.sum(entry => entry.value.waited_in_sessions_up_to(nice))
    == entries.sum(entry => {
      is_in_it = entry.value.session?.number == number
      if is_in_it { entry.value.waited_in_sessions_up_to(nice) } else { 0 }
    })
      + entries.sum(entry => {
        is_in_it = entry.value.session?.number == number
        if is_in_it { 0 } else { entry.value.waited_in_sessions_up_to(nice) }
      })

  if not entries.is_empty() {
    waiting_is_inside_or_outside(entries[..entries.size - 1], number, nice)
  }
}

pub data Reading {
  elapsed: Elapsed,
  own_waiting: Milliseconds,
  others_waiting: Milliseconds,

  // In other groups, at any priority. It's only used to explain why a job is left alone.
  outside_waiting: Milliseconds = 0,
}

// Others waited for a tenth of the time. The process waited too, so it's competing with them, and
// isn't on a CPU of its own. That limit is lower, since one that's winning waits less.
pub fn Reading.is_crowded(self) -> Bool {
  10 * @others_waiting >= @elapsed and 50 * @own_waiting >= @elapsed
}

pub fn Reading.is_crowded_outside(self) -> Bool {
  Reading { ..self, others_waiting: @outside_waiting }.is_crowded()
}

const looks_needed = 3

// The latest readings for one process, back to the last that wasn't crowded.
pub type Contention {
  pub readonly readings: List<Reading> = [],
  pub readonly is_crowded_outside: Bool = false,  // At the latest look.
}
  claim @readings.size <= looks_needed
  claim every reading in @readings {
    10 * reading.others_waiting >= reading.elapsed and 50 * reading.own_waiting >= reading.elapsed
  }

pub fn Contention.new() -> Contention { Contention {} }

pub spec fn Contention.follows(self, was: Contention, reading: Reading) -> Bool {
  if @is_crowded_outside != reading.is_crowded_outside() { return false }
  if 10 * reading.others_waiting >= reading.elapsed
      and 50 * reading.own_waiting >= reading.elapsed {
    @readings == was.readings.last_items(2) + [reading]
  } else {
    @readings.is_empty()
  }
}

pub fn Contention.observe(edit self, reading: Reading) {
  claim @follows(old self, reading)

  @is_crowded_outside = reading.is_crowded_outside()
  if not reading.is_crowded() { return @readings.clear() }
  if @readings.size == looks_needed { _ = @readings.remove(0) }
  @readings.push(reading)
}

pub fn Contention.is_sustained(self) -> Bool { @readings.size == looks_needed }
