// Measures whether a process is in anyone's way, by the time that the scheduler kept threads
// waiting for a CPU. A machine that's fully used but keeps nobody waiting isn't crowded.
import ./process { Group, Identity, Nice }
import ./usage { Elapsed, Milliseconds, Usage }

// `group` is the one that it was in at both looks, if that's known.
pub data Load { nice: Nice, usage: Usage, group: Group? }

// What all processes did between two looks.
pub type Waits {
  pub readonly loads: Map<Identity, Load> = Map(),

  // For each group, and each nice value from -20, the waiting at that value or below.
  up_to: Map<Group, [Milliseconds; 40]> = Map(),
  in_all_groups: Milliseconds = 0,
}
  claim every group: Group {
    every level in 0..40 {
      (@up_to.get(group) else [0; 40])[level] == @loads.entry_list().sum(entry => {
        if entry.value.group == group { entry.value.usage.waited_up_to(level - 20) } else { 0 }
      })
    }
  }

  claim @in_all_groups == @loads.entry_list().sum(entry => {
    if entry.value.group is not none { entry.value.usage.waited_up_to(19) } else { 0 }
  })

pub fn Waits.new() -> Waits { Waits {} }

pub fn Waits.add(edit self, identity: Identity, load: Load) {
  require not @loads.has(identity)
  claim @loads.get(identity) == load
  claim every other: Identity {
    other == identity or @loads.get(other) == (old @loads).get(other)
  }

  @loads[identity] = load
  group = load.group else return
  edit up_to = @up_to.get_or_insert(group, [0; 40])
  add_by_level(edit up_to, load.usage)
  @in_all_groups += load.usage.waiting_up_to(19)
}

fn add_by_level(edit up_to: [Milliseconds; 40], usage: Usage) {
  claim every level in 0..40 {
    up_to[level] == (old up_to)[level] + usage.waited_up_to(level - 20)
  }

  for level in 0..40 { up_to[level] += usage.waiting_up_to(level - 20) }
}

// Threads with a lower priority than this process are meant to wait for it, so they don't count.
// Nor do those of another group, which would get no more of a CPU if it were demoted.
pub fn Waits.reading_for(self, identity: Identity) -> Reading {
  require @loads.has(identity)
  spec own = @loads[identity]
  claim result.elapsed == own.usage.elapsed
  claim result.own_waiting == own.usage.waited_up_to(own.nice)
  claim if own.group is none { result.others_waiting == 0 and result.outside_waiting == 0 }

  // It's all the waiting of the other processes' threads that are in its group, and have the same
  // or a higher priority.
  claim if own.group is not none {
    result.others_waiting == @loads.entry_list().sum(entry => {
      is_rival = entry.key != identity and entry.value.group == own.group
      if is_rival { entry.value.usage.waited_up_to(own.nice) } else { 0 }
    })
  }

  Load { nice, usage, group } = @loads[identity]
  own_waiting = usage.waiting_up_to(nice)
  known = group else return Reading { elapsed: usage.elapsed, own_waiting, others_waiting: 0 }
  up_to = @up_to[known]
  Reading {
    elapsed: usage.elapsed,
    own_waiting,
    others_waiting: up_to[nice + 20] - own_waiting,
    outside_waiting: @in_all_groups - up_to[19 + 20],
  }
}

pub data Reading {
  elapsed: Elapsed,
  own_waiting: Milliseconds,
  others_waiting: Milliseconds,

  // In other groups, at any priority. It's only used to explain why a job is left alone.
  outside_waiting: Milliseconds = 0,
}

// Others waited for a tenth of the time. The process waited too, so it's competing with them, and
// isn't on a CPU of its own. That limit is lower, since one that's winning waits less.
pub fn Reading.is_crowded(self) -> Bool {
  10 * @others_waiting >= @elapsed and 50 * @own_waiting >= @elapsed
}

pub fn Reading.is_crowded_outside(self) -> Bool {
  Reading { ..self, others_waiting: @outside_waiting }.is_crowded()
}

const looks_needed = 3

// The latest readings for one process, back to the last that wasn't crowded.
pub type Contention {
  pub readonly readings: List<Reading> = [],
  pub readonly is_crowded_outside: Bool = false,  // At the latest look.
}
  claim @readings.size <= looks_needed
  claim every reading in @readings {
    10 * reading.others_waiting >= reading.elapsed and 50 * reading.own_waiting >= reading.elapsed
  }

pub fn Contention.new() -> Contention { Contention {} }

pub spec fn Contention.follows(self, was: Contention, reading: Reading) -> Bool {
  if @is_crowded_outside != reading.is_crowded_outside() { return false }
  if 10 * reading.others_waiting >= reading.elapsed
      and 50 * reading.own_waiting >= reading.elapsed {
    @readings == was.readings.last_items(2) + [reading]
  } else {
    @readings.is_empty()
  }
}

pub fn Contention.observe(edit self, reading: Reading) {
  claim @follows(old self, reading)

  @is_crowded_outside = reading.is_crowded_outside()
  if not reading.is_crowded() { return @readings.clear() }
  if @readings.size == looks_needed { _ = @readings.remove(0) }
  @readings.push(reading)
}

pub fn Contention.is_sustained(self) -> Bool { @readings.size == looks_needed }
