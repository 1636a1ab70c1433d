// Measures whether a process is in anyone's way, by the time that the scheduler kept threads
// waiting for a CPU. A machine that's fully used but keeps nobody waiting isn't crowded.
import ./process { Identity, Nice }
import ./usage { Elapsed, Milliseconds, Usage }

pub data Load { nice: Nice, usage: Usage }

// What all processes did between two looks.
pub type Waits {
  pub readonly loads: Map<Identity, Load> = Map(),
  up_to: [Milliseconds; 40] = [0; 40],  // For each nice value from -20, the waiting at it or below.
}
  claim every level in 0..40 {
    @up_to[level] == @loads.entry_list().sum(entry => entry.value.usage.waited_up_to(level - 20))
  }

pub fn Waits.new() -> Waits { Waits {} }

pub fn Waits.add(edit self, identity: Identity, load: Load) {
  require not @loads.has(identity)
  claim @loads.get(identity) == load
  claim every other: Identity {
    other == identity or @loads.get(other) == (old @loads).get(other)
  }

  @loads[identity] = load
  for level in 0..40 { @up_to[level] += load.usage.waiting_up_to(level - 20) }
}

// Threads with a lower priority than this process are meant to wait for it, so they don't count.
pub fn Waits.reading_for(self, identity: Identity) -> Reading {
  require @loads.has(identity)
  claim result.elapsed == @loads[identity].usage.elapsed
  claim result.own_waiting == @loads[identity].usage.waited_up_to(@loads[identity].nice)

  // It's all the waiting of the other processes' threads that have the same or a higher priority.
  claim result.others_waiting == @loads.entry_list().sum(entry => {
    if entry.key != identity { entry.value.usage.waited_up_to(@loads[identity].nice) } else { 0 }
  })

  Load { nice, usage } = @loads[identity]
  own_waiting = usage.waiting_up_to(nice)
  Reading { elapsed: usage.elapsed, own_waiting, others_waiting: @up_to[nice + 20] - own_waiting }
}

pub data Reading { elapsed: Elapsed, own_waiting: Milliseconds, others_waiting: Milliseconds }

// Others waited for a tenth of the time. The process waited too, so it's competing with them, and
// isn't on a CPU of its own. That limit is lower, since one that's winning waits less.
pub fn Reading.is_crowded(self) -> Bool {
  10 * @others_waiting >= @elapsed and 50 * @own_waiting >= @elapsed
}

const looks_needed = 3

// The latest readings for one process, back to the last that wasn't crowded.
pub type Contention { pub readonly readings: List<Reading> = [] }
  claim @readings.size <= looks_needed
  claim every reading in @readings {
    10 * reading.others_waiting >= reading.elapsed and 50 * reading.own_waiting >= reading.elapsed
  }

pub fn Contention.new() -> Contention { Contention {} }

pub spec fn Contention.follows(self, was: Contention, reading: Reading) -> Bool {
  if 10 * reading.others_waiting >= reading.elapsed
      and 50 * reading.own_waiting >= reading.elapsed {
    @readings == was.readings.last_items(2) + [reading]
  } else {
    @readings.is_empty()
  }
}

pub fn Contention.observe(edit self, reading: Reading) {
  claim @follows(old self, reading)

  if not reading.is_crowded() { return @readings.clear() }
  if @readings.size == looks_needed { _ = @readings.remove(0) }
  @readings.push(reading)
}

pub fn Contention.is_sustained(self) -> Bool { @readings.size == looks_needed }
