// What a process did between two looks.
import ./process { Nice, Thread }

pub type Milliseconds = Size
pub type Elapsed = Milliseconds where it > 0

// How long one thread was kept waiting for a CPU.
pub data Wait { time: Milliseconds, nice: Nice = 0 }

pub data Usage {
  elapsed: Elapsed,
  running: Milliseconds,  // Added up over its threads, so it can exceed the time that has elapsed.
  waits: List<Wait> = [],
  sleeps: Size,
  is_unbroken: Bool = false,  // One of its threads was runnable for the whole time.
}

pub fn Usage.between(before: [Thread], after: [Thread], elapsed: Elapsed) -> Usage {
  claim result.elapsed == elapsed

  // No thread waits for longer than the time that has passed, and an idle one's waiting is left
  // out.
  claim result.waits.size <= after.count(thread => thread.scheduling is not :idle)
  claim every wait in result.waits {
    wait.time <= elapsed
      and any thread in after { thread.nice == wait.nice and thread.scheduling is not :idle }
  }

  // A process that has slept throughout has neither worked nor waited.
  claim if every thread in after { has_slept_since(before, thread) } {
    result.running == 0 and result.waits.is_empty() and not result.is_unbroken
  }

  earlier = Map.of(before, thread => (thread.id, thread))
  elapsed_ns = elapsed * 1_000_000
  var running_ns = i128(0), waits = List<Wait>(), sleeps = 0, is_unbroken = false
  for thread in after {
    start = earlier.get(thread.id) else Thread { id: thread.id }  // A new thread starts from zero.

    // If a counter has gone back, another thread has taken over this id, and there's no baseline.
    running = thread.running_ns.checked_sub(start.running_ns) else continue
    waiting = thread.waiting_ns.checked_sub(start.waiting_ns) else continue
    slept = thread.sleeps.checked_sub(start.sleeps) else continue
    if slept > u64(elapsed_ns) { continue }  // Nor is there one if it has leapt impossibly far.

    // Linux only counts a wait when it ends. So a starved thread shows none for a while, and then
    // one that's longer than the time between looks.
    never_slept = start.is_runnable and thread.is_runnable and slept == 0
    if never_slept { is_unbroken = true }
    time = if thread.scheduling is :idle {
      0  // It has asked to wait for everything else.
    } else if never_slept and running == 0 {
      elapsed
    } else {
      min(Int(waiting / 1_000_000), elapsed)
    }

    if time > 0 { waits.push(Wait { time, nice: thread.nice }) }
    running_ns += i128(running)
    sleeps += Int(slept)
  }

  Usage { elapsed, running: Int(running_ns / 1_000_000), waits, sleeps, is_unbroken }
}

// The waiting of its threads that have this nice value or a lower one.
pub fn Usage.waiting_up_to(self, nice: Int) -> Milliseconds {
  claim result == @waited_up_to(nice)

  @waits.sum(wait => if wait.nice <= nice { wait.time } else { 0 })
}

// The same sum without a limit, since a claim can't add up calls that might overflow.
pub spec fn Usage.waited_up_to(self, nice: Int) -> Int {
  @waits.sum(wait => if wait.nice <= nice { wait.time } else { 0 })
}

spec fn has_slept_since(before: [Thread], thread: Thread) -> Bool {
  not thread.is_runnable
    and before.has(thread)
    and every start in before { start.id != thread.id or start == thread }
}

pub table Activity | is_busy: Bool {
  solid            | true  // It worked, and seldom stopped to wait for anything.
  choppy           | true  // It worked, but kept stopping, as a player or a server does.
  light            | false
  asleep           | false
}

const solid_ms_between_sleeps = 20

fn Usage.longest_wait(self) -> Milliseconds {
  claim every wait in @waits { wait.time <= result }
  claim result == 0 or any wait in @waits { wait.time == result }

  @waits.max_by(wait => wait.time)?.time else 0
}

// Waiting for a CPU counts as work, or a job would look idler the more crowded the machine was.
// But only one thread's does, since threads that wake together all wait through the same moment.
pub fn Usage.activity(self) -> Activity {
  claim result.is_busy == (@is_unbroken or 4 * (@running + @longest_wait()) >= 3 * @elapsed)
  claim (result is :asleep) == (not @is_unbroken and 4 * (@running + @longest_wait()) < @elapsed)
  claim (result is :solid) == (result.is_busy and @running >= 20 * @sleeps)

  // However many threads it has, one that does little work isn't busy unless one of them is.
  claim if result.is_busy and 4 * @running < @elapsed {
    @is_unbroken or any wait in @waits { 2 * wait.time > @elapsed }
  }

  demand = if @is_unbroken { @elapsed } else { @running + @longest_wait() }
  if 4 * demand < @elapsed { return :asleep }
  if 4 * demand < 3 * @elapsed { return :light }
  if @running >= @sleeps * solid_ms_between_sleeps { :solid } else { :choppy }
}
