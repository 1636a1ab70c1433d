// The evidence that one run of a command is background work. It's weighed in milliseconds, against
// the *patience*, which is the weight that a demotion needs.
import ./usage { Milliseconds, Usage }

pub type Patience = Int where 1000 <= it <= 24 * 60 * 60 * 1000

pub type Evidence {
  // The time in long bursts that still counts, by how the process slept meanwhile.
  pub readonly solid: Milliseconds = 0,
  pub readonly choppy: Milliseconds = 0,

  pub readonly is_busy: Bool = false,      // At the latest look.
  pub readonly is_in_burst: Bool = false,  // At the latest two.

  // Totals for the whole run.
  pub readonly busy: Milliseconds = 0,
  pub readonly watched: Milliseconds = 0,
}
  // All of the evidence is backed by time in which this run was seen to be busy.
  claim @solid + @choppy <= @busy <= @watched

pub fn Evidence.new() -> Evidence {
  claim result.watched == 0 and not result.is_busy and not result.is_in_burst

  Evidence {}
}

// How a look changes the evidence. A burst adds to its own kind, and rest takes from both.
pub spec fn Evidence.follows(self, was: Evidence, usage: Usage, patience: Patience) -> Bool {
  activity = usage.activity()
  faded = if activity is :asleep { 2 * usage.elapsed } else { usage.elapsed }
  (solid, choppy) = match activity {
    :light | :asleep => (max(was.solid - faded, 0), max(was.choppy - faded, 0))
    _ if not was.is_busy => (was.solid, was.choppy)
    :solid => (min(was.solid + usage.elapsed, 3 * patience), was.choppy)
    :choppy => (was.solid, min(was.choppy + usage.elapsed, 3 * patience))
  }

  @solid == solid
    and @choppy == choppy
    and @is_busy == activity.is_busy
    and @is_in_burst == (was.is_busy and activity.is_busy)
    and @watched == was.watched + usage.elapsed
    and @busy == was.busy + if activity.is_busy { usage.elapsed } else { 0 }
}

pub fn Evidence.observe(edit self, usage: Usage, patience: Patience) {
  claim @follows(old self, usage, patience)

  // Evidence only grows during a burst, and by no more than the time that has passed.
  claim @solid + @choppy <= old @solid + old @choppy + if @is_in_burst { usage.elapsed } else { 0 }

  // A burst has to last beyond its first look to count. Evidence stops growing at some point, so
  // that a short rest outweighs even a day's work.
  activity = usage.activity()
  @is_in_burst = @is_busy and activity.is_busy
  most = 3 * patience
  match activity {
    :solid => if @is_in_burst { @solid = min(@solid + usage.elapsed, most) }
    :choppy => if @is_in_burst { @choppy = min(@choppy + usage.elapsed, most) }
    :light | :asleep => {
      faded = if activity is :asleep { 2 * usage.elapsed } else { usage.elapsed }
      @solid = max(@solid - faded, 0)
      @choppy = max(@choppy - faded, 0)
    }
  }

  @is_busy = activity.is_busy
  if activity.is_busy { @busy += usage.elapsed }
  @watched += usage.elapsed
}

// Each step down needs evidence of its own.
pub fn Evidence.spend(edit self) {
  claim self == Evidence { ..old self, solid: 0, choppy: 0 }

  @solid = 0
  @choppy = 0
}

pub fn Evidence.from_bursts(self) -> Int { @solid + @choppy }

// This makes solid work count three times as much as choppy work, in all.
pub fn Evidence.from_sleep(self) -> Int { (@solid - @choppy) / 2 }
