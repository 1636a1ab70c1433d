// The evidence that one run of a command is background work. It's weighed in milliseconds, against
// the *patience*, which is the weight that a demotion needs.
import ./usage { Milliseconds, Usage }

pub type Patience = Int where 1000 <= it <= 24 * 60 * 60 * 1000

pub type Evidence {
  // The time in long bursts that still counts, by how the process slept meanwhile.
  pub readonly solid: Milliseconds = 0,
  pub readonly choppy: Milliseconds = 0,

  pub readonly is_busy: Bool = false,      // At the latest look.
  pub readonly is_in_burst: Bool = false,  // At the latest two.

  // Totals for the whole run.
  pub readonly busy: Milliseconds = 0,
  pub readonly watched: Milliseconds = 0,
}
  // All of the evidence is backed by time in which this run was seen to be busy.
  claim @solid + @choppy <= @busy <= @watched

pub fn Evidence.new() -> Evidence {
  claim result.watched == 0 and not result.is_busy and not result.is_in_burst

  Evidence {}
}

pub fn Evidence.observe(edit self, usage: Usage, patience: Patience) {
  claim @busy == old @busy + if usage.activity().is_busy { usage.elapsed } else { 0 }
  claim @is_in_burst == (old @is_busy and usage.activity().is_busy)
  claim @is_busy == usage.activity().is_busy and @watched == old @watched + usage.elapsed

  // Evidence only grows during a burst, and by no more than the time that has passed.
  claim @solid + @choppy <= old @solid + old @choppy + if @is_in_burst { usage.elapsed } else { 0 }

  // A burst adds to its own kind, and rest takes from both.
  claim match usage.activity() {
    :solid => @choppy == old @choppy
      and (not @is_in_burst or @solid == min(old @solid + usage.elapsed, 3 * patience))
    :choppy => @solid == old @solid
      and (not @is_in_burst or @choppy == min(old @choppy + usage.elapsed, 3 * patience))
    :light | :asleep => @solid <= max(old @solid - usage.elapsed, 0)
      and @choppy <= max(old @choppy - usage.elapsed, 0)
  }

  // A burst has to last beyond its first look to count. Evidence stops growing at some point, so
  // that a short rest outweighs even a day's work.
  activity = usage.activity()
  @is_in_burst = @is_busy and activity.is_busy
  most = 3 * patience
  match activity {
    :solid => if @is_in_burst { @solid = min(@solid + usage.elapsed, most) }
    :choppy => if @is_in_burst { @choppy = min(@choppy + usage.elapsed, most) }
    :light | :asleep => {
      faded = if activity is :asleep { 2 * usage.elapsed } else { usage.elapsed }
      @solid = max(@solid - faded, 0)
      @choppy = max(@choppy - faded, 0)
    }
  }

  @is_busy = activity.is_busy
  if activity.is_busy { @busy += usage.elapsed }
  @watched += usage.elapsed
}

// Each step down needs evidence of its own.
pub fn Evidence.spend(edit self) {
  claim self == Evidence { ..old self, solid: 0, choppy: 0 }

  @solid = 0
  @choppy = 0
}

pub fn Evidence.from_bursts(self) -> Int { @solid + @choppy }

// This makes solid work count three times as much as choppy work, in all.
pub fn Evidence.from_sleep(self) -> Int { (@solid - @choppy) / 2 }
