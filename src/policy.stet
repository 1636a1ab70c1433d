// Decides whether a process may be demoted. Only this module can make a Demotion, and nothing is
// demoted without one.
import ./evidence { Evidence, Patience }
import ./history { Reputation }
import ./process { Nice, Process, file_name }
import ./job { Job }
import ./shells

// All that a decision is based on.
pub data Case { job: Job, reputation: Reputation, protected: List<Text>, patience: Patience }

// README.md's table of points, as a share of the patience.
pub spec fn Case.worth(self) -> Int {
  Evidence { solid, choppy, .. } = @job.evidence
  points_for_runs =
    5 * @reputation.runs.count_of(:background) - 10 * @reputation.runs.count_of(:other)
  solid + choppy + (solid - choppy) / 2 + points_for_runs * @patience / 100
}

pub fn Case.weight(self) -> Int {
  claim result == @worth()

  @job.evidence.from_bursts() + @job.evidence.from_sleep() + @reputation.weight(@patience)
}

pub fn Case.is_convincing(self) -> Bool { @job.evidence.is_in_burst and @weight() >= @patience }

pub type Demotion { pub readonly case: Case, pub readonly to: Nice }
  // The last three looks were crowded, which is all that a Contention holds, and there's enough
  // evidence.
  claim @case.job.contention.readings.size == 3
  claim @case.worth() >= @case.patience

  // Whatever its history, this very run is at work, and has been seen at it for a good while.
  // That only counts the bursts that haven't faded, or been spent on an earlier step.
  claim @case.job.evidence.is_in_burst and 2 * @case.job.evidence.busy >= @case.patience
  claim 2 * (@case.job.evidence.solid + @case.job.evidence.choppy) >= @case.patience

  // It isn't protected.
  claim every command in @case.protected {
    not @case.job.process.matches_command(command)
      and not @case.job.marks.protected_above.has(command)
      and not @case.job.marks.protected_below.has(command)
      and not @case.reputation.has_started.has(command)
  }

  // It isn't in use, and isn't known to launch what is.
  claim @case.job.process.contact is :detached and not @case.job.marks.was_interactive
  claim not @case.job.marks.has_launched_interactive and not @case.reputation.launches_interactive
  claim not goes_by_launcher_name(@case.job.process)

  // Its scheduling group is known.
  claim @case.job.process.group is not none

  // It's the user's own, and it goes down by one step.
  claim @case.job.process.is_own
  claim every thread in @case.job.process.threads { thread.scheduling is :normal }
  claim 0 <= @case.job.process.nice() < @to <= @case.job.process.nice() + 5

// Why a process is left alone, however much evidence there is.
pub type Exemption =
  | not_own
  | protected(Text)
  | launcher
  | interactive
  | foreground
  | unknown_contact
  | special_priority
  | lowest_priority
  | unknown_group

// Whether a reason is true of this case.
spec fn Case.bears_out(self, reason: Exemption) -> Bool {
  candidate = @job.process
  match reason {
    :not_own => not candidate.is_own
    :protected(command) => @protected.has(command)
      and (candidate.matches_command(command)
        or @job.marks.protected_above.has(command)
        or @job.marks.protected_below.has(command)
        or @reputation.has_started.has(command))
    :launcher => @job.marks.has_launched_interactive
      or @reputation.launches_interactive
      or goes_by_launcher_name(candidate)
    :interactive => @job.marks.was_interactive or candidate.contact is :window
    :foreground => candidate.contact is :terminal
    :unknown_contact => candidate.contact is :unknown
    :special_priority => any thread in candidate.threads {
      thread.nice < 0 or thread.scheduling is not :normal
    }
    :lowest_priority => every thread in candidate.threads { thread.nice == 19 }
    :unknown_group => candidate.group is none
  }
}

spec fn Case.has_exemption(self) -> Bool {
  any reason: Exemption { @bears_out(reason) }
}

// Whether it's a reason to leave the process's session alone too. Having the lowest priority isn't,
// and nor is merely being a shell that's running a script file.
pub spec fn Case.holds_session_for(self, reason: Exemption) -> Bool {
  is_mere_shell = not @job.marks.has_launched_interactive
    and not @reputation.launches_interactive
    and shells.is_running_file(@job.process)
    and not goes_by_other_launcher_name(@job.process)
  @bears_out(reason)
    and reason is not :lowest_priority
    and not (reason is :launcher and is_mere_shell)
}

// What must never be slowed down, whatever the exemptions are.
pub spec fn is_protected_or_in_use(job: Job, protected: [Text]) -> Bool {
  job.process.contact is :window | :terminal
    or job.marks.was_interactive
    or job.marks.has_launched_interactive
    or any command in protected {
      job.process.matches_command(command)
        or job.marks.protected_above.has(command)
        or job.marks.protected_below.has(command)
    }
}

pub spec fn Case.holds_session(self) -> Bool {
  claim if is_protected_or_in_use(@job, @protected) or not @job.process.is_own { result }

  prove @job.process.is_own or @holds_session_for(:not_own)
  prove not (@job.marks.was_interactive or @job.process.contact is :window)
    or @holds_session_for(:interactive)
  prove @job.process.contact is not :terminal or @holds_session_for(:foreground)
  prove not @job.marks.has_launched_interactive or @holds_session_for(:launcher)
  prove every command in @protected {
    @holds_session_for(:protected(command)) == @bears_out(:protected(command))
  }

  any reason: Exemption { @holds_session_for(reason) }
}

pub type Verdict =
  | demote(Demotion)
  | unconvinced
  | exempt(Exemption)
  | uncrowded
  | crowded_outside  // Only those in other scheduling groups are kept waiting.
  | measuring        // It's crowded, but hasn't been for long.

const step = 5
pub const lowest: Nice = 19

pub fn step_below(nice: Nice) -> Nice { min(nice + step, lowest) }

// These and the shells are launchers even before they're seen to be. A shell that's running a
// script is no exception, since the script's next line may open anything.
const other_launchers: [Str] = [
  "doas", "login", "mosh-server", "screen", "sshd", "sshd-session", "su", "sudo", "tmux",
  "bwrap", "dbus-broker-launch", "dbus-daemon", "flatpak", "systemd", "xdg-open", "xinit",
]

// The claims have lists of their own, so that a name can't drop out unnoticed.
spec fn names_shell(name: Str) -> Bool {
  name is "ash" | "bash" | "busybox" | "csh" | "dash" | "fish" | "ksh" | "mksh" | "nu" | "sh"
    or name is "tcsh" | "zsh"
}

spec fn names_other_launcher(name: Str) -> Bool {
  name is "doas" | "login" | "mosh-server" | "screen" | "sshd" | "sshd-session"
    or name is "su" | "sudo" | "tmux" | "bwrap" | "dbus-broker-launch" | "dbus-daemon" | "flatpak"
    or name is "systemd" | "xdg-open" | "xinit"
}

// A process has three names: its file's, the kernel's and the one that it was started by.
spec fn goes_by_shell_name(candidate: Process) -> Bool {
  names_shell(candidate.program())
    or names_shell(candidate.name)
    or (candidate.arguments.first() is some(path) and names_shell(file_name(path)))
}

spec fn goes_by_other_launcher_name(candidate: Process) -> Bool {
  names_other_launcher(candidate.program())
    or names_other_launcher(candidate.name)
    or (candidate.arguments.first() is some(path) and names_other_launcher(file_name(path)))
}

spec fn goes_by_launcher_name(candidate: Process) -> Bool {
  goes_by_shell_name(candidate) or goes_by_other_launcher_name(candidate)
}

fn goes_by_one_of(names: [Str], candidate: Process) -> Bool {
  names.has(candidate.program())
    or names.has(candidate.name)
    or (candidate.arguments.first() is some(path) and names.has(file_name(path)))
}

fn is_well_known_launcher(candidate: Process, is_for_session: Bool) -> Bool {
  claim result
    == (goes_by_other_launcher_name(candidate)
      or (goes_by_shell_name(candidate)
        and not (is_for_session and shells.is_running_file(candidate))))

  if goes_by_one_of(other_launchers, candidate) { return true }
  goes_by_one_of(shells.names, candidate)
    and not (is_for_session and shells.is_running_file(candidate))
}

pub fn Case.exemption(self) -> Exemption? {
  // It gives a true reason, if there is one.
  claim if result is some(reason) { @bears_out(reason) } else { not @has_exemption() }

  @first_exemption(is_for_session: false)
}

// Why it keeps its session from being lowered, if it does.
pub fn Case.session_exemption(self) -> Exemption? {
  claim if result is some(reason) { @holds_session_for(reason) } else { not @holds_session() }

  @first_exemption(is_for_session: true)
}

fn Case.first_exemption(self, is_for_session: Bool) -> Exemption? {
  candidate = @job.process
  if not candidate.is_own { return :not_own }
  for command in @protected {
    is_relative = @job.marks.protected_above.has(command)
      or @job.marks.protected_below.has(command)
      or @reputation.has_started.has(command)
    if is_relative or candidate.matches_command(command) { return :protected(command) }
  }

  if @job.marks.was_interactive { return :interactive }
  if @job.marks.has_launched_interactive or @reputation.launches_interactive { return :launcher }
  if is_well_known_launcher(candidate, is_for_session) { return :launcher }
  match candidate.contact {
    :window => return :interactive
    :terminal => return :foreground
    :unknown => return :unknown_contact
    :detached => {}
  }

  if candidate.nice() < 0 or candidate.threads.any(thread => thread.scheduling is not :normal) {
    return :special_priority
  }

  if candidate.nice() == lowest and not is_for_session { return :lowest_priority }
  if candidate.group is none { :unknown_group } else { none }
}

pub spec fn Case.meets_every_condition(self) -> Bool {
  claim if result { @job.process.is_own }

  prove @job.process.is_own or @bears_out(:not_own)

  @job.contention.readings.size == 3
    and @job.evidence.is_in_burst
    and @worth() >= @patience
    and not @has_exemption()
}

pub fn judge(case: Case) -> Verdict {
  // A job that meets every condition isn't let off.
  claim (result is :demote(_)) == case.meets_every_condition()
  claim if result is :demote(demotion) {
    identical(demotion.case, case) and demotion.to == min(case.job.process.nice() + 5, 19)
  }

  // The reason for leaving a job alone is true.
  claim if result is :exempt(reason) { case.bears_out(reason) }
  claim if result is :uncrowded | :crowded_outside {
    case.job.contention.readings.is_empty()
      and (result is :crowded_outside) == case.job.contention.is_crowded_outside
  }

  if not case.is_convincing() { return :unconvinced }
  if case.exemption() is some(exemption) { return :exempt(exemption) }
  if case.job.contention.readings.is_empty() {
    return if case.job.contention.is_crowded_outside { :crowded_outside } else { :uncrowded }
  }

  if not case.job.contention.is_sustained() { return :measuring }
  :demote(Demotion { case, to: step_below(case.job.process.nice()) })
}

// Whether the decision still stands for the process as it is now. It may have run another program
// or opened a window since it was judged, or ended and left its pid to another.
pub fn Demotion.applies_to(self, current: Process) -> Bool {
  claim if result {
    current.identity == @case.job.process.identity
      and current.is_own
      and current.contact is :detached
      and current.group == @case.job.process.group
      and @to <= current.nice() + 5
      and every command in @case.protected { not current.matches_command(command) }
  }

  // It's running the same program, which still isn't a launcher and has no special priority.
  claim if result {
    current.executable == @case.job.process.executable
      and current.command() == @case.job.process.command()
      and not goes_by_launcher_name(current)
      and every thread in current.threads { thread.nice >= 0 and thread.scheduling is :normal }
  }

  // It isn't called off just because the process has gone on working.
  claim if identical(current, Process { ..@case.job.process, threads: current.threads })
      and current.nice() == @case.job.process.nice()
      and current.threads.all(thread => thread.scheduling is :normal) {
    result
  }

  judged = @case.job.process
  case = Case { ..@case, job: Job { ..@case.job, process: current } }
  is_exempt = case.exemption() is not none

  // Each thing that the claims rule out is one of the exemptions.
  prove is_exempt or not case.bears_out(:launcher)
  prove is_exempt or not case.bears_out(:special_priority)
  prove is_exempt or not case.bears_out(:interactive)
  prove is_exempt or not case.bears_out(:foreground)
  prove is_exempt or not case.bears_out(:unknown_contact)
  prove is_exempt or every command in case.protected { not case.bears_out(:protected(command)) }

  current.identity == judged.identity
    and current.runs_same_as(judged)
    and current.group == judged.group
    and current.nice() >= judged.nice()
    and not is_exempt
}
