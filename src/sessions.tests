import ./contention { Contention }
import ./history { Reputation }
import ./job { Job }
import ./process { Pid, Session }
import ./samples { busy_job, sample }

// A process of session 7 that has been busy for this long, or is resting. 40 seconds are enough.
fn member(pid: Pid, command_line: Str, seconds: Int? = none, nice: Nice? = 0) -> Member {
  process = Process { ..sample(pid, command_line), session: Session { number: 7, nice } }
  var job = if seconds is some(time) { busy_job(process, time) } else { Job { process } }
  job.session_contention = job.contention
  case = Case { job, reputation: Reputation {}, protected: ["backup"], patience: 60_000 }
  Member { case, is_in_scope: true }
}

fn tiles(nice: Nice? = 0) -> Roster {
  members = [member(8, "sh tiles.sh", none, nice), member(9, "melt", 40, nice)]
  Roster { number: 7, members: copy members[..] }
}

test "each step is 5, down to 19" {
  (from, to) = each((0, 5), (3, 8), (10, 15), (15, 19), (18, 19))
  expect judge(tiles(from)) is :lower(step) and (step.from, step.to) == (from, to)
}

expect judge(tiles(19)) is :lowest_priority
expect judge(tiles(-1)) is :held(:raised)
expect judge(tiles(none)) is :held(:unknown_value)
expect judge(Roster { number: 7, members: [] }) is :held(:unknown_value)

fn verdict_if(change: fn(edit Roster)) -> Verdict {
  var roster = tiles()
  change(edit roster)
  judge(roster)
}

fn verdict_with(other: Member) -> Verdict { verdict_if(roster => roster.members.push(other)) }

expect verdict_if(roster => roster.has_watcher = true) is :held(:has_watcher)

expect verdict_if(roster => roster.members[0].case.job.process.has_terminal = true)
  is :held(:has_terminal)

expect verdict_if(roster => roster.members[0].is_in_scope = false) is :held(:out_of_scope(_))
expect verdict_with(member(10, "backup")) is :held(:exempt(_, :protected("backup")))
expect verdict_with(member(10, "cat", nice: 5)) is :held(:unknown_value)

test "every busy process has to be convincing, and the step is for the most convincing" {
  expect verdict_with(member(10, "gzip", each(0, 39))) is :unconvinced_of(other)
    and other.name == "gzip"
  expect verdict_with(member(10, "gzip", 41)) is :lower(step)
    and step.case.job.process.name == "gzip"
}

test "it's a convincing job that has to have been in the way" {
  var roster = tiles()
  roster.members[1].case.job.session_contention = Contention.new()
  roster.members.push(member(10, "gzip", 39))
  expect judge(roster) is :uncrowded
}
