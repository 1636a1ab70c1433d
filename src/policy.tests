import ./contention { Contention, Reading }
import ./history { Run }
import ./process { Thread }
import ./samples { busy_job, sample }
import ./usage { Usage }

fn case_after(seconds: Int, runs: List<Run> = []) -> Case {
  job = busy_job(sample(9, "ffmpeg"), seconds)
  Case { job, reputation: Reputation { runs }, protected: ["qgis"], patience: 60_000 }
}

fn seconds_to_demotion(runs: List<Run>) -> Int? {
  for seconds in 0..100 {
    if judge(case_after(seconds, runs)) is :demote(_) { return seconds }
  }

  none
}

expect seconds_to_demotion([]) == 40
expect seconds_to_demotion(List.filled(5, Run.background)) == 30
expect seconds_to_demotion(List.filled(5, Run.other)) == 60

test "each step is 5, down to 19" {
  (from, to) = each((0, 5), (5, 10), (7, 12), (15, 19), (18, 19))
  var case = case_after(60)
  case.job.process.threads[0].nice = from
  expect judge(case) is :demote(demotion) and demotion.to == to
}

test "evidence isn't enough without lasting contention" {
  var case = case_after(180)
  case.job.contention = Contention.new()
  expect judge(case) is :uncrowded
  case.job.contention.observe(Reading { elapsed: 1000, own_waiting: 900, others_waiting: 9000 })
  expect judge(case) is :measuring
}

test "a job that has just stopped working isn't demoted for what it did before" {
  var case = case_after(180)
  case.job.evidence.observe(Usage { elapsed: 1000, running: 0, sleeps: 1 }, 60_000)
  expect case.weight() > case.patience and judge(case) is :unconvinced
}

fn exemption_if(change: fn(edit Case)) -> Exemption? {
  var case = case_after(180)
  change(edit case)
  if judge(case) is :exempt(exemption) { exemption } else { none }
}

expect exemption_if(case => case.job.process.is_own = false) == :not_own
expect exemption_if(case => case.protected.push("/bin/ffmpeg")) == :protected("/bin/ffmpeg")
expect exemption_if(case => case.job.marks.protected_above.extend(["qgis"])) == :protected("qgis")
expect exemption_if(case => case.job.marks.protected_below.extend(["qgis"])) == :protected("qgis")
expect exemption_if(case => case.job.marks.protected_above.extend(["unprotected"])) is none
expect exemption_if(case => case.job.marks.protected_below.extend(["unprotected"])) is none
expect exemption_if(case => case.job.marks.was_interactive = true) == :interactive
expect exemption_if(case => case.job.marks.has_launched_interactive = true) == :launcher
expect exemption_if(case => case.reputation.launches_interactive = true) == :launcher
expect exemption_if(case => case.job.process.executable = "/bin/dash") == :launcher
expect exemption_if(case => case.job.process.contact = :window) == :interactive
expect exemption_if(case => case.job.process.contact = :terminal) == :foreground
expect exemption_if(case => case.job.process.contact = :unknown) == :unknown_contact
expect exemption_if(case => case.job.process.threads[0].nice = 19) == :lowest_priority
expect exemption_if(case => case.job.process.group = none) == :unknown_group

test "a shell that's running a script is a launcher, though its file has another name" {
  shell = Process { ..sample(9, "/bin/ksh ./nightly"), name: "nightly", executable: "/bin/ksh93" }
  expect exemption_if(case => case.job.process = shell) == :launcher
}

test "one thread that was given priority on purpose exempts the process" {
  audio = each(
    Thread { id: 10, nice: -11 },
    Thread { id: 10, scheduling: :real_time },
    Thread { id: 10, scheduling: :idle },
  )
  expect exemption_if(case => case.job.process.threads.push(audio)) == :special_priority
}

test "a shell that's only running a script file doesn't hold its session back, even at nice 19" {
  var case = case_after(0)
  case.job.process = sample(9, "sh tiles.sh")
  case.job.process.threads[0].nice = each(0, 19)
  expect case.exemption() == :launcher and case.session_exemption() is none
}

fn holds_session_if(change: fn(edit Case)) -> Exemption? {
  var case = case_after(0)
  case.job.process = Process { ..sample(9, "sh tiles.sh"), threads: [Thread { id: 9, nice: 19 }] }
  change(edit case)
  case.session_exemption()
}

// Those two exceptions hide no other reason.
expect holds_session_if(case => case.job.process = sample(9, "sh -c melt")) == :launcher
expect holds_session_if(case => case.job.process.name = "xdg-open") == :launcher
expect holds_session_if(case => case.reputation.launches_interactive = true) == :launcher
expect holds_session_if(case => case.job.marks.has_launched_interactive = true) == :launcher

expect holds_session_if(case => case.job.marks.protected_below.extend(["qgis"]))
  == :protected("qgis")

expect holds_session_if(case => case.job.process.is_own = false) == :not_own
expect holds_session_if(case => case.job.process.contact = :window) == :interactive
expect holds_session_if(case => case.job.process.contact = :unknown) == :unknown_contact
expect holds_session_if(case => case.job.process.threads[0].scheduling = :idle) == :special_priority
expect holds_session_if(case => case.job.process.group = none) == :unknown_group

fn still_applies_if(change: fn(edit Process)) -> Bool {
  :demote(demotion) = judge(case_after(60)) else panic("it's convincing")
  var current = copy demotion.case.job.process
  change(edit current)
  demotion.applies_to(current)
}

expect still_applies_if(current => current.threads.push(Thread { id: 10 }))
expect not still_applies_if(current => current.identity.start_time += 1)
expect not still_applies_if(current => current.executable = "/usr/bin/vlc")
expect not still_applies_if(current => current.executable = "/opt/studio/ffmpeg")
expect not still_applies_if(current => current.arguments.push("qgis"))
expect not still_applies_if(current => current.contact = :window)
expect not still_applies_if(current => current.group = :autogroup(7))
