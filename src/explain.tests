import ./job { Job }
import ./policy { judge }
import ./samples { busy_job, sample }
import ./usage { Usage }

fn case_of(command_line: Str) -> Case {
  reputation = Reputation { runs: [:other, :background, :background, :background] }
  Case { job: busy_job(sample(9, command_line), 42), reputation, protected: [], patience: 60_000 }
}

test "a demotion gives the contention and each kind of evidence" {
  :demote(decided) = judge(case_of("python3 tiles.py")) else panic("it's convincing")
  expect demotion(decided, is_dry_run: false)
    == "Lowering python3 tiles.py (pid 9) from nice 0 to 5: other processes waited 1.2s for a CPU "
      + "in the last 3s. Evidence 110 of 100: 70 for 42s in long bursts, 35 for seldom sleeping, "
      + "5 for background work in 3 of 4 recent runs."
  expect demotion(decided, is_dry_run: true).starts_with("Would lower python3 tiles.py")
}

test "a name can't add a line to the log" {
  var case = case_of("x")
  case.job.process.executable = "/tmp/a\nLowering b"
  expect not exemption(case, :launcher).has('\n')
}

test "each reason for leaving a job alone has its own words" {
  (reason, words) = each(
    (Exemption.not_own, "it isn't yours"),
    (:protected("pay"), "it is, starts or was started by pay, which is protected"),
    (:launcher, "it's known to launch interactive programs, which would inherit the change"),
    (:interactive, "it's an interactive program, or part of one"),
    (:foreground, "it's in the foreground of a terminal"),
    (:unknown_contact, "the system won't say whether it has a window"),
    (:special_priority, "it was given a special priority on purpose"),
    (:lowest_priority, "it already has the lowest priority"),
    (:unknown_group, "there's no telling which scheduling group it's in"),
  )
  expect exemption(case_of("melt"), reason) == "Leaving melt (pid 9) alone: {words}."
}

expect reputation("make", Reputation { has_started: ["payroll", "gnucash"] })
  == "make: no earlier runs; has started gnucash; has started payroll"

test "frequent sleep and earlier runs can count against the evidence" {
  var job = Job { process: sample(9, "melt") }
  choppy = Usage { elapsed: 150_000, running: 150_000, sleeps: 90_000 }
  for _ in 0..2 { job.evidence.observe(choppy, 60_000) }
  case = Case { job, reputation: Reputation { runs: [:other] }, protected: [], patience: 60_000 }
  expect uncrowded(case)
    == "Leaving melt (pid 9) alone for now: it isn't crowding anything. Evidence 115 of 100: 250 for "
      + "150s in long bursts, -125 for often sleeping, -10 for background work in 0 of 1 recent run."
}
