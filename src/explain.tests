import ./policy { judge }
import ./samples { busy_job, sample }

fn case_of(command_line: Str) -> Case {
  reputation = Reputation { runs: [:other, :background, :background, :background] }
  Case { job: busy_job(sample(9, command_line), 42), reputation, protected: [], patience: 60_000 }
}

test "a demotion gives the contention and each kind of evidence" {
  :demote(decided) = judge(case_of("python3 tiles.py")) else panic("it's convincing")
  expect demotion(decided, is_dry_run: false)
    == "Lowering python3 tiles.py (pid 9) from nice 0 to 5: other processes waited 1.2s for a CPU "
      + "in the last 3s. Evidence 110 of 100: 70 for 42s in long bursts, 35 for seldom sleeping, "
      + "5 for background work in 3 of 4 recent runs."
  expect demotion(decided, is_dry_run: true).starts_with("Would lower python3 tiles.py")
}

test "a name can't add a line to the log" {
  var case = case_of("x")
  case.job.process.executable = "/tmp/a\nLowering b"
  expect not exemption(case, :launcher).has('\n')
}
