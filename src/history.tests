import ./usage { Usage }

test "only the latest runs count, and later runs don't stop a command from being a launcher" {
  var history = History.new()
  history.add_launcher("make")
  for _ in 0..9 { history.add_run("make", :other) }
  expect history.of("make").weight(100_000) == -50_000
  for _ in 0..4 { history.add_run("make", :background) }
  expect history.of("make").weight(100_000) == 10_000
  history.add_run("make", :background)
  expect history.of("make").weight(100_000) == 25_000
  expect history.of("make").launches_interactive
  expect history.of("cc") == Reputation {}
}

fn run_of(busy: Int, asleep: Int) -> Evidence {
  var evidence = Evidence.new()
  evidence.observe(Usage { elapsed: busy, running: busy, sleeps: 0 }, 8000)
  evidence.observe(Usage { elapsed: asleep, running: 0, sleeps: 0 }, 8000)
  evidence
}

expect classify(run_of(3000, 1000), false, 8000) == :background
expect classify(run_of(2999, 1001), false, 8000) == :other
expect classify(run_of(3000, 1000), true, 8000) == :other
expect classify(run_of(3000, 999), false, 8000) is none
