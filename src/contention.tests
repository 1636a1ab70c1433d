import ./usage { Wait }

fn waited(time: Size, nice: Nice) -> Usage {
  Usage { elapsed: 1000, running: 500, waits: [Wait { time, nice }], sleeps: 0 }
}

// Each process is a nice value and its waiting in one second. The answer is for the first.
fn is_first_in_the_way(processes: [(Nice, Size)]) -> Bool {
  var waits = Waits.new()
  for at, (nice, waiting) in processes {
    load = Load { nice, usage: waited(waiting, nice), group: :root }
    waits.add(Identity { pid: at + 1, start_time: 0 }, load)
  }

  waits.reading_for(Identity { pid: 1, start_time: 0 }).is_crowded()
}

expect is_first_in_the_way([(0, 20), (0, 60), (-20, 40)])
expect not is_first_in_the_way([(0, 500), (0, 99)])
expect is_first_in_the_way([(19, 900), (19, 900)])

test "a job whose threads only crowd each other isn't in the way" {
  expect not is_first_in_the_way([(0, 7000), (0, 5)])
}

test "nor is one that has a CPU of its own" {
  expect not is_first_in_the_way([(0, 19), (0, 500), (0, 500)])
}

test "nor is one that only holds up work of a lower priority" {
  expect not is_first_in_the_way([(0, 400), (1, 600)])
}

test "contention is sustained if the last three looks were crowded" (looks: List<Bool>) {
  var contention = Contention.new()
  for is_crowded in looks {
    others_waiting = if is_crowded { 500 } else { 0 }
    contention.observe(Reading { elapsed: 1000, own_waiting: 500, others_waiting })
  }

  expect contention.is_sustained() == (looks.last_items(3) == [true, true, true])
}
