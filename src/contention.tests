import ./usage { Wait }

fn waited(time: Size, nice: Nice) -> Usage {
  Usage { elapsed: 1000, running: 500, waits: [Wait { time, nice }], sleeps: 0 }
}

// Each process is a nice value and its waiting in one second. The answer is for the first.
fn is_first_in_the_way(processes: [(Nice, Size)]) -> Bool {
  var waits = Waits.new()
  for at, (nice, waiting) in processes {
    load = Load { nice, usage: waited(waiting, nice), group: :root }
    waits.add(Identity { pid: at + 1, start_time: 0 }, load)
  }

  waits.reading_for(Identity { pid: 1, start_time: 0 }).is_crowded()
}

expect is_first_in_the_way([(0, 20), (0, 60), (-20, 40)])
expect not is_first_in_the_way([(0, 500), (0, 99)])
expect is_first_in_the_way([(19, 900), (19, 900)])

test "a job whose threads only crowd each other isn't in the way" {
  expect not is_first_in_the_way([(0, 7000), (0, 5)])
}

test "a job that has a CPU of its own isn't in the way" {
  expect not is_first_in_the_way([(0, 19), (0, 500), (0, 500)])
}

test "a job that only holds up work of a lower priority isn't in the way" {
  expect not is_first_in_the_way([(0, 400), (1, 600)])
}

test "contention is sustained if the last three looks were crowded" (looks: List<Bool>) {
  var contention = Contention.new()
  for is_crowded in looks {
    others_waiting = if is_crowded { 500 } else { 0 }
    contention.observe(Reading { elapsed: 1000, own_waiting: 500, others_waiting })
  }

  expect contention.is_sustained() == (looks.last_items(3) == [true, true, true])
}

// A process that waited for half of the time, in a session with this number and this nice value.
fn in_session(number: Int, nice: Nice?) -> Load {
  session = Session { number, nice }
  Load { nice: 19, usage: waited(500, 19), group: :autogroup(number), session }
}

fn is_session_in_the_way(own: Load, other: Load) -> Bool {
  var waits = Waits.new()
  for at, load in [own, other] { waits.add(Identity { pid: at + 1, start_time: 0 }, load) }
  waits.session_reading_for(Identity { pid: 1, start_time: 0 }).is_crowded()
}

test "a session is in the way of another that has the same or a higher priority" (
  own: Nice,
  other: Nice,
) {
  expect is_session_in_the_way(in_session(2, own), in_session(3, other)) == (other <= own)
}

test "threads that no autogroup applies to count as at 0" (own: Nice) {
  other = Load { ..in_session(3, 10), group: each(Group.root, :cgroup("/a")) }
  expect is_session_in_the_way(in_session(2, own), other) == (own >= 0)
}

test "waiting in the session itself doesn't count, nor in one that isn't known" {
  other = each(in_session(2, 0), in_session(3, none), Load { ..in_session(3, 0), group: none })
  expect not is_session_in_the_way(in_session(2, 0), other)
}

test "a job has to have waited too, where its session's value applies" {
  own = each(
    Load { ..in_session(2, 0), usage: waited(19, 0) },
    Load { ..in_session(2, 0), group: :cgroup("/a") },
    in_session(2, none),
  )
  expect not is_session_in_the_way(own, in_session(3, 0))
}
