fn thread(id: Int, running_ms: u64, waiting_ms: u64 = 0, sleeps: u64 = 0) -> Thread {
  Thread { id, running_ns: running_ms * 1_000_000, waiting_ns: waiting_ms * 1_000_000, sleeps }
}

test "threads that stay, start and end are added up without going below zero" {
  before = [thread(1, 100, 10, 1), thread(2, 9000, 9000, 90), thread(3, 500)]
  after = [thread(1, 300, 30, 4), thread(3, 7, 70), thread(4, 50, 5, 2)]
  expect Usage.between(before, after, 1000) == Usage {
    elapsed: 1000,
    running: 250,
    waits: [Wait { time: 20 }, Wait { time: 5 }],
    sleeps: 5,
  }
}

fn in_a_second(running: Size, waiting: Size = 0, sleeps: Size = 0) -> Activity {
  Usage { elapsed: 1000, running, waits: [Wait { time: waiting }], sleeps }.activity()
}

expect in_a_second(249) == :asleep and in_a_second(250) == :light
expect in_a_second(749) == :light and in_a_second(750) == :solid
expect in_a_second(100, waiting: 900) == :solid
expect in_a_second(1000, sleeps: 50) == :solid and in_a_second(1000, sleeps: 51) == :choppy

test "a starved thread is busy, though Linux hasn't counted its wait yet" {
  start = Thread { ..thread(1, 100), is_runnable: true }
  starved = Usage.between([start], [start], 300)
  expect starved.waits == [Wait { time: 300 }] and starved.activity() == :solid

  waiting_ms = each(u64(150), 900)
  served = Usage.between([start], [Thread { ..thread(1, 104, waiting_ms), is_runnable: true }], 300)
  expect served.waits == [Wait { time: min(Int(waiting_ms), 300) }]
  expect served.activity() == :solid
}

test "a thread that only happens to be awake at a look isn't busy" {
  awake = Thread { ..thread(1, 100), is_runnable: true }
  expect Usage.between([thread(1, 100)], [awake], 300).activity() == :asleep
  expect Usage.between([awake], [thread(1, 100)], 300).activity() == :asleep
  expect Usage.between([awake], [Thread { ..awake, sleeps: 1 }], 300).activity() == :asleep
}

test "a server whose many threads each wait a moment isn't busy" {
  after = List.filled_by(200, at => thread(at + 1, 0, waiting_ms: 20, sleeps: 10))
  expect Usage.between([], after, 1000).activity() == :asleep
}

test "counters at their largest don't overflow" {
  most = u64.max_value()
  after = [
    Thread { id: 1, sleeps: most },
    Thread { id: 2, running_ns: most, waiting_ns: most },
    Thread { id: 3, running_ns: most },
  ]

  expect Usage.between([], after, 1000)
    == Usage { elapsed: 1000, running: 36_893_488_147_419, waits: [Wait { time: 1000 }], sleeps: 0 }
}
