import ./usage { Activity }

fn second_of(activity: Activity) -> Usage {
  match activity {
    :solid => Usage { elapsed: 1000, running: 1000, sleeps: 1 }
    :choppy => Usage { elapsed: 1000, running: 900, sleeps: 600 }
    :light => Usage { elapsed: 1000, running: 400, sleeps: 60 }
    :asleep => Usage { elapsed: 1000, running: 10, sleeps: 3 }
  }
}

// Each stretch is an activity and how many seconds it lasts.
fn weight_after(stretches: [(Activity, Int)]) -> Int {
  var evidence = Evidence.new()
  for (activity, seconds) in stretches {
    for _ in 0..seconds { evidence.observe(second_of(activity), 60_000) }
  }

  evidence.from_bursts() + evidence.from_sleep()
}

expect weight_after([(:solid, 11)]) == 15_000
expect weight_after([(:choppy, 11)]) == 5000
expect weight_after([(:solid, 11), (:light, 2)]) == 12_000
expect weight_after([(:solid, 11), (:asleep, 2)]) == 9000

test "short bursts never add up" {
  pattern = List.filled_by(200, i => (if i % 2 == 0 { Activity.solid } else { :light }, 1))
  expect weight_after(pattern[..199]) == 0
}

test "a short rest outweighs a day's work" {
  expect weight_after([(:solid, 86_400), (:asleep, 90)]) == 0
}
