// Changes a session's nice value. Linux only does that by way of a thread that's in the session.
import error
import tasks
import ./kernel { Kernel }
import ./process { Nice, Pid }
import ./scan

// `differs` has the value that it was found at, and left at.
pub type Outcome = changed_from(Nice) | differs(Nice) | gone

// Linux refuses a change within 100 ms of the last, by anyone and to any session.
const pause = 20ms
const max_tries = 100

// Sets it to `to`, if it's at one of the values in `expected`. It's `gone` if the thread has ended
// or left, which may be just after the change.
pub fn change(thread: Pid, number: Int, expected: [Nice], to: Nice) -> Outcome {
  require not expected.is_empty()
  claim before Kernel.set_session(_, session, from, nice) {
    session == number and expected.has(from) and nice == to
  }

  claim if succeeds and result is :changed_from(_) { last Kernel.set_session returned :done }
  claim if succeeds and result is :differs(nice) { not expected.has(nice) }

  var from = expected[0]
  for _ in 0..max_tries {
    answer = Kernel.set_session(thread, number, from, to) catch e {
      fail error.other("the system refused: {e.message}")
    }

    match answer {
      :done => return :changed_from(from)
      :gone => return :gone
      :differs(nice) => if expected.has(nice) { from = nice } else { return :differs(nice) }
      :too_soon => _ = tasks.sleep(pause)
    }
  }

  fail TooSoon {}
}

type TooSoon {}

TooSoon is Shown {
  fn text(self) -> LogLine {
    "the system kept refusing, as it does just after another change"
  }
}

// The same, by way of any thread that will do. It's only `gone` if the whole session has ended.
pub fn change_any_way(number: Int, expected: [Nice], to: Nice) -> Outcome {
  require not expected.is_empty()
  claim before Kernel.set_session(_, session, from, nice) {
    session == number and expected.has(from) and nice == to
  }

  claim if succeeds and result is :changed_from(_) { last Kernel.set_session returned :done }
  claim if succeeds and result is :differs(nice) { not expected.has(nice) }

  // One search can miss a session whose only process starts another and ends.
  var problem: error.Error? = none
  for _ in 0..2 {
    for thread in scan.threads_in(number) {
      outcome = change(thread, number, expected, to) catch error.Error(e) {
        problem = e  // This one may be another user's.
        continue
      }

      if outcome is not :gone { return outcome }
      if problem is none {
        problem = error.other("its processes ended or left too quickly")
      }
    }
  }

  if problem is some(e) { fail e }
  :gone
}
