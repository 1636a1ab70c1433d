// Tries src/kernel.c on the real system, by lowering this script's own priority. The watcher only
// relies on these refusals in a race, so its own tests never reach them.
import error
import io
import unix
import /src/groups
import /src/kernel { Kernel, SessionChange }
import /src/process { Nice }

fn own_nice() -> Int {
  stat = io.read_text("/proc/{unix.Process.pid()}/stat")
  field = stat.cut_last(')').1?.words().get(16) else fail error.other("stat is too short")
  field.to_int() else fail error.other("the nice value isn't a number")
}

fn check_nice(expected: Int, problem: Str) {
  if own_nice() != expected {
    fail error.other("{problem}: nice {own_nice()}, not {expected}")
  }
}

fn check_answer(answer: SessionChange, expected: SessionChange) {
  if answer != expected {
    fail error.other("set_session gave {answer}, not {expected}")
  }
}

fn main() {
  pid = unix.Process.pid()
  start = own_nice()

  Kernel.lower_thread(pid + 1, pid, 19)
  check_nice(start, "a thread of another process was lowered")

  Kernel.lower_thread(pid, pid, 19)
  check_nice(19, "a thread wasn't lowered")

  Kernel.lower_thread(pid, pid, 18)
  check_nice(19, "a thread was raised")

  // Linux's pids stop at 2^22, so this thread is missing, as one that has just ended would be.
  Kernel.lower_thread(pid, 1 << 23, 19)

  // This session isn't the test's own, so even a wrong answer must leave its value as it is.
  if (groups.session_of(pid) catch _ { none }) is some(session) and session.nice is some(nice) {
    other: Nice = if nice == 0 { 1 } else { 0 }
    check_answer(Kernel.set_session(pid, session.number + 1, nice, nice), :gone)
    check_answer(Kernel.set_session(1 << 23, session.number, nice, nice), :gone)
    check_answer(Kernel.set_session(pid, session.number, other, nice), :differs(nice))
  }
}
