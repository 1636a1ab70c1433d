// Tries src/kernel.c on the real system, by lowering this script's own priority. The watcher only
// relies on these refusals in a race, so its own tests never reach them.
import error
import io
import unix
import /src/kernel { Kernel }

fn own_nice() -> Int {
  stat = io.read_text("/proc/{unix.Process.pid()}/stat")
  field = stat.cut_last(')').1?.words().get(16) else fail error.other("stat is too short")
  field.to_int() else fail error.other("the nice value isn't a number")
}

fn check_nice(expected: Int, problem: Str) {
  if own_nice() != expected {
    fail error.other("{problem}: nice {own_nice()}, not {expected}")
  }
}

fn main() {
  pid = unix.Process.pid()
  start = own_nice()

  Kernel.lower_thread(pid + 1, pid, 19)
  check_nice(start, "a thread of another process was lowered")

  Kernel.lower_thread(pid, pid, 19)
  check_nice(19, "a thread wasn't lowered")

  Kernel.lower_thread(pid, pid, 18)
  check_nice(19, "a thread was raised")

  // Linux's pids stop at 2^22, so this thread is missing, as one that has just ended would be.
  Kernel.lower_thread(pid, 1 << 23, 19)
}
