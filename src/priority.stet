// Carries out a demotion. Nothing else in the program changes a thread's priority.
import error
import ./kernel { Kernel }
import ./policy { Demotion }
import ./scan

// A thread that hasn't been lowered yet may start another, so it can take more than one pass.
const max_passes = 5

pub fn lower(demotion: Demotion) {
  claim before Kernel.lower_thread(pid, _, nice) {
    pid == demotion.case.job.process.identity.pid and nice == demotion.to
  }

  // The process has just been read again, and the decision still stands. The thread is one of its
  // own, whose nice value goes up by 1 to 5.
  claim before Kernel.lower_thread(pid, id, nice) {
    last scan.find(asked) returned some(current)
      and asked == pid
      and demotion.applies_to(current)
      and any thread in current.threads {
        thread.id == id and thread.nice < nice <= thread.nice + 5
      }
  }

  // It only succeeds if it has found no thread left to lower.
  claim if succeeds {
    last scan.find(_) returned some(current)
      and current.identity == demotion.case.job.process.identity
      and every thread in current.threads {
        thread.nice >= demotion.to or Kernel.lower_thread(thread: thread.id) returned _
      }
  }

  identity = demotion.case.job.process.identity
  var lowered = Set<Int>()
  for _ in 0..max_passes {
    invariant every id in lowered { Kernel.lower_thread(thread: id) returned _ }

    current = scan.find(identity.pid) else fail error.other("it has ended")
    left =
      current.threads.filter(thread => thread.nice < demotion.to and not lowered.has(thread.id))
    if current.identity == identity and left.is_empty() { return }
    if not demotion.applies_to(current) { fail error.other("it has changed since it was judged") }
    for thread in left {
      Kernel.lower_thread(identity.pid, thread.id, demotion.to) catch e {
        fail error.other("the system refused: {e.message}")
      }

      _ = lowered.add(thread.id)
    }
  }

  fail error.other("it keeps starting threads at its old priority")
}
