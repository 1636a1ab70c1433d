// Carries out a demotion. Nothing else in the program changes a priority.
import error
import ./kernel { Kernel }
import ./policy { Demotion }
import ./scan

// A thread that hasn't been lowered yet may start another, so it can take more than one pass.
const max_passes = 5

pub fn lower(demotion: Demotion) {
  claim before Kernel.lower_thread(pid, _, nice) {
    pid == demotion.case.job.process.identity.pid and nice == demotion.to
  }

  claim before Kernel.lower_thread(_, _, _) { last Demotion.applies_to(_, _) returned true }

  identity = demotion.case.job.process.identity
  var lowered = Set<Int>()
  for _ in 0..max_passes {
    current = scan.find(identity.pid) else fail error.other("it has ended")
    left =
      current.threads.filter(thread => thread.nice < demotion.to and not lowered.has(thread.id))
    if current.identity == identity and left.is_empty() { return }
    if not demotion.applies_to(current) { fail error.other("it has changed since it was judged") }
    for thread in left {
      Kernel.lower_thread(identity.pid, thread.id, demotion.to) catch e {
        fail error.other("the system refused: {e.message}")
      }

      _ = lowered.add(thread.id)
    }
  }

  fail error.other("it keeps starting threads at its old priority")
}
