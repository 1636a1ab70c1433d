// Which of a look's processes started which.
import ./process { Pid, Processes }

// Whether one process is the other's parent, or its parent's parent, and so on.
pub spec fn is_above(processes: Processes, ancestor: Pid, pid: Pid) -> Bool {
  opaque

  any up: Generations {
    up.count > 0 and ancestor_at(processes, pid, up.count) == ancestor
  }
}

pub spec data Generations { count: Int }

pub spec fn ancestor_at(processes: Processes, pid: Pid, generations: Int) -> Pid? {
  if generations <= 0 { return pid }
  parent_of(processes, try ancestor_at(processes, pid, generations - 1))
}

pub spec fn parent_of(processes: Processes, pid: Pid) -> Pid? {
  parent = try (try processes.get(pid)).parent
  if processes.has(parent) { parent } else { none }
}

// A look isn't instant, so if a pid is reused during one, the parents can even form a circle.
pub fn ancestors_of(pid: Pid, processes: Processes) -> Set<Pid> {
  claim every other: Pid { result.has(other) == is_above(processes, other, pid) }
  claim every other in result { processes.has(other) }

  var ancestors = Set<Pid>(), current = pid
  spec var up = Generations { count: 0 }
  while processes[current].parent is some(parent) and processes.has(parent) {
    invariant up.count >= 0 and ancestor_at(processes, pid, up.count) == current
    invariant every other in ancestors { is_above(processes, other, pid) and processes.has(other) }
    invariant every other: Pid {
      if other != current and (other == pid or ancestors.has(other)) {
        has_parent_in(ancestors, processes, other)
      }
    }

    spec up = Generations { count: up.count + 1 }
    if not ancestors.add(parent) { break }
    current = parent
  }

  prove every other: Generations {
    if other.count > 0 and ancestor_at(processes, pid, other.count) is some(ancestor) {
      ancestors.has(ancestor)
    }
  } by {
    closed_set_has_ancestor(ancestors, processes, pid, other.count)
  }

  ancestors
}

spec fn has_parent_in(pids: Set<Pid>, processes: Processes, pid: Pid) -> Bool {
  parent_of(processes, pid) is not some(parent) or pids.has(parent)
}

proof fn closed_set_has_ancestor(pids: Set<Pid>, processes: Processes, pid: Pid, generations: Int) {
  require has_parent_in(pids, processes, pid),
    every other in pids { has_parent_in(pids, processes, other) }
  claim if generations > 0 and ancestor_at(processes, pid, generations) is some(ancestor) {
    pids.has(ancestor)
  }
}
