// Finds out which scheduling group a process is in. sched(7) and cgroups(7) have the rules.
import error
import io
import ./process { Group, Nice, Pid, Session, Thread }

// How the system divides processes, at one moment.
pub type Groups {
  are_autogroups_on: Bool?,
  by_listing: Map<Text, Group?> = Map(),  // The CPU cgroup for each cgroup file that's been read.
}

pub fn Groups.find() -> Groups {
  // The file is missing if the kernel has no autogroups.
  setting = io.read_text("/proc/sys/kernel/sched_autogroup_enabled") catch e {
    return Groups { are_autogroups_on: if e.reason is :missing { false } else { none } }
  }

  Groups { are_autogroups_on: setting.trim() != "0" }
}

// The group is none if it can't be found out, or if its threads aren't all in one.
pub data Place { group: Group?, session: Session? = none }

pub fn Groups.of(edit self, pid: Pid, threads: [Thread]) -> Place {
  cgroup = @cgroup_of(pid, threads)
  if @are_autogroups_on == false { return Place { group: cgroup } }
  session = session_of(pid) catch _ {
    return Place { group: if cgroup == :root { none } else { cgroup } }
  }

  if cgroup != :root { return Place { group: cgroup, session } }
  if @are_autogroups_on is none { return Place { group: none, session } }
  Place { group: if session is some(known) { :autogroup(known.number) } else { :root }, session }
}

fn Groups.cgroup_of(edit self, pid: Pid, threads: [Thread]) -> Group? {
  var cgroups = List<Group>()
  for thread in threads {
    folder: Path = "/proc/{pid}/task/{thread.id}"
    listing = io.read_text("{folder}/cgroup") catch _ {
      has_ended = (not io.exists(folder)) catch _ { false }
      if has_ended { continue }
      return none
    }

    cgroup = @by_listing.get_or_insert_by(listing, () => cpu_cgroup(listing) catch _ { none })
    _ = cgroups.push_unique(try cgroup)
  }

  [cgroup] = cgroups else return none
  cgroup
}

// The file reads "/autogroup-7 nice 0", or is empty if the process has never left the root group.
pub fn session_of(pid: Pid) -> Session? {
  text = io.read_text("/proc/{pid}/autogroup")
  words = text.words().list()
  name = words.first() else return none
  number = name.strip_prefix("/autogroup-")?.to_int()
    else fail error.other("/proc/{pid}/autogroup isn't in the form expected")
  Session { number, nice: if words.get(2)?.to_int() is some(nice) { Nice.of(nice) } else { none } }
}

// `listing` has a line such as "2:cpu,cpuacct:/a/b" for each hierarchy. Version 2's is number 0,
// and only has the controllers that no other has.
fn cpu_cgroup(listing: Str) -> Group? {
  if listing.is_blank() { return none }
  var unified: Str? = none
  for line in listing.lines() {
    (number, some(rest)) = line.cut(':') else return none
    (controllers, some(path)) = rest.cut(':') else return none
    if controllers.split(',').has("cpu") {
      return if path == "/" { :root } else { :cgroup(path) }
    }

    if number == "0" { unified = path }
  }

  nearest_with_cpu(unified else return :root)
}

// In version 2, a cgroup that the CPU controller doesn't reach is scheduled as part of its parent.
fn nearest_with_cpu(path: Str) -> Group? {
  is_hybrid = io.exists("/sys/fs/cgroup/unified/cgroup.controllers")
    and not io.exists("/sys/fs/cgroup/cgroup.controllers")
  top: Path = if is_hybrid { "/sys/fs/cgroup/unified" } else { "/sys/fs/cgroup" }
  var cgroup = path.trim_suffix("/")
  while not cgroup.is_empty() {
    if has_cpu(try top.inside(try cgroup.strip_prefix("/"))) { return :cgroup(cgroup) }
    cgroup = cgroup.cut_last('/').0
  }

  // In a container, the top is only an ordinary cgroup. The real root has no type.
  if io.exists("{top}/cgroup.type") and has_cpu(top) { :cgroup("/") } else { :root }
}

fn has_cpu(folder: Path) -> Bool {
  io.read_text("{folder}/cgroup.controllers").words().has("cpu")
}
