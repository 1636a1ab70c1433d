// A job is only lowered for those that Linux compares its nice value with.
import /src/kernel { Kernel }
import /src/protection
import /src/watch_settings { Settings }
import /src/watcher {
  continue_programs, decisions, has_logged, lines_about_work, make_cgroup, run_programs,
  set_autogroups, usual, watch_during, watch_with,
}
import ./programs { Program, rival_py, work_py }

with watcher

const would_not_help =
  "lowering it wouldn't help since those that wait are in another scheduling group"

test "a job in a session of its own is left alone while autogroups are on, and that's said once" {
  protection.protect(["rival.py"])
  set_autogroups(true)
  programs: List<Program> = [Program { ..work_py, session: 2 }, rival_py]
  watch_during(() => run_programs(programs, 10m))
  expect Kernel.nice.is_empty()
  expect lines_about_work().size == 1 and has_logged(would_not_help)

  set_autogroups(false)
  watch_during(() => run_programs(programs, 1m))
  expect Kernel.nice == Map.of_pairs([(41, 5)])
}

test "sibling cgroups only divide processes if the CPU controller reaches them" {
  is_divided = each(true, false)
  protection.protect(["rival.py"])
  set_autogroups(true)
  make_cgroup("/office", has_cpu: true)
  for path in ["/office/a", "/office/b"] { make_cgroup(path, has_cpu: is_divided) }
  programs = [
    Program { ..work_py, session: 2, cgroups: "0::/office/a" },
    Program { ..rival_py, cgroups: "0::/office/b" },
  ]

  watch_during(() => run_programs(programs, 1m))
  expect Kernel.nice.get(41) == if is_divided { none } else { 5 }
  expect has_logged(would_not_help) == is_divided
}

test "a job whose group can't be found out isn't demoted" {
  lost = [work_py, rival_py].map(program => Program { ..program, cgroups: "0::/gone" })
  watch_during(() => run_programs([lost[0], lost[1]], 2m))
  expect Kernel.nice.is_empty() and has_logged("no telling which scheduling group")
}

test "a job is lowered while its own group waits, and is explained again when only others do" {
  set_autogroups(true)
  watch_during(() => {
    neighbor = Program { ..rival_py, user: 1001 }
    var programs: List<Program> = [work_py, neighbor, Program { ..neighbor, pid: 61, session: 2 }]
    for (is_crowded, time) in [(false, 1m), (true, 25s), (false, 2m)] {
      programs[1].is_busy = is_crowded
      continue_programs(edit programs, time)
    }
  })

  left_alone = "Leaving python3 work.py (pid 41) alone"
  expect decisions()
    == [left_alone, "Lowering python3 work.py (pid 41) from nice 0 to 5", left_alone]
}

type Branch = a | b
type Branches = List<Branch> where it.size <= 3
type Depth = Int where 0 <= it <= 3
data Seat { cgroup: Branches, has_own_session: Bool }

fn path_of(branches: [Branch]) -> Text { "/" + branches.map(branch => copy branch.name).join("/") }

// Puts a program in a tree of cgroups, in which the CPU controller reaches down to `reach`.
fn seated(program: Program, seat: Seat, reach: Depth, is_version_1: Bool) -> Program {
  for depth in 1..=seat.cgroup.size {
    make_cgroup(path_of(seat.cgroup[..depth]), has_cpu: depth <= reach and not is_version_1)
  }

  (whole, for_cpu) = (path_of(seat.cgroup), path_of(seat.cgroup.first_items(reach)))
  version_1 = "3:cpuset:{whole}\n2:cpu,cpuacct:{for_cpu}\n1:name=systemd:{whole}\n"
  Program {
    ..program,
    session: if seat.has_own_session { program.pid } else { 1 },
    cgroups: "{if is_version_1 { version_1 } else { "" }}0::{whole}",
  }
}

test "on any machine, a job is lowered just if Linux compares it with the one that waits" (
  job: Seat,
  other: Seat,
  reach: Depth,
  is_version_1: Bool,
  are_autogroups_on: Bool,
) {
  set_autogroups(are_autogroups_on)
  waiting = Program { ..rival_py, user: 1001 }
  programs = [
    seated(work_py, job, reach, is_version_1),
    seated(waiting, other, reach, is_version_1),
  ]
  watch_with(Settings { ..usual(), interval: 1s, patience: 1000 }, () => run_programs(programs, 5s))

  cpu_cgroup = job.cgroup.first_items(reach)
  are_apart = cpu_cgroup != other.cgroup.first_items(reach)
    or (cpu_cgroup.is_empty()
      and are_autogroups_on
      and (job.has_own_session or other.has_own_session))
  expect Kernel.nice.has(41) == not are_apart
  expect has_logged(would_not_help) == are_apart
}
