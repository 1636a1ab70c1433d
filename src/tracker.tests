import ./process { Contact, Group, Nice, Pid, Process, Session, Thread }
import ./samples { by_pid, sample, work }

data Scene {
  processes: List<Process>,
  protected: List<Text> = [],
  tracker: Tracker = Tracker.new(),
  history: History = History.new(),
}

// Takes a look each second, while the processes with these pids share one CPU.
fn Scene.run(edit self, looks: Int, busy: [Int] = []) {
  for _ in 0..looks {
    for edit member in @processes {
      share = u64(1000 / max(busy.size, 1))
      if busy.has(member.identity.pid) { work(edit member, share, waiting: 1000 - share) }
    }

    look = Look { processes: by_pid(@processes), elapsed: 1000, protected: @protected }
    @tracker.observe(look, Map(), 10_000, edit @history)
  }
}

fn Scene.job(self, pid: Pid) -> Job {
  @tracker.jobs.values().first_where(job => job.process.identity.pid == pid)
    else panic("no such job")
}

test "evidence and contention build up, and a demotion uses them up" {
  var scene = Scene { processes: [sample(2, "ffmpeg"), sample(3, "gdalwarp")] }
  scene.run(6, busy: [2, 3])
  expect scene.job(2).evidence.solid == 4000 and scene.job(2).contention.is_sustained()
  scene.tracker.note_demotion(scene.processes[0].identity)
  expect scene.job(2).evidence.solid == 0 and scene.job(3).evidence.solid == 4000
  expect not scene.job(3).contention.is_sustained()
}

test "contention with other sessions builds up by itself, and a demotion uses it up" {
  apart = Process {
    ..sample(2, "ffmpeg"),
    group: :autogroup(7),
    session: Session { number: 7, nice: 0 },
  }

  var scene = Scene { processes: [apart, sample(3, "gdalwarp")] }
  scene.run(4, busy: [2, 3])
  expect scene.job(2).session_contention.is_sustained()
  expect scene.job(2).contention.readings.is_empty()
  scene.tracker.note_demotion(scene.processes[1].identity)
  expect scene.job(2).session_contention.readings.is_empty()
}

test "a thread that has lowered its own priority isn't crowded by a job that's above it" {
  indexer = Process {
    ..sample(3, "indexer"),
    threads: [Thread { id: 4, nice: 19 }, Thread { id: 3 }],
  }

  var scene = Scene { processes: [sample(2, "ffmpeg"), indexer] }
  scene.run(6, busy: [2, 3])
  expect scene.job(2).contention.readings.is_empty()
}

type WaitInASecond = Int where 0 <= it <= 1000
data DrawnThread { nice: Nice, is_idle: Bool, waiting: WaitInASecond }
type DrawnThreads = List<DrawnThread> where it.size > 0

test "a reading has the waiting of just the threads at the job's priority or above" (
  own: DrawnThreads,
  others: List<DrawnThreads>,
) {
  drawn = [own] + others
  looks = [0, 1].map(seconds => by_pid(List.filled_by(drawn.size, at => Process {
    ..sample(at + 1, "melt"),
    threads: List.filled_by(drawn[at].size, index => Thread {
      id: index + 1,
      nice: drawn[at][index].nice,
      scheduling: if drawn[at][index].is_idle { :idle } else { :normal },
      waiting_ns: u64(seconds * drawn[at][index].waiting * 1_000_000),
    }),
  })))

  jobs = Map.of(looks[0].values(), found => (found.identity, Job { process: found }))
  waits = measure(jobs, Look { processes: looks[1], elapsed: 1000, protected: [] })
  reading = waits.reading_for(sample(1, "melt").identity)

  level = own.map(thread => thread.nice).min() else panic("it has a thread")
  waited = drawn.map(threads => {
    threads
      .filter(thread => thread.nice <= level and not thread.is_idle)
      .sum(thread => thread.waiting)
  })

  expect reading.others_waiting == waited[1..].sum() and reading.own_waiting == waited[0]
}

test "waiting counts in no group if the process has just moved, or its group isn't known" {
  var scene = Scene { processes: [sample(2, "ffmpeg"), sample(3, "gdalwarp")] }
  before = each(none, Group.autogroup(7))
  odd_one = each(0, 1)
  scene.processes[odd_one].group = before
  scene.run(1, busy: [2, 3])
  scene.processes[odd_one].group = each(none, Group.root)
  scene.run(1, busy: [2, 3])
  expect scene.job(2).contention == Contention.new()
}

test "a reused pid or a new program starts with no evidence, and the old run is remembered" {
  var scene = Scene { processes: [sample(2, "ffmpeg"), sample(3, "gdalwarp")] }
  scene.run(6, busy: [2, 3])
  if each(false, true) {
    scene.processes[0].identity.start_time += 1
  } else {
    scene.processes[0].executable = each("/usr/bin/vlc", "/opt/studio/ffmpeg")
  }

  scene.run(1, busy: [2, 3])
  expect scene.job(2).evidence.busy == 0 and not scene.job(2).contention.is_sustained()
  expect scene.history.commands.keys() == ["ffmpeg"]
    and scene.history.of("ffmpeg").runs == [:background]
}

test "every ancestor of a window is a launcher, and stays one after it has closed" {
  viewer = Process { ..sample(4, "evince", parent: 3), contact: :window }
  family = [sample(2, "python3 report.py"), sample(3, "make", 2), sample(5, "gs", 3), viewer]
  var scene = Scene { processes: family }
  scene.run(1)
  _ = scene.processes.pop()
  scene.run(1)
  expect [2, 3, 5].map(pid => scene.job(pid).marks.has_launched_interactive) == [true, true, false]
  expect scene.history.commands.keys().sorted() == ["evince", "make", "python3 report.py"]
  expect scene.history.of("make").launches_interactive
}

test "a launcher is found out even if it ends before the window opens" {
  var scene = Scene { processes: [sample(3, "evince", parent: 2), sample(2, "report")] }
  scene.run(1)
  scene.processes = [Process { ..sample(3, "evince"), contact: :window }]
  scene.run(1)
  expect scene.history.of("report").launches_interactive
}

test "a launcher is found out even if the process in between has ended, and it has since exec'd" {
  family = [sample(2, "report"), sample(3, "sh", 2), sample(4, "evince", 3)]
  var scene = Scene { processes: family }
  scene.run(1)
  scene.processes = [sample(2, "ffmpeg"), Process { ..sample(4, "evince"), contact: :window }]
  scene.run(1)
  expect scene.job(2).marks.has_launched_interactive
}

test "a launcher is found out if it left a helper behind, which opens the window later" {
  var scene = Scene { processes: [sample(2, "report"), sample(3, "helper", 2)] }
  scene.run(1)
  scene.processes = [sample(3, "helper"), Process { ..sample(4, "evince", 3), contact: :window }]
  scene.run(1)
  expect scene.history.of("report").launches_interactive
}

test "a command that ends by turning into an interactive program has launched it" {
  var scene = Scene { processes: [sample(2, "render")] }
  scene.run(1)
  contact = each(Contact.window, :terminal)
  scene.processes = [Process { ..sample(2, "evince"), contact }]
  scene.run(if contact is :window { 1 } else { 2 })
  expect scene.history.of("render").launches_interactive
  expect scene.history.of("evince").launches_interactive == (contact is :window)
}

test "an interactive program that's seen as it ends hasn't launched anything" {
  var scene = Scene { processes: [Process { ..sample(2, "python3 map.py"), contact: :terminal }] }
  scene.run(2)
  expect scene.job(2).marks.was_interactive
  scene.processes = [Process { ..sample(2, "python3"), executable: none, contact: :unknown }]
  scene.run(1)
  expect scene.history.commands.is_empty()
}

test "a command is no launcher for having been a window's helper, or waited at a terminal" {
  menu = Process { ..sample(2, "python3 menu.py"), contact: :window }
  waiting = Process { ..sample(4, "python3 tiles.py"), contact: :terminal }
  var scene = Scene { processes: [menu, sample(3, "python3 tiles.py", 2), waiting] }
  scene.run(2)
  expect scene.job(3).marks.was_interactive and scene.job(4).marks.was_interactive
  expect scene.history.commands.keys() == ["python3 menu.py"]
}

test "a browser's tab is interactive, but an editor's renderer isn't" {
  browser = Process { ..sample(2, "firefox"), contact: :window }
  var scene = Scene { processes: [browser, sample(3, "firefox -tab", 2), sample(4, "ffmpeg", 2)] }
  scene.run(1)
  expect scene.job(3).marks.was_interactive and not scene.job(4).marks.was_interactive
}

test "at a terminal, it's the process that waits for keys that's interactive" {
  family = [sample(2, "git"), sample(3, "vim", 2), sample(4, "make"), sample(5, "cc", 4)]
  var scene = Scene { processes: family.map(member => Process { ..member, contact: :terminal }) }
  scene.run(3, busy: [5])
  expect [2, 3, 4, 5].filter(pid => scene.job(pid).marks.was_interactive) == [3]
  expect scene.history.commands.keys() == ["git"]
}

test "protection reaches ancestors and descendants, even orphans, but not siblings" {
  family = [sample(2, "make"), sample(4, "gzip", 3), sample(5, "cc", 2), sample(3, "backup", 2)]
  var scene = Scene { processes: family, protected: ["backup"] }
  scene.run(1)
  _ = scene.processes.pop()
  scene.run(1)
  expect [2, 4, 5].filter(pid => scene.job(pid).marks.protected_above.has("backup")) == [4]
  expect [2, 4, 5].filter(pid => scene.job(pid).marks.protected_below.has("backup")) == [2]
}

test "protection reaches work that starts after the command has ended, or run another program" {
  var scene = Scene { processes: [sample(3, "backup"), sample(4, "tar", 3)], protected: ["backup"] }
  scene.run(1)
  heir = each(3, 4)
  scene.processes = [sample(heir, "tar"), sample(5, "gzip", heir)]
  scene.run(1)
  expect scene.job(5).marks.protected_above.has("backup")
}

test "protection misses work that had left before its ancestor turned into the protected command" {
  var scene = Scene { processes: [sample(2, "make"), sample(3, "tar", 2)], protected: ["backup"] }
  scene.run(1)
  scene.processes = [sample(2, "backup"), sample(3, "tar")]
  scene.run(2)
  expect scene.covered_by("backup") == [2]
}

test "parents that form a circle don't hang it" {
  var scene = Scene { processes: [sample(2, "a", 3), sample(3, "b", 2), sample(4, "c", 3)] }
  scene.run(1)
  expect scene.job(4).marks.ancestors.map(ancestor => ancestor.pid) == [3, 2]
}

// With so few of each, pids are often reused, and parents often form circles.
type FewPids = Int where 1 <= it <= 5
type Name = backup | editor | make

data Drawn {
  pid: FewPids,
  is_reused: Bool,
  parent: FewPids?,
  name: Name,
  contact: Contact,
  is_own: Bool,
  nice: Nice,
}

fn processes_in(look: [Drawn]) -> List<Process> {
  look.map(drawn => Process {
    ..sample(drawn.pid, drawn.name.name, drawn.parent),
    identity: Identity { pid: drawn.pid, start_time: if drawn.is_reused { 200 } else { 100 } },
    threads: [Thread { id: drawn.pid, nice: drawn.nice }],
    contact: drawn.contact,
    is_own: drawn.is_own,
  })
}

// The claims only cover the calls that return.
test "no series of looks makes it panic" (looks: List<List<Drawn>>) {
  var scene = Scene { processes: [], protected: ["backup", "backup"] }
  for look in looks {
    scene.processes = processes_in(look)
    scene.run(2, busy: [1, 2])
    expect scene.tracker.jobs.size == Set.of(look.map(drawn => drawn.pid)).size
  }
}

fn Scene.covered_by(self, command: Str) -> List<Pid> {
  @tracker.jobs.filter_map((identity, job) => {
    if job.marks.protected_above.has(command) { identity.pid } else { none }
  })
}

test "whatever has come and gone, protecting a command late covers what protecting it first does" (
  looks: List<List<Drawn>>,
) {
  var first = Scene { processes: [], protected: ["backup"] }, late = Scene { processes: [] }
  for look in looks {
    first.processes = processes_in(look)
    late.processes = processes_in(look)
    first.run(1)
    late.run(1)
  }

  late.protected = ["backup"]
  first.run(1)
  late.run(1)
  expect late.covered_by("backup") == first.covered_by("backup")
}

test "protecting a command late covers its work, however many processes in between have ended" {
  var scene = Scene { processes: [sample(2, "python3 pay.py north"), sample(3, "sh", 2)] }
  scene.run(1)
  scene.processes.push(sample(4, "tar", 3))
  scene.run(1)
  _ = scene.processes.remove(1)
  scene.processes.push(sample(5, "gzip", 4))
  command = each("north", "pay.py", "/srv/pay.py", "python3", "python3 pay.py")
  if command != "north" {
    // Its name is enough even when it has ended, and was never seen above what's left.
    _ = scene.processes.remove(0)
    scene.run(1)
    _ = scene.processes.remove(0)
  }

  scene.protected = [command]
  scene.run(1)
  expect scene.job(5).marks.protected_above.has(command)
}
