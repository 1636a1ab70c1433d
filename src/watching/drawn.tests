// What the watcher's looks find, in the tests that have generated inputs.
import /src/forgetting
import /src/watcher { continue_programs, show_programs }
import ./programs { Program, payroll }

with watcher

// With so few of each, processes often last from one look to the next, and lose their parents.
pub type FewPids = Int where 2 <= it <= 6

pub type Name = payroll | melt | make
pub data Drawn { pid: FewPids, parent: FewPids?, name: Name, has_window: Bool, is_own: Bool }
pub type Glimpse = List<Drawn> where it.size <= 6
pub type Glimpses = List<Glimpse> where it.size <= 3

fn programs_in(glimpse: Glimpse) -> List<Program> {
  Map
    .of(
      glimpse,
      drawn => (
        drawn.pid,
        Program {
          pid: drawn.pid,
          name: drawn.name.name,
          parent: drawn.parent else 1,
          is_busy: false,
          has_window: drawn.has_window,
          user: if drawn.is_own { 1000 } else { 0 },
        },
      ),
    )
    .values()
}

// Shows each of these to one look of the watcher.
pub fn show(glimpses: [Glimpse]) {
  for glimpse in glimpses { show_programs(programs_in(glimpse)) }
}

// Closes their windows and makes them all busy, for long enough to be judged.
pub fn set_to_work(glimpse: Glimpse) {
  var programs =
    programs_in(glimpse).map(idle => Program { ..idle, is_busy: true, has_window: false })
  continue_programs(edit programs, 5s)
}

// How one stage of a chain leads to the next.
pub type Handover = execs | starts | starts_and_ends

pub type Chain = List<Handover> where 1 <= it.size <= 4

// What each look finds as stage0 leads to payroll. It begins below another user's process, and a
// stage that starts the next also starts a bystander.
pub fn looks_at(chain: Chain) -> List<List<Program>> {
  var current = Program { pid: 10, name: "stage0", parent: 9, is_busy: false }
  var others: List<Program> = [Program { pid: 9, name: "cron", is_busy: false, user: 0 }]
  var looks: List<List<Program>> = [others + [current]]
  for at, handover in chain {
    name: Text = if at + 1 == chain.size { "payroll" } else { "stage{at + 1}" }
    if handover is :execs {
      current.name = name
    } else {
      child = Program { ..current, pid: 11 + at, name, parent: current.pid }
      others.push(Program { ..child, pid: 21 + at, name: "bystander" })
      looks.push(others + [current, child])
      if handover is :starts { others.push(current) }
      current = child
    }

    looks.push(others + [current])
  }

  looks
}

pub fn starters_of_payroll() -> List<Text> {
  learned = forgetting.load_history()
  learned.commands.keys().filter(name => learned.of(name).has_started.has("payroll")).sorted()
}
