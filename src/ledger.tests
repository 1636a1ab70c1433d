import system { FakeDisk, FakeEnv }
import ./fake_files { Task, boot_file, sessions_file, write_task }
import ./fake_kernel { FakeKernel }
import ./history { Reputation }
import ./policy { Case }
import ./process { Process, Session }
import ./samples { busy_job, sample }
import ./sessions { Member, judge }

with Kernel = FakeKernel {},
  Env = FakeEnv { vars: Map.of_pairs([("HOME", "/home/clerk")]), arguments: [] },
  Fs, Disk, FileInfo, FileControl = FakeDisk.new()

// Starts process 9 in session 7, and returns an empty ledger.
fn start(nice: Nice) -> Ledger {
  _ = state.lock()
  Fs.files[boot_file] = "7a363577\n".bytes
  write_task("/proc/9/task/9", Task { pid: 9, name: "melt", state: "R" })
  Fs.files["/proc/9/autogroup"] = "/autogroup-7 nice {nice}\n".bytes
  Kernel.session_of[9] = 7
  Kernel.session_nice[7] = nice
  Ledger.new()
}

fn roster() -> Roster {
  session = Session { number: 7, nice: Kernel.session_nice[7] }
  var job = busy_job(Process { ..sample(9, "melt"), session }, 60)
  job.session_contention = job.contention
  case = Case { job, reputation: Reputation {}, protected: [], patience: 60_000 }
  Roster { number: 7, members: [Member { case, is_in_scope: true }] }
}

fn next_step() -> Step {
  :lower(step) = judge(roster()) else panic("it's convincing")
  step
}

fn Ledger.stop(edit self) {
  @release_all(:stopping)
  @put_back()
  @save()
}

fn Ledger.words(self) -> List<Text> { @notes.map(note => note.words) }

test "a session goes back in one move to where it began, even by way of the disk alone" {
  var ledger = start(3)
  for _ in 0..2 { ledger.lower(next_step()) }
  expect Kernel.session_nice[7] == 13
  if each(false, true) { ledger = Ledger.load() }
  ledger.stop()
  expect Kernel.session_nice[7] == 3 and not Fs.files.has(sessions_file)
  expect ledger.words()
    == ["Put the session of melt (pid 9) back from nice 13 to 3: the watcher is stopping."]
}

test "a value that someone else has set is left, even if it's the one from before the step" {
  var ledger = start(0)
  for _ in 0..2 { ledger.lower(next_step()) }
  theirs = each(5, 12, -3)
  Kernel.session_nice[7] = theirs
  ledger.stop()
  expect Kernel.session_nice[7] == theirs and ledger.lowered.is_empty()
  expect ledger.words()
    == ["Leaving the session of melt (pid 9) at nice {theirs}: someone else has changed it."]
}

test "a value that someone else has set is where any later step starts from" {
  var ledger = start(0)
  ledger.lower(next_step())
  Kernel.session_nice[7] = 12
  ledger.lower(next_step())
  ledger.stop()
  expect Kernel.session_nice[7] == 12
}

test "a step isn't made if someone else has just changed it, even to the very same value" {
  var ledger = start(0)
  step = next_step()
  Kernel.session_nice[7] = 5
  expect ledger.lower(step) fails _
  ledger.stop()
  expect Kernel.session_nice[7] == 5
}

test "a step that can't be saved or is refused leaves things as they were" {
  var ledger = start(0)
  steps = each(0, 1)
  for _ in 0..steps { ledger.lower(next_step()) }
  before = ledger.lowered
  if each(false, true) { Kernel.refuses = true } else { Fs.free_bytes = 0 }
  expect ledger.lower(next_step()) fails _
  expect Kernel.session_nice[7] == 5 * steps and ledger.lowered == before
}

test "if there's no telling whether a step was made, it's put back either way" {
  var ledger = start(0)
  Kernel.set_session.answer_next(:gone)
  expect ledger.lower(next_step()) fails _
  was_made = each(false, true)
  if was_made { Kernel.session_nice[7] = 5 }
  if each(false, true) { ledger.observe(Map.of_pairs([(7, roster())])) }
  ledger.stop()
  expect Kernel.session_nice[7] == 0 and ledger.notes.size == if was_made { 1 } else { 0 }
}

test "a session stays due for as long as the system refuses, which is noted once" {
  var ledger = start(0)
  ledger.lower(next_step())
  Kernel.refuses = true
  for _ in 0..2 { ledger.stop() }
  expect ledger.notes.size == 1 and Ledger.load().lowered.has(7)
  Kernel.refuses = false
  ledger.put_back()
  expect Kernel.session_nice[7] == 0
}

test "nothing is remembered after a reboot" {
  var ledger = start(0)
  ledger.lower(next_step())
  Fs.files[boot_file] = "e40066bf\n".bytes
  expect Ledger.load().lowered.is_empty() and not Fs.files.has(sessions_file)
}
