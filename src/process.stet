// What one look at the system shows of a process, and the names that the process goes by.
import ./script

pub type Pid = Int where it > 0

// A higher nice value is a lower priority.
pub type Nice = Int where -20 <= it <= 19

// Pids are reused, so it takes the start time too to name one process.
pub data Identity { pid: Pid, start_time: Int }

// Only a normal thread goes by its nice value. An idle one has a lower priority than any of those.
pub type Scheduling = normal | idle | real_time

// Linux schedules threads and not processes, so each thread has its own priority and counters.
pub data Thread {
  id: Pid,
  nice: Nice = 0,
  scheduling: Scheduling = :normal,
  is_runnable: Bool = false,  // It has a CPU, or is waiting for one.
  running_ns: u64 = 0,
  waiting_ns: u64 = 0,  // The time that it was ready to run, but had no CPU.
  sleeps: u64 = 0,      // How often it gave up the CPU by itself.
}

pub type Threads = List<Thread> where it.size > 0

// How a process can reach the person at the computer. It's `unknown` if the system won't say.
pub type Contact = detached | terminal | window | unknown

// Linux only compares the nice values of threads that are in the same scheduling group.
pub type Group = root | autogroup(Int) | cgroup(Text)

// A session, as the scheduler sees it, is an autogroup. Its number is never reused before a reboot.
// Its nice value is compared with other sessions', and is none if it can't be read.
pub data Session { number: Int, nice: Nice? }

pub data Process {
  identity: Identity,
  parent: Pid?,
  name: Text,  // The kernel's name for it, which is cut off at 15 bytes.
  threads: Threads,
  is_own: Bool,
  is_kernel: Bool = false,
  group: Group? = none,
  session: Session? = none,    // It has one in a CPU cgroup too, but not while autogroups are off.
  leader: Pid? = none,         // The process that began its session, which may have ended.
  has_terminal: Bool = false,  // A controlling one, whether it's in the foreground or not.

  // These are only read for the user's own processes.
  executable: Text? = none,
  arguments: List<Text> = [],
  contact: Contact = :unknown,
}

// The processes that one look found.
pub type Processes = Map<Pid, Process> where every pid, found in it { found.identity.pid == pid }

pub fn file_name(path: Str) -> Str {
  // It's all that follows the last slash, not counting those at the end.
  spec whole = without_final_slashes(path)
  claim whole.ends_with(result) and not result.has('/')
  claim result.size == whole.size or whole[whole.size - result.size - 1] == '/'

  (before, after) = without_final_slashes(path).cut_last('/')
  after else before
}

fn without_final_slashes(path: Str) -> Str { path.trim_end_chars("/") }

// The nice value of its most favored thread.
pub fn Process.nice(self) -> Nice {
  claim every thread in @threads { result <= thread.nice }
  claim any thread in @threads { result == thread.nice }

  favored = @threads.min_by(thread => thread.nice) else panic("a process has a thread")
  favored.nice
}

pub fn Process.program(self) -> Str {
  claim result == if @executable is some(path) { file_name(path) } else { @name }

  file_name(@executable else return @name)
}

// The name that its runs are remembered by. An interpreter's includes the script, since one Python
// program says nothing about another. Other arguments are left out, as they vary and may be
// private.
pub fn Process.command(self) -> Text {
  path = script.find(@program(), @arguments) else return @program()
  "{@program()} {file_name(path)}"
}

// Whether a user who wrote `command` means a process that `Process.command` called `name`. That's
// all there is to go by once it has ended.
pub fn is_name_for(name: Str, command: Str) -> Bool {
  wanted = file_name(command)
  if name == command or name == wanted { return true }

  // A script's name may have spaces, and so may a program's, but not an interpreter's.
  (program, some(its_script)) = name.cut(' ') else return false
  (program == wanted or its_script == wanted) and script.is_interpreter(program)
}

// Whether it's still running what it was. Two programs can have one file name, as a wrapper and
// what it starts often do.
pub fn Process.runs_same_as(self, earlier: Process) -> Bool {
  @executable == earlier.executable
    and @command() == earlier.command()
    and @is_own == earlier.is_own
}

// Whether it has gone from one of the user's commands to another.
pub fn Process.has_replaced(self, earlier: Process) -> Bool {
  earlier.is_own and @has_left(earlier.command())
}

// A process that's ending has no executable, and only seems to have gone on to another command.
pub fn Process.has_left(self, command: Str) -> Bool {
  @executable is not none and @command() != command
}

// Whether a user who wrote `command` might mean this process. It errs on the side of yes. Folders
// are ignored, any argument counts since it may be a script, and each of several words has to
// match. Those can also be the pieces of an argument that has spaces.
pub fn Process.matches_command(self, command: Str) -> Bool {
  claim result
    == (command == @name or @goes_by(file_name(command)) or every word in command.words() {
      @goes_by(file_name(word)) or (has_several_words(command) and @has_word_in_arguments(word))
    })

  if command == @name or @has_whole_name(command) { return true }
  is_several = has_several_words(command)
  command.words()
    .all(word => @has_whole_name(word) or (is_several and @has_word_in_arguments(word)))
}

fn has_several_words(command: Str) -> Bool { command.words().count() > 1 }

// Whether it's one of the pieces, between spaces, of any argument or of its title.
fn Process.has_word_in_arguments(self, word: Str) -> Bool {
  // A quote after the last slash may be the name itself, or may close it.
  names = [unquoted(word), unquoted(word.trim_chars(quotes))]
  @arguments.any(argument => argument.words().any(piece => names.has(unquoted(piece))))
    or @title().words().any(piece => names.has(name_in_title(piece)))
}

// A program may overwrite its arguments with a title, such as "payroll.pl: March".
fn Process.title(self) -> Str { @arguments.first() else "" }

fn name_in_title(word: Str) -> Str { file_name(without_final_slashes(word).trim_suffix(":")) }

// A word's file name, without the marks that a shell would need around a name that has spaces.
fn unquoted(word: Str) -> Str { file_name(word).trim_chars(quotes) }

const quotes = ascii_set(`"'\`)

// The names of a process: its program's, any of its arguments', the one that its title begins with,
// and any whose first 15 bytes are the kernel's name for it. If those end inside a character, that
// one may be missing or garbled.
spec fn Process.goes_by(self, wanted: Str) -> Bool {
  wanted == @program()
    or (any argument in @arguments { file_name(argument) == wanted })
    or (@title().words().first() is some(word) and name_in_title(word) == wanted)
    or @name == wanted.first_bytes(15)
    or (wanted.size > 15 and @name.bytes == wanted.first_bytes(15).bytes + "\u{fffd}".bytes)
}

const max_name_bytes = 15

// Whether the path's file name, spaces and all, is one of its names.
fn Process.has_whole_name(self, path: Str) -> Bool {
  claim result == @goes_by(file_name(path))

  wanted = file_name(path)
  wanted == @program()
    or is_kernel_name_for(@name, wanted)
    or @arguments.any(argument => file_name(argument) == wanted)
    or (@title().words().first() is some(word) and name_in_title(word) == wanted)
}

// The kernel may cut a name inside a character, and what's left of that is then read as U+FFFD.
fn is_kernel_name_for(name: Str, whole: Str) -> Bool {
  start = whole.first_bytes(max_name_bytes)
  name == start or (start.size < whole.size and name.strip_suffix("\u{fffd}") == start)
}
