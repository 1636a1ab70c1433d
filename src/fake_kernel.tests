import glue
import sim
import ./kernel { Kernel, Link, SessionChange, UnixSocket }
import ./process { Nice }

pub shared type FakeKernel {
  pub links: Map<Text, Link> = Map(),  // By their paths below /proc.
  pub sockets: List<UnixSocket>? = [],
  pub nice: Map<Int, Int> = Map(),  // Of the threads that have been lowered.
  pub refuses: Bool = false,
  pub session_of: Map<Int, Int> = Map(),  // By thread.
  pub session_nice: Map<Int, Nice> = Map(),
  pub others_threads: List<Int> = [],
  pub last_session_change: MonotonicTime? = none,
}

pub FakeKernel is Kernel {
  fn process_link(self, pid: Int, name: Str) -> Link {
    if sim.should_fail("link") { return :unreadable }
    @links.get("{pid}/{name}") else if name == "ns/net" { link_to("net:[1]") } else { :missing }
  }

  fn unix_sockets(self) -> List<UnixSocket> {
    if sim.should_fail("sockets") { fail glue.LibraryError { message: "Too many open files" } }
    @sockets else fail glue.LibraryError { message: "Protocol not supported" }
  }

  fn lower_thread(edit self, _pid: Int, thread: Int, nice: Int) fails glue.LibraryError {
    if @refuses {
      fail glue.LibraryError { message: "Operation not permitted" }
    }

    @nice[thread] = nice
  }

  fn set_session(edit self, thread: Int, session: Int, from: Nice, to: Nice) -> SessionChange
      fails glue.LibraryError {
    if @refuses or @others_threads.has(thread) or sim.should_fail("session") {
      fail glue.LibraryError { message: "Permission denied" }
    }

    if @session_of.get(thread) != session { return :gone }
    if @session_nice[session] != from { return :differs(@session_nice[session]) }
    now = Clock.monotonic()
    if @last_session_change is some(last) and now - last < 100ms { return :too_soon }
    @last_session_change = now
    @session_nice[session] = to
    :done
  }
}

pub fn link_to(path: Str) -> Link { :target(path.bytes) }
