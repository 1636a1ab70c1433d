import glue
import sim
import ./kernel { Kernel, Link, UnixSocket }

pub shared type FakeKernel {
  pub links: Map<Text, Link> = Map(),  // By their paths below /proc.
  pub sockets: List<UnixSocket>? = [],
  pub nice: Map<Int, Int> = Map(),  // Of the threads that have been lowered.
  pub refuses: Bool = false,
}

pub FakeKernel is Kernel {
  fn process_link(self, pid: Int, name: Str) -> Link {
    if sim.should_fail("link") { return :unreadable }
    @links.get("{pid}/{name}") else if name == "ns/net" { link_to("net:[1]") } else { :missing }
  }

  fn unix_sockets(self) -> List<UnixSocket> {
    if sim.should_fail("sockets") { fail glue.LibraryError { message: "Too many open files" } }
    @sockets else fail glue.LibraryError { message: "Protocol not supported" }
  }

  fn lower_thread(edit self, _pid: Int, thread: Int, nice: Int) fails glue.LibraryError {
    if @refuses {
      fail glue.LibraryError { message: "Operation not permitted" }
    }

    @nice[thread] = nice
  }
}

pub fn link_to(path: Str) -> Link { :target(path.bytes) }
