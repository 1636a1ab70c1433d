import glue
import ./kernel { Kernel, Link, UnixSocket }

pub shared type FakeKernel {
  pub links: Map<Text, Link> = Map(),  // By their paths below /proc.
  pub sockets: List<UnixSocket>? = [],
}

pub FakeKernel is Kernel {
  fn process_link(self, pid: Int, name: Str) -> Link {
    @links.get("{pid}/{name}") else if name == "ns/net" { link_to("net:[1]") } else { :missing }
  }

  fn unix_sockets(self) -> List<UnixSocket> {
    @sockets else fail glue.LibraryError { message: "Protocol not supported" }
  }
}

pub fn link_to(path: Str) -> Link { :target(path.bytes) }
