// Finds out whether a process can reach the person at the computer, from the files it has open.
import error
import io
import unix
import ./kernel { Kernel }
import ./process { Contact, Pid, file_name }

// The connections to X11 and Wayland servers, at one moment.
pub type Displays {
  sockets: Set<Int>,  // Their inodes. A Unix socket's server counts as having a window too.
  network: List<u8>,  // The network namespace that they were listed in.
}

pub fn Displays.find() -> Displays {
  connected = Kernel.unix_sockets() catch e {
    fail error.other("can't tell which programs have windows (sock_diag): {e.message}")
  }

  :target(network) = Kernel.process_link(unix.Process.pid(), "ns/net")
    else fail error.other("can't tell which network namespace this is")

  var sockets = Set<Int>()
  for socket in connected {
    if is_display(socket.address.utf8_lossy()) { sockets.extend([socket.inode, socket.peer_inode]) }
  }

  for protocol in ["tcp", "tcp6"] { sockets.extend(x11_connections(protocol)) }

  Displays { sockets, network }
}

// The inodes of the TCP connections that lead to X11's ports, as under `ssh -X`.
fn x11_connections(protocol: Str) -> List<Int> {
  // The file is missing if the kernel doesn't have that protocol.
  path: Path = "/proc/{unix.Process.pid()}/net/{protocol}"
  listing = io.read_text(path) catch io.Error { reason: :missing, .. } { return [] }
  var inodes = List<Int>()
  for at, line in listing.lines() {
    if at == 0 { continue }  // The heading.
    (remote_port, inode) =
      parse_connection(line) else fail error.other("{path.display()} isn't in the form expected")
    if remote_port is 6000..=6063 { inodes.push(inode) }
  }

  inodes
}

fn parse_connection(line: Str) -> (Int, Int)? {
  [_, _, remote, _, _, _, _, _, _, inode, ..] = line.words().list() else return none
  (try (try remote.cut(':').1).parse_digits(16), try inode.to_int())
}

fn is_display(address: Str) -> Bool {
  address.contains("/.X11-unix/X") or file_name(address).starts_with("wayland-")
}

fn is_terminal(path: [u8]) -> Bool {
  path.starts_with("/dev/pts/") or path.starts_with("/dev/tty")
}

fn socket_inode(path: [u8]) -> Int? {
  (try (try path.strip_prefix("socket:[")).strip_suffix("]")).to_int()
}

// The kind of terminal that a process is in the foreground of. A terminal window's is a `pty`.
pub type Foreground = pty | console

// Being in a console's foreground isn't enough to be at a terminal, since on some desktops the
// whole session is in the foreground of the console that it started from.
pub fn Displays.contact_of(self, pid: Pid, foreground: Foreground?) -> Contact {
  files = open_files(pid) else return :unknown
  sockets = files.filter_map(path => socket_inode(path))
  if sockets.any(inode => @sockets.has(inode)) { return :window }
  if foreground == :pty { return :terminal }
  if foreground == :console and files.any(path => is_terminal(path)) { return :terminal }

  // The sockets of another namespace, such as a Flatpak's, weren't listed.
  if sockets.is_empty() or @shares_network_with(pid) { :detached } else { :unknown }
}

fn Displays.shares_network_with(self, pid: Pid) -> Bool {
  Kernel.process_link(pid, "ns/net") is :target(network) and network == @network
}

// Returns none unless it can tell what all of them are.
fn open_files(pid: Pid) -> List<List<u8>>? {
  descriptors = io.list_names("/proc/{pid}/fd") catch _ { return none }
  var paths = List<List<u8>>()
  for descriptor in descriptors {
    match Kernel.process_link(pid, "fd/{descriptor}") {
      :target(path) => paths.push(path)
      :missing => {}  // It has just been closed.
      :unreadable => return none
    }
  }

  paths
}
