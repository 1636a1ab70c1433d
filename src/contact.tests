import system { FakeDisk }
import unix { FakeProcess }
import ./fake_kernel { FakeKernel, link_to }
import ./kernel { UnixSocket }

const connections: List<UnixSocket> = [
  UnixSocket { inode: 10, peer_inode: 11, address: "\0/tmp/.X11-unix/X0".bytes },
  UnixSocket { inode: 20, peer_inode: 21, address: "/run/user/1000/wayland-0\0".bytes },
  UnixSocket { inode: 30, peer_inode: 31, address: "/run/user/1000/bus\0".bytes },
]

with Kernel = FakeKernel { sockets: connections },
  unix.Process = FakeProcess.new(),
  Fs, Disk, FileInfo, FileControl = FakeDisk.new()

fn contact_with(path: Str, foreground: Foreground? = none) -> Contact {
  Fs.files["/proc/9/fd/0"] = []
  Kernel.links["9/fd/0"] = link_to(path)
  Displays.find().contact_of(9, foreground)
}

test "either end of a connection to a display is a window" {
  foreground: Foreground? = each(none, :console, :pty)
  expect contact_with("socket:[{each(10, 11, 20, 21)}]", foreground) == :window
}

// Lists one connection, whose inode is 50, in /proc/net/tcp or tcp6.
fn connect_by(protocol: Str, local_port: Int, remote_port: Int) {
  host = if protocol == "tcp" { "0100007F" } else { "00000000000000000000000001000000" }
  (local, remote) = (local_port.hex(4).upper_ascii(), remote_port.hex(4).upper_ascii())
  listing = """
      sl  local_address rem_address   st tx_queue rx_queue tr tm->when retrnsmt   uid  timeout inode
       0: {host}:{local} {host}:{remote} 01 00000000:00000000 00:00000000 00000000  1000        0 50 1 00000000c0ffee00 20 0 0 10 -1

    """
  Fs.files["/proc/{unix.Process.pid()}/net/{protocol}"] = listing.bytes
}

test "a connection to the display that ssh -X forwards is a window" {
  connect_by("tcp", 40_000, 6010)
  expect contact_with("socket:[50]") == :window
}

test "a TCP connection is a window just if it leads to one of X11's ports" {
  port_number = each(5990..6070)
  connect_by(each("tcp", "tcp6"), 40_000, port_number)
  expected = if 6000 <= port_number <= 6063 { Contact.window } else { :detached }
  expect contact_with("socket:[50]") == expected
  expect contact_with("socket:[51]") == :detached
}

test "other sockets and files aren't windows" {
  foreground: Foreground? = each(none, :console)
  expect contact_with(each("socket:[31]", "pipe:[11]", "/dev/null"), foreground) == :detached
}

test "a terminal only counts in its foreground" {
  terminal = each("/dev/pts/3", "/dev/tty", "/dev/tty2")
  expect contact_with(terminal, foreground: each(Foreground.all)) == :terminal
  expect contact_with(terminal, foreground: none) == :detached
}

test "a socket of another network namespace might be a window" {
  Kernel.links["9/ns/net"] = link_to("net:[2]")
  expect contact_with("socket:[99]") == :unknown
  expect contact_with("/dev/null") == :detached
}

test "a file that's hidden might be a window" {
  expect Displays.find().contact_of(9, none) == :unknown
  Fs.files["/proc/9/fd/1"] = []
  Kernel.links["9/fd/1"] = :unreadable
  expect contact_with("/dev/null") == :unknown
}

test "it doesn't guess if the kernel can't list sockets" {
  Kernel.sockets = none
  expect Displays.find() fails error.Error { .. }
}

test "it doesn't guess if the list of TCP connections isn't in the form expected" {
  Fs.files["/proc/{unix.Process.pid()}/net/tcp"] = "heading\n 0: 0100007F:9C40\n".bytes
  expect Displays.find() fails error.Error { .. }
}
