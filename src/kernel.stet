// The system calls that Stet's library doesn't have. kernel.c answers the port, and decides
// nothing.
import glue
import ./process { Nice }

// A connected Unix socket. A server's end has the address that the server listens at.
pub data UnixSocket { inode: Int, peer_inode: Int, address: List<u8> }

pub type Link = target(List<u8>) | missing | unreadable

// `gone` means that the thread has ended or isn't in that session, and `differs` has its value.
pub type SessionChange = done | gone | differs(Nice) | too_soon

pub port Kernel {
  // Reads a link below /proc/PID, such as "exe" or "fd/3", and doesn't open what it leads to.
  process_link(pid: Int, name: Str) readonly -> Link

  // Lists the connected Unix sockets of this network namespace.
  unix_sockets() readonly -> List<UnixSocket> fails glue.LibraryError

  // Sets the nice value of one of a process's threads, unless that would raise its priority or the
  // thread has ended.
  lower_thread(pid: Int, thread: Int, nice: Int) fails glue.LibraryError
    require pid > 0 and thread > 0

  // Sets the nice value of a thread's autogroup, if that has this number and is at `from`.
  set_session(thread: Int, session: Int, from: Nice, to: Nice) -> SessionChange
    fails glue.LibraryError
    require thread > 0
}
