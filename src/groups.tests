import system { FakeDisk }
import ./fake_files { autogroups_file }

with Fs, Disk, FileInfo, FileControl = FakeDisk.new()

// Starts process 9 in autogroup 7, with a thread for each listing, on a machine with autogroups on.
fn start(listings: [Str]) -> List<Thread> {
  Fs.files[autogroups_file] = "1\n".bytes
  Fs.files["/proc/9/autogroup"] = "/autogroup-7 nice -3\n".bytes
  for at, listing in listings { Fs.files["/proc/9/task/{9 + at}/cgroup"] = listing.bytes }
  List.filled_by(listings.size, at => Thread { id: 9 + at })
}

fn place_of(threads: [Thread]) -> Place {
  var groups = Groups.find()
  groups.of(9, threads)
}

fn group_of(threads: [Thread]) -> Group? { place_of(threads).group }

fn set_controllers(folder: Str, controllers: Str) {
  Fs.files["/sys/fs/cgroup{folder}/cgroup.controllers"] = "{controllers}\n".bytes
}

test "an autogroup only applies in the root CPU cgroup" {
  (listing, group) = each(
    ("0::/\n", Group.autogroup(7)),
    ("3:cpuset:/a\n2:cpuacct:/a\n1:cpu:/\n0::/a\n", :autogroup(7)),
    ("1:memory:/a\n", :autogroup(7)),
    ("1:cpuacct,cpu:/a:b c\n0::/\n", :cgroup("/a:b c")),
  )
  expect group_of(start([listing])) == group
}

test "autogroups only apply if the kernel has them, they're on, and the process has one" {
  threads = start(["0::/\n"])
  match each(0..3) {
    0 => io.remove(autogroups_file)
    1 => Fs.files[autogroups_file] = "0\n".bytes
    else => Fs.files["/proc/9/autogroup"] = []
  }

  expect place_of(threads) == Place { group: :root, session: none }
}

test "a process has its session whatever its cgroup, even if that's unknown" {
  threads = start([each("0::/\n", "1:cpu:/a\n", "")])
  expect place_of(threads).session == Session { number: 7, nice: -3 }
}

test "no value is assumed for a session that doesn't show one" {
  threads = start(["0::/\n"])
  Fs.files["/proc/9/autogroup"] = "/autogroup-7{each("", " nice", " nice x", " nice 20")}\n".bytes
  expect place_of(threads)
    == Place { group: :autogroup(7), session: Session { number: 7, nice: none } }
}

test "the CPU controller is followed down, wherever version 2 is mounted" {
  top = each("", "/unified")
  for (path, controllers) in [("", "cpu"), ("/a", "io cpu"), ("/a/b", "cpuset"), ("/c", "")] {
    set_controllers("{top}{path}", controllers)
  }

  expect group_of(start(["0::/a/b\n"])) == :cgroup("/a")
  expect group_of(start(["0::/c\n"])) == :autogroup(7)
}

test "the top of a container is a CPU cgroup like any other" {
  set_controllers("", "cpu")
  Fs.files["/sys/fs/cgroup/cgroup.type"] = "domain\n".bytes
  expect group_of(start(["0::/\n"])) == :cgroup("/")
}

test "threads have to agree, apart from those that have just ended" {
  expect group_of(start(["1:cpu:/a\n", "1:cpu:/b\n"])) is none
  threads = start(["2:memory:/x\n1:cpu:/a\n", "2:memory:/y\n1:cpu:/a\n"])
  expect group_of(threads + [Thread { id: 20 }]) == :cgroup("/a")
}

test "no group is assumed for a file that can't be read" {
  set_controllers("/a", "pids")
  threads = start(["0::/a\n", "0::/a\n"])
  expect group_of(threads) == :autogroup(7)
  Fs.denied = [
    each(
      autogroups_file,
      "/proc/9/autogroup",
      "/proc/9/task/10/cgroup",
      "/sys/fs/cgroup/a/cgroup.controllers",
    ),
  ]

  expect group_of(threads) is none
}

test "no group is assumed for a cgroup that's out of sight, or a file in an unexpected form" {
  set_controllers("", "cpu")
  expect group_of(start([each("0::/gone\n", "0::/../a\n", "0::a\n", "cpu\n", "")])) is none
}

test "no listing makes it panic" (path: Text) { _ = group_of(start([each(path, "0::{path}")])) }
