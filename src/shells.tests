import ./samples { sample }

test "a shell is running a file if it's given one by name" {
  command_line = each(
    "sh tiles.sh",
    "/bin/bash -euo pipefail ./tiles -c north",
    "sh - tiles.sh",
    "zsh -- tiles.sh",
    "ksh tiles.sh",
    "csh -f tiles.csh",
    "fish tiles.fish",
    "busybox sh tiles.sh",
  )
  expect is_running_file(sample(9, command_line))
}

test "no file is being run if a shell's commands come from anywhere else, or it isn't a shell" {
  command_line = each(
    "sh",
    "-bash",
    "bash --rcfile tiles.sh",
    "sh -c tiles.sh",
    "mksh -ec tiles.sh",
    "sh -s north",
    "sh -",
    "bash /dev/stdin",
    "bash /dev/fd/63",
    "bash /proc/self/fd/0",
    "fish --command tiles",
    "busybox",
    "busybox sleep 5",
    "sudo tiles.sh",
  )
  expect not is_running_file(sample(9, command_line))
}

test "a shell is known by the name that it was started by, or by its file's" {
  (command_line, executable, is_script) = each(
    ("ksh tiles.sh", "/bin/ksh93", true),
    ("rbash tiles.sh", "/bin/bash", true),
    ("sh tiles.sh", "/bin/busybox", true),
    ("sleep 5", "/bin/busybox", false),
  )
  expect is_running_file(Process { ..sample(9, command_line), executable }) == is_script
}

test "no command line makes it panic" (arguments: List<Text>) {
  _ = is_running_file(Process { ..sample(9, "sh"), arguments })
}
