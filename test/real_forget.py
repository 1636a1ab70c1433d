#!/usr/bin/env python3
"""Runs `forget` with the built program, $PROGRAM, beside a real watcher and real processes."""
import json
import os
import resource
import signal
import subprocess
import sys

from support import PROGRAM, PYTHON, START, STATE, kill, line_of, log, nice, read, run, skip, start_watcher, wait_for, write

ENCODE = f"{PYTHON} encode.py"

if not 0 <= START <= 14:
    skip(f"it needs room for a step, and was started at nice {START}")

# Each role is this script under another name. It ends when the test closes its input.
ROLE = """
import os, subprocess, sys, threading, window
if "with-viewer" in sys.argv:
    subprocess.Popen([sys.executable, "viewer.py"])
threading.Thread(target=lambda: (os.read(0, 1), os._exit(0))).start()
if __file__.endswith("viewer.py"):
    window.open_window()
else:
    os.sched_setaffinity(0, [min(os.sched_getaffinity(0))])
    while True:
        pass
"""


def start(*arguments):
    return subprocess.Popen([sys.executable, *arguments], stdin=subprocess.PIPE, preexec_fn=os.setpgrp)


def forbid_writing():
    signal.signal(signal.SIGXFSZ, signal.SIG_IGN)
    resource.setrlimit(resource.RLIMIT_FSIZE, (0, 0))


for role in ["encode", "rival", "viewer"]:
    write(f"{role}.py", ROLE)

assert run("forget", ENCODE)[0] == 1 and not os.path.exists("state") and not os.path.exists("config")

os.makedirs(STATE, mode=0o700)
others = {f"job-{number}": {"runs": ["background"]} for number in range(20_000)}
write(f"{STATE}/history.json", json.dumps({"commands": others}))

run("protect", "rival.py")
rival, earlier, watcher = start("rival.py"), start("encode.py", "with-viewer"), start_watcher()
wait_for("a launcher", lambda: line_of(ENCODE) == "launches interactive programs")
assert run("forget", ENCODE, preexec_fn=forbid_writing)[0] == 1 and line_of(ENCODE)

# The earlier run and its window are still there, through a kill and the whole of the next run.
assert run("forget", ENCODE) == (0, "", "") and line_of(ENCODE) is None
kill(watcher)
watcher, later = start_watcher(), start("encode.py")
wait_for("the next run's demotion", lambda: nice(later) > START)
assert " 0 for no earlier runs." in log()
assert nice(earlier) == START and line_of(ENCODE) is None

earlier.communicate(timeout=30)
later.communicate(timeout=30)
wait_for("that run to be learned", lambda: line_of(ENCODE))
assert line_of(ENCODE) == "background work in 1 of 1 recent run"

# Several at once, while the watcher is rewriting the history.
names = [ENCODE, *list(others)[:8]]
forgets = [subprocess.Popen([PROGRAM, "forget", name]) for name in names]
assert [forget.wait(timeout=60) for forget in forgets] == [0] * len(names)
wait_for("the watcher to follow", lambda: not os.path.exists(f"{STATE}/forgotten.json"))
saved = json.loads(read(f"{STATE}/history.json"))["commands"]
assert ENCODE not in saved and [name for name in others if name not in saved] == names[1:]
kill(watcher)
rival.communicate(timeout=30)
