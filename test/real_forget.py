#!/usr/bin/env python3
"""Runs `forget` with the built program, $PROGRAM, beside a real watcher and real processes.

The watcher is always given --under, so it can't demote anything that this test didn't start.
"""
import json
import os
import resource
import signal
import subprocess
import sys
import time

PROGRAM = os.environ["PROGRAM"]
os.environ.update(XDG_CONFIG_HOME=os.path.abspath("config"), XDG_STATE_HOME=os.path.abspath("state"))
STATE = "state/sure-enough"
START = os.getpriority(os.PRIO_PROCESS, 0)
PYTHON = os.path.basename(os.path.realpath(sys.executable))
ENCODE = f"{PYTHON} encode.py"

if not 0 <= START <= 14:
    with open(os.environ["SKIP_FILE"], "w") as skip:
        skip.write(f"it needs room for a step, and was started at nice {START}")
    sys.exit(0)

# Each role is this script under another name. It ends when the test closes its input.
ROLE = """
import os, socket, subprocess, sys, threading
if "with-viewer" in sys.argv:
    subprocess.Popen([sys.executable, "viewer.py"])
threading.Thread(target=lambda: (os.read(0, 1), os._exit(0))).start()
if __file__.endswith("viewer.py"):
    server, client = socket.socket(socket.AF_UNIX), socket.socket(socket.AF_UNIX)
    server.bind(f"\\0/test/.X11-unix/X{os.getpid()}")
    server.listen()
    client.connect(server.getsockname())
    accepted = server.accept()
else:
    os.sched_setaffinity(0, [min(os.sched_getaffinity(0))])
    while True:
        pass
"""


def read(path):
    return open(path).read() if os.path.exists(path) else ""


def wait_for(what, is_true):
    deadline = time.monotonic() + 90
    while not is_true():
        assert time.monotonic() < deadline, f"still waiting for {what}:\n{read(f'{STATE}/decisions.log')}"
        time.sleep(0.1)


def run(*arguments, **options):
    done = subprocess.run([PROGRAM, *arguments], capture_output=True, text=True, timeout=60, **options)
    return done.returncode, done.stdout, done.stderr


def line_of(command):
    lines = run("history")[1].splitlines()
    return next((line.split(": ")[1] for line in lines if line.startswith(f"{command}: ")), None)


def start(*arguments):
    return subprocess.Popen([sys.executable, *arguments], stdin=subprocess.PIPE, preexec_fn=os.setpgrp)


def watch():
    options = ["--interval", "300ms", "--patience", "2s", "--under", str(os.getpid())]
    return subprocess.Popen([PROGRAM, "watch", *options], stdout=subprocess.DEVNULL)


def nice(job):
    return os.getpriority(os.PRIO_PROCESS, job.pid)


def forbid_writing():
    signal.signal(signal.SIGXFSZ, signal.SIG_IGN)
    resource.setrlimit(resource.RLIMIT_FSIZE, (0, 0))


for role in ["encode", "rival", "viewer"]:
    with open(f"{role}.py", "w") as file:
        file.write(ROLE)

assert run("forget", ENCODE)[0] == 1 and not os.path.exists("state") and not os.path.exists("config")

os.makedirs(STATE, mode=0o700)
others = {f"job-{number}": {"runs": ["background"]} for number in range(20_000)}
with open(f"{STATE}/history.json", "w") as file:
    json.dump({"commands": others}, file)

run("protect", "rival.py")
rival, earlier, watcher = start("rival.py"), start("encode.py", "with-viewer"), watch()
try:
    wait_for("a launcher", lambda: line_of(ENCODE) == "launches interactive programs")
    assert run("forget", ENCODE, preexec_fn=forbid_writing)[0] == 1 and line_of(ENCODE)

    # The earlier run and its window are still there, through a kill and the whole of the next run.
    assert run("forget", ENCODE) == (0, "", "") and line_of(ENCODE) is None
    watcher.kill()
    watcher.wait()
    watcher, later = watch(), start("encode.py")
    wait_for("the next run's demotion", lambda: nice(later) > START)
    assert " 0 for no earlier runs." in read(f"{STATE}/decisions.log")
    assert nice(earlier) == START and line_of(ENCODE) is None

    earlier.communicate(timeout=30)
    later.communicate(timeout=30)
    wait_for("that run to be learned", lambda: line_of(ENCODE))
    assert line_of(ENCODE) == "background work in 1 of 1 recent run"

    # Several at once, while the watcher is rewriting the history.
    names = [ENCODE, *list(others)[:8]]
    forgets = [subprocess.Popen([PROGRAM, "forget", name]) for name in names]
    assert [forget.wait(timeout=60) for forget in forgets] == [0] * len(names)
    wait_for("the watcher to follow", lambda: not os.path.exists(f"{STATE}/forgotten.json"))
    saved = json.loads(read(f"{STATE}/history.json"))["commands"]
    assert ENCODE not in saved and [name for name in others if name not in saved] == names[1:]
finally:
    watcher.kill()
    watcher.wait()
rival.communicate(timeout=30)
