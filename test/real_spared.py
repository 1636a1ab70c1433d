#!/usr/bin/env python3
"""Runs the built program, $PROGRAM, beside real windows, titles and chains of scripts.

The watcher is always given --under, so it can't demote anything that this test didn't start.
"""
import json
import os
import re
import shutil
import subprocess
import sys
import time

PROGRAM = os.environ["PROGRAM"]
os.environ.update(XDG_CONFIG_HOME=os.path.abspath("config"), XDG_STATE_HOME=os.path.abspath("state"))
STATE = "state/sure-enough"
START = os.getpriority(os.PRIO_PROCESS, 0)
PYTHON = os.path.basename(os.path.realpath(sys.executable))
CPU = sorted(os.sched_getaffinity(0))[len(os.sched_getaffinity(0)) // 2]

if not 0 <= START <= 14 or not shutil.which("perl"):
    with open(os.environ["SKIP_FILE"], "w") as skip:
        skip.write("it needs perl, and room for a step")
    sys.exit(0)

# Each role is this script under another name. It goes on to its next stage when the test sends a
# byte, and ends when the test closes its input.
ROLE = """
import os, socket, subprocess, sys, threading
if "window" in sys.argv:
    server, client = socket.socket(socket.AF_UNIX), socket.socket(socket.AF_UNIX)
    server.bind(f"\\0/test/.X11-unix/X{os.getpid()}")
    server.listen()
    client.connect(server.getsockname())
    accepted = server.accept()
if "leave" in sys.argv:
    subprocess.Popen(["sh", "finish.sh"], stdin=int(sys.argv[-1]))
if len(sys.argv) == 1:
    threading.Thread(target=lambda: (os.read(0, 1), os._exit(0))).start()
    while True:
        pass
if os.read(0, 1) and "exec" in sys.argv:
    os.execv("/bin/sh", ["sh", "finish.sh"])
"""
TITLED = f'$0 = shift; 1 while -e "/proc/{os.getpid()}";'
FINISH = f"read line && '{sys.executable}' wages.py rest\ntrue\n"
started = []


def read(path):
    return open(path).read() if os.path.exists(path) else ""


def wait_for(what, is_true):
    deadline = time.monotonic() + 90
    while not is_true():
        assert time.monotonic() < deadline, f"still waiting for {what}:\n{read(f'{STATE}/decisions.log')}"
        time.sleep(0.05)


def run(*arguments):
    done = subprocess.run([PROGRAM, *arguments], capture_output=True, text=True, timeout=60)
    return done.returncode, done.stdout, done.stderr


def line_of(script):
    found = re.search(rf"^\S+ {re.escape(script)}: (.*)", run("history")[1], re.MULTILINE)
    return found and found[1]


def start(*command, **options):
    def prepare():
        os.setpgrp()
        os.sched_setaffinity(0, [CPU])

    started.append(subprocess.Popen(command, stdin=subprocess.PIPE, bufsize=0, preexec_fn=prepare, **options))
    return started[-1]


def watch():
    options = ["--interval", "200ms", "--patience", "1s", "--under", str(os.getpid())]
    return start(PROGRAM, "watch", *options, stdout=subprocess.DEVNULL)


def is_running(script):
    processes = json.loads(read(f"{STATE}/processes.json") or '{"processes": []}')["processes"]
    return any((marks.get("command") or "").endswith(f" {script}") for _, marks in processes)


def is_spared(job, reason):
    return re.search(rf"\(pid {job.pid}\) alone: .*{reason}", read(f"{STATE}/decisions.log"))


def nice(job):
    return os.getpriority(os.PRIO_PROCESS, job.pid)


def reach_wages(script, keyboard):
    wait_for("finish.sh alone", lambda: is_running("finish.sh") and not is_running(script))
    keyboard.write(b"\n")
    wait_for("the chain", lambda: (line_of(script) or "").endswith("; has started wages.py"))
    keyboard.close()
    wait_for("its end", lambda: not is_running("finish.sh"))


def learn_of_chains():
    month = start(sys.executable, "month.py", "exec")
    wait_for("month.py", lambda: is_running("month.py"))
    month.stdin.write(b"\n")
    reach_wages("month.py", month.stdin)

    its_input, keyboard = os.pipe()
    year = start(sys.executable, "year.py", "leave", str(its_input), pass_fds=[its_input])
    wait_for("finish.sh", lambda: is_running("finish.sh"))
    year.stdin.close()
    reach_wages("year.py", open(keyboard, "wb", buffering=0))


def learn_of_windows():
    windows = [start(sys.executable, script, "window") for script in ["plot.py", "chart.py", "month.py"]]
    for script in ["plot.py", "chart.py", "month.py"]:
        wait_for("a window", lambda: (line_of(script) or "").startswith("launches interactive programs"))
    assert run("forget", f"{PYTHON} chart.py") == (0, "", "")
    wait_for("the watcher to follow", lambda: not os.path.exists(f"{STATE}/forgotten.json"))
    for window in windows:
        window.communicate(timeout=30)
    wait_for("their end", lambda: not is_running("chart.py") and not is_running("month.py"))
    assert line_of("chart.py") is None


os.mkdir("ledgers")
for name in ["plot.py", "chart.py", "month.py", "year.py", "wages.py", "ledgers/__main__.py"]:
    with open(name, "w") as file:
        file.write(ROLE)
with open("finish.sh", "w") as file:
    file.write(FINISH)

try:
    run("protect", "wages.py", "ledgers")
    watcher = watch()
    learn_of_chains()
    learn_of_windows()

    code, printed, said = run("forget", f"{PYTHON} month.py")
    watcher.kill()
    watcher.wait()
    assert (code, printed) == (0, "") and "wages.py" in said, said
    assert line_of("month.py") == "no earlier runs; has started wages.py"

    titled, other = [start("perl", "-e", TITLED, title) for title in ["wages.pl: March", "tiles for wages.pl"]]
    wait_for("the title", lambda: read(f"/proc/{titled.pid}/cmdline").startswith("wages.pl:"))
    assert run("protect", "wages.pl") == (0, "", "")
    spared = {
        titled: "wages.pl, which is protected",
        start(sys.executable, "plot.py"): "launch interactive programs",
        start(sys.executable, "month.py"): "wages.py, which is protected",
        start(sys.executable, "year.py"): "wages.py, which is protected",
        start(sys.executable, "./ledgers//"): "ledgers, which is protected",
    }
    chart = start(sys.executable, "chart.py")
    watch()
    wait_for("each reason", lambda: all(is_spared(job, reason) for job, reason in spared.items()))
    wait_for("the others' demotions", lambda: nice(chart) > START and nice(other) > START)
    assert all(nice(job) == START for job in spared), read(f"{STATE}/decisions.log")
    assert f"{PYTHON} ledgers (pid" in read(f"{STATE}/decisions.log")
finally:
    for process in started:
        process.kill()
        process.wait()
