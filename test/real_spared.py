#!/usr/bin/env python3
"""Runs the built program, $PROGRAM, beside real windows, titles and chains of scripts."""
import json
import os
import re
import shutil
import subprocess
import sys

from support import PYTHON, START, STATE, kill, line_of, log, nice, read, run, skip, start_watcher, wait_for, write

CPU = sorted(os.sched_getaffinity(0))[len(os.sched_getaffinity(0)) // 2]

if not 0 <= START <= 14 or not shutil.which("perl"):
    skip("it needs perl, and room for a step")

# Each role is this script under another name. It goes on to its next stage when the test sends a
# byte, and ends when the test closes its input.
ROLE = """
import os, subprocess, sys, threading, window
if "window" in sys.argv:
    window.open_window()
if "leave" in sys.argv:
    subprocess.Popen(["sh", "finish.sh"], stdin=int(sys.argv[-1]))
if len(sys.argv) == 1:
    threading.Thread(target=lambda: (os.read(0, 1), os._exit(0))).start()
    while True:
        pass
if os.read(0, 1) and "exec" in sys.argv:
    os.execv("/bin/sh", ["sh", "finish.sh"])
"""
TITLED = f'$0 = shift; 1 while -e "/proc/{os.getpid()}";'
FINISH = f"read line && '{sys.executable}' wages.py rest\ntrue\n"
started = []


def move_to_crowded_cpu():
    os.setpgrp()
    os.sched_setaffinity(0, [CPU])


def start(*command, **options):
    started.append(subprocess.Popen(command, stdin=subprocess.PIPE, bufsize=0, preexec_fn=move_to_crowded_cpu, **options))
    return started[-1]


def watch():
    return start_watcher(interval="200ms", patience="1s", preexec_fn=move_to_crowded_cpu)


def is_running(script):
    processes = json.loads(read(f"{STATE}/processes.json") or '{"processes": []}')["processes"]
    return any((marks.get("command") or "").endswith(f" {script}") for _, marks in processes)


def is_spared(job, reason):
    return re.search(rf"\(pid {job.pid}\) alone: .*{reason}", log())


def reach_wages(script, keyboard):
    wait_for("finish.sh alone", lambda: is_running("finish.sh") and not is_running(script))
    keyboard.write(b"\n")
    wait_for("the chain", lambda: (line_of(f"{PYTHON} {script}") or "").endswith("; has started wages.py"))
    keyboard.close()
    wait_for("its end", lambda: not is_running("finish.sh"))


def learn_of_chains():
    month = start(sys.executable, "month.py", "exec")
    wait_for("month.py", lambda: is_running("month.py"))
    month.stdin.write(b"\n")
    reach_wages("month.py", month.stdin)

    its_input, keyboard = os.pipe()
    year = start(sys.executable, "year.py", "leave", str(its_input), pass_fds=[its_input])
    wait_for("finish.sh", lambda: is_running("finish.sh"))
    year.stdin.close()
    reach_wages("year.py", open(keyboard, "wb", buffering=0))


def learn_of_windows():
    windows = [start(sys.executable, script, "window") for script in ["plot.py", "chart.py", "month.py"]]
    for script in ["plot.py", "chart.py", "month.py"]:
        wait_for("a window", lambda: (line_of(f"{PYTHON} {script}") or "").startswith("launches interactive programs"))
    assert run("forget", f"{PYTHON} chart.py") == (0, "", "")
    wait_for("the watcher to follow", lambda: not os.path.exists(f"{STATE}/forgotten.json"))
    for window in windows:
        window.communicate(timeout=30)
    wait_for("their end", lambda: not is_running("chart.py") and not is_running("month.py"))
    assert line_of(f"{PYTHON} chart.py") is None


os.mkdir("ledgers")
for name in ["plot.py", "chart.py", "month.py", "year.py", "wages.py", "ledgers/__main__.py"]:
    write(name, ROLE)
write("finish.sh", FINISH)

try:
    run("protect", "wages.py", "ledgers")
    watcher = watch()
    learn_of_chains()
    learn_of_windows()

    code, printed, said = run("forget", f"{PYTHON} month.py")
    kill(watcher)
    assert (code, printed) == (0, "") and "wages.py" in said, said
    assert line_of(f"{PYTHON} month.py") == "no earlier runs; has started wages.py"

    titled, other = [start("perl", "-e", TITLED, title) for title in ["wages.pl: March", "tiles for wages.pl"]]
    wait_for("the title", lambda: read(f"/proc/{titled.pid}/cmdline").startswith("wages.pl:"))
    assert run("protect", "wages.pl") == (0, "", "")
    spared = {
        titled: "wages.pl, which is protected",
        start(sys.executable, "plot.py"): "launch interactive programs",
        start(sys.executable, "month.py"): "wages.py, which is protected",
        start(sys.executable, "year.py"): "wages.py, which is protected",
        start(sys.executable, "./ledgers//"): "ledgers, which is protected",
    }
    chart = start(sys.executable, "chart.py")
    watch()
    wait_for("each reason", lambda: all(is_spared(job, reason) for job, reason in spared.items()))
    wait_for("the others' demotions", lambda: nice(chart) > START and nice(other) > START)
    assert all(nice(job) == START for job in spared), log()
    assert f"{PYTHON} ledgers (pid" in log()
finally:
    for process in started:
        kill(process)
