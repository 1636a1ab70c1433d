#!/usr/bin/env python3
"""Runs the built program, $PROGRAM, on real processes that compete for one CPU."""
import os
import pty
import re
import signal
import subprocess
import sys
import termios

from support import PROGRAM, START, STATE, do_autogroups_apply, kill, log, read, skip, start_watcher, wait_for, write

if not 0 <= START <= 9:
    skip(f"it needs room for two steps, and was started at nice {START}")

# Each role is this script under another name. All of them end when the test closes their input.
ROLE = """
import os, pty, subprocess, sys, threading, time, window
role = os.path.basename(__file__)[:-3]
lifeline = os.dup(0)
start = lambda other: subprocess.Popen([sys.executable, other + ".py"])

if role == "office":
    for other in ["encoder", "payroll", "map", "menu", "prompt"]:
        start(other)
    for _ in range(1000):
        subprocess.Popen(["cat"])
if role == "branch":
    for other in ["batch", "sibling", "loner"]:
        start(other)
if role == "batch":
    start("export")
if role == "loner":
    os.setsid()
if role == "menu":
    start("viewer")
if role == "prompt" and pty.fork()[0] != 0:
    role = "terminal"
if role in ("map", "viewer"):
    window.open_window()
if role == "encoder":
    for _ in range(500):
        threading.Thread(target=time.sleep, args=[600], daemon=True).start()
    os.setpriority(os.PRIO_PROCESS, threading.enumerate()[-1].native_id, 19)

def end_with_test():
    os.read(lifeline, 1)
    os._exit(0)

threading.Thread(target=end_with_test).start()
with open(role + ".pid", "w") as file:
    file.write(f"{os.getpid()}\\n")
if role not in ("office", "branch", "batch", "terminal", "viewer"):
    os.sched_setaffinity(0, [max(os.sched_getaffinity(0))])
    while True:
        pass
"""
SPARED = {
    "payroll": "which is protected",
    "map": "it's an interactive program",
    "menu": "it's known to launch interactive programs",
    "prompt": "it's in the foreground of a terminal",
}
ROLES = ["office", "outsider", "encoder", "viewer", *SPARED]
BRANCH_ROLES = ["branch", "batch", "export", "sibling", "loner"]


def nice_values(role):
    threads = os.listdir(f"/proc/{int(read(role + '.pid'))}/task")
    return {os.getpriority(os.PRIO_PROCESS, int(thread)) for thread in threads}


def is_explained(role):
    return re.search(rf"Leaving \S+ {role}\.py .* alone: .*{SPARED[role]}", log())


def is_finished():
    values = nice_values("encoder")
    assert 19 in values, "the thread that began at the lowest priority was raised"
    return values == {19} and all(map(is_explained, SPARED))


def protect_while_output_is_stopped():
    _keyboard, screen = pty.openpty()
    termios.tcflow(screen, termios.TCOOFF)  # As Ctrl-S does.
    logged_before = log()
    watcher = start_watcher("--dry-run", under=int(read("encoder.pid")), stdout=screen)
    wait_for("a decision that can't be printed", lambda: log() != logged_before)
    subprocess.run([PROGRAM, "protect", "gnucash"], check=True, timeout=20)
    kill(watcher)


def watch_until(what, is_true, *flags):
    watcher = start_watcher(*flags, under=office.pid, stdout=subprocess.PIPE, text=True)
    logged_before = log()
    wait_for(what, is_true)
    assert start_watcher(under=office.pid).wait(timeout=30) == 1, "two watchers ran"
    watcher.terminate()
    printed, _ = watcher.communicate(timeout=30)
    assert watcher.returncode == -signal.SIGTERM, watcher.returncode
    assert logged_before + printed == log(), printed


def warnings_of(*commands):
    # The shell has the commands among its arguments too, and stays above `protect`.
    shell = ["sh", "-c", '"$@"; exit', "sh", PROGRAM, "protect", *commands]
    done = subprocess.run(shell, check=True, capture_output=True, text=True)
    assert done.stdout == "", done.stdout
    return [line.split()[1] for line in done.stderr.splitlines()]


def kill_watcher_when(top, what, is_true, *flags):
    watcher = start_watcher(*flags, under=top.pid)
    wait_for(what, is_true)
    kill(watcher)


def protect_what_has_ended():
    branch = subprocess.Popen([sys.executable, "branch.py"], stdin=subprocess.PIPE, preexec_fn=os.setpgrp)
    wait_for("the roles to start", lambda: all(read(f"{role}.pid").endswith("\n") for role in BRANCH_ROLES))
    marks = f"{STATE}/processes.json"
    kill_watcher_when(branch, "a look", lambda: "export.py" in read(marks), "--dry-run")
    os.kill(int(read("batch.pid")), signal.SIGKILL)
    assert warnings_of("a-wrapper", "export.py", "menu.py") == ["a-wrapper"]
    subprocess.run([PROGRAM, "unprotect", "export.py"], check=True)
    assert warnings_of("batch.py") == []  # It has ended, but export.py is known to come from it.

    expected = [r"export\.py .* alone: .* batch\.py, which is protected", r"Lowering \S+ sibling\.py"]
    if do_autogroups_apply():
        expected.append(r"loner\.py .* alone: lowering it wouldn't help")
    kill_watcher_when(branch, "each decision", lambda: all(re.search(line, log()) for line in expected))
    assert nice_values("export") == {START}, log()
    assert nice_values("loner") == {START} or not do_autogroups_apply(), log()
    branch.communicate(timeout=30)
    wait_for("export.py's end to bring the warning back", lambda: warnings_of("batch.py") == ["batch.py"])


for role in ROLES + BRANCH_ROLES:
    write(f"{role}.py", ROLE)

subprocess.run([PROGRAM, "protect", "payroll.py"], check=True)
# Each has its own process group, so that it's in the background even if the test is run at a terminal.
office, outsider = [
    subprocess.Popen([sys.executable, script], stdin=subprocess.PIPE, preexec_fn=os.setpgrp)
    for script in ["office.py", "outsider.py"]
]
wait_for("the roles to start", lambda: all(read(f"{role}.pid").endswith("\n") for role in ROLES))

watch_until("a dry run's decision", lambda: "Would lower" in log(), "--dry-run")
assert all(nice_values(role) == ({START, 19} if role == "encoder" else {START}) for role in ROLES)

protect_while_output_is_stopped()

watch_until("the last step", is_finished)
assert all(nice_values(role) == {START} for role in ROLES if role != "encoder"), log()
steps = re.findall(r"Lowering \S+ (\S+) .* to (\d+):", log())
assert steps == [("encoder.py", str(nice)) for nice in [*range(START + 5, 19, 5), 19]], steps

history = subprocess.run([PROGRAM, "history"], check=True, capture_output=True, text=True).stdout
assert "menu.py: launches interactive programs" in history, history

office.communicate(timeout=30)
protect_what_has_ended()
outsider.communicate(timeout=30)
print(log())
