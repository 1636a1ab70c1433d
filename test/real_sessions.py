#!/usr/bin/env python3
"""Runs the built program, $PROGRAM, on real sessions that compete for one CPU.

The watcher is always given --under, so it can't lower a session that this test didn't start.
"""
import atexit
import ctypes
import fcntl
import os
import pty
import re
import signal
import subprocess
import sys
import termios
import time

PROGRAM = os.environ["PROGRAM"]
os.environ.update(XDG_CONFIG_HOME=os.path.abspath("config"), XDG_STATE_HOME=os.path.abspath("state"))
LOG = "state/sure-enough/decisions.log"

# It ends with the test, even one that's killed.
BUSY = f"""
import os
os.sched_setaffinity(0, [min(os.sched_getaffinity(0))])
while os.path.exists("/proc/{os.getpid()}"):
    sum(range(100_000))
"""
started = []


def read(path):
    return open(path).read() if os.path.exists(path) else ""


def do_autogroups_apply():
    cgroups = read("/proc/self/cgroup")
    is_real_root = cgroups == "0::/\n" and not os.path.exists("/sys/fs/cgroup/cgroup.type")
    is_in_root = is_real_root or re.search(r":cpu(,cpuacct)?:/$", cgroups, re.MULTILINE)
    return is_in_root and read("/proc/sys/kernel/sched_autogroup_enabled") == "1\n"


def wait_for(what, is_true):
    deadline = time.monotonic() + 60
    while not is_true():
        assert time.monotonic() < deadline, f"still waiting for {what}:\n{read(LOG)}"
        time.sleep(0.02)


def start(*command, **options):
    started.append(subprocess.Popen(command, start_new_session=True, stdin=subprocess.DEVNULL, **options))
    return started[-1]


@atexit.register
def end_all():
    for leader in started:
        if leader.poll() is None:
            os.killpg(leader.pid, signal.SIGKILL)
            leader.wait()


# Without this right, root has to wait 100 ms between changes, as an ordinary user does.
def give_up_sys_admin():
    PR_CAPBSET_DROP, CAP_SYS_ADMIN = 24, 21
    ctypes.CDLL(None).prctl(PR_CAPBSET_DROP, CAP_SYS_ADMIN, 0, 0, 0)


def watch(*options, stdout=subprocess.DEVNULL):
    command = [PROGRAM, "watch", "--interval", "200ms", "--patience", "2s", "--under", str(os.getpid())]
    return start(*command, *options, stdout=stdout, preexec_fn=give_up_sys_admin)


def stop(watcher, sign=signal.SIGTERM):
    watcher.send_signal(sign)
    assert watcher.wait(timeout=30) == -sign, watcher.returncode


def values(leaders):
    return [int(read(f"/proc/{leader.pid}/autogroup").split()[2]) for leader in leaders]


def try_to_set(leader, nice):
    try:
        with open(f"/proc/{leader.pid}/autogroup", "w") as file:
            file.write(str(nice))
        return True
    except BlockingIOError:
        return False


def a_signal_puts_all_back():
    watcher = watch("--sessions", stdout=subprocess.PIPE)
    wait_for("four steps", lambda: min(values(jobs)) > 0)
    wait_for("a hold", lambda: "alone: it has a controlling terminal" in read(LOG))
    assert values([rival, at_terminal]) == [0, 0], read(LOG)
    stop(watcher)
    assert values(jobs) == [0, 0, 0, 0], read(LOG)
    assert watcher.stdout.read().decode() == read(LOG)
    assert "with 2 processes, from nice 0 to 5" in read(LOG) and "Lowering python" not in read(LOG)


def the_next_watcher_puts_them_back():
    watcher = watch("--sessions")
    wait_for("four steps", lambda: min(values(jobs)) > 0)
    stop(watcher, signal.SIGKILL)
    wait_for("a change by hand", lambda: try_to_set(jobs[3], 12))
    left, logged = values(jobs), read(LOG)

    watcher = watch("--dry-run")
    wait_for("a dry run's decision", lambda: read(LOG) != logged)
    stop(watcher)
    assert values(jobs) == left, read(LOG)

    watcher = watch()
    wait_for("the log", lambda: "at nice 12: someone else has changed it" in read(LOG))
    assert values(jobs) == [0, 0, 0, 12], read(LOG)
    stop(watcher)


def stopped_output_holds_nothing_up():
    _keyboard, screen = pty.openpty()
    termios.tcflow(screen, termios.TCOOFF)  # As Ctrl-S does.
    watcher = watch("--sessions", stdout=screen)
    wait_for("a step", lambda: values(jobs) != [0, 0, 0, 12])
    subprocess.run([PROGRAM, "protect", "work.py"], check=True, timeout=20)
    wait_for("it to be put back", lambda: values(jobs) == [0, 0, 0, 12])
    subprocess.run([PROGRAM, "unprotect", "work.py"], check=True, timeout=20)
    wait_for("another step", lambda: values(jobs) != [0, 0, 0, 12])
    stop(watcher)
    assert values(jobs) == [0, 0, 0, 12], read(LOG)


def closed_output_puts_them_back():
    watcher = watch("--sessions", stdout=subprocess.PIPE)
    wait_for("a step", lambda: values(jobs) != [0, 0, 0, 12])
    watcher.stdout.close()
    assert watcher.wait(timeout=60) == -signal.SIGPIPE, watcher.returncode
    assert values(jobs) == [0, 0, 0, 12], read(LOG)


if not do_autogroups_apply() or os.getpriority(os.PRIO_PROCESS, 0) < 0:
    with open(os.environ["SKIP_FILE"], "w") as skip:
        skip.write("it needs autogroups to apply, and a priority that isn't raised")
    sys.exit(0)

for name, text in [("work.py", BUSY), ("rival.py", BUSY), ("tiles.sh", f"nice -n 19 '{sys.executable}' work.py\ntrue\n")]:
    with open(name, "w") as file:
        file.write(text)

rival = start(sys.executable, "rival.py")
jobs = [start("sh", "tiles.sh") for _ in range(4)]
_keyboard, terminal = pty.openpty()
at_terminal = start("sh", "-mc", f"'{sys.executable}' work.py & wait", preexec_fn=lambda: fcntl.ioctl(terminal, termios.TIOCSCTTY, 0))
subprocess.run([PROGRAM, "protect", "rival.py"], check=True)

a_signal_puts_all_back()
the_next_watcher_puts_them_back()
stopped_output_holds_nothing_up()
closed_output_puts_them_back()
print(read(LOG))
