#!/usr/bin/env python3
"""Runs the built program, $PROGRAM, on real sessions that compete for one CPU."""
import atexit
import ctypes
import fcntl
import os
import pty
import signal
import subprocess
import sys
import termios

from support import PROGRAM, START, do_autogroups_apply, log, read, skip, start_watcher, wait_for, write

# It ends with the test, even one that's killed.
BUSY = f"""
import os
os.sched_setaffinity(0, [min(os.sched_getaffinity(0))])
while os.path.exists("/proc/{os.getpid()}"):
    sum(range(100_000))
"""
started = []


def start(*command, **options):
    started.append(subprocess.Popen(command, start_new_session=True, stdin=subprocess.DEVNULL, **options))
    return started[-1]


@atexit.register
def end_all():
    for leader in started:
        if leader.poll() is None:
            os.killpg(leader.pid, signal.SIGKILL)
            leader.wait()


# Without this right, root has to wait 100 ms between changes, as an ordinary user does.
def give_up_sys_admin():
    PR_CAPBSET_DROP, CAP_SYS_ADMIN = 24, 21
    ctypes.CDLL(None).prctl(PR_CAPBSET_DROP, CAP_SYS_ADMIN, 0, 0, 0)


def watch(*flags, **options):
    return start_watcher(*flags, interval="200ms", start_new_session=True, preexec_fn=give_up_sys_admin, **options)


def stop(watcher, sign=signal.SIGTERM):
    watcher.send_signal(sign)
    assert watcher.wait(timeout=30) == -sign, watcher.returncode


def values(leaders):
    return [int(read(f"/proc/{leader.pid}/autogroup").split()[2]) for leader in leaders]


def try_to_set(leader, nice):
    try:
        with open(f"/proc/{leader.pid}/autogroup", "w") as file:
            file.write(str(nice))
        return True
    except BlockingIOError:
        return False


def a_signal_puts_all_back():
    watcher = watch("--sessions", stdout=subprocess.PIPE)
    wait_for("four steps", lambda: min(values(jobs)) > 0)
    wait_for("a hold", lambda: "alone: it has a controlling terminal" in log())
    assert values([rival, at_terminal]) == [0, 0], log()
    stop(watcher)
    assert values(jobs) == [0, 0, 0, 0], log()
    assert watcher.stdout.read().decode() == log()
    assert "with 2 processes, from nice 0 to 5" in log() and "Lowering python" not in log()


def the_next_watcher_puts_them_back():
    watcher = watch("--sessions")
    wait_for("four steps", lambda: min(values(jobs)) > 0)
    stop(watcher, signal.SIGKILL)
    wait_for("a change by hand", lambda: try_to_set(jobs[3], 12))
    left, logged = values(jobs), log()

    watcher = watch("--dry-run")
    wait_for("a dry run's decision", lambda: log() != logged)
    stop(watcher)
    assert values(jobs) == left, log()

    watcher = watch()
    wait_for("the log", lambda: "at nice 12: someone else has changed it" in log())
    assert values(jobs) == [0, 0, 0, 12], log()
    stop(watcher)


def stopped_output_holds_nothing_up():
    _keyboard, screen = pty.openpty()
    termios.tcflow(screen, termios.TCOOFF)  # As Ctrl-S does.
    watcher = watch("--sessions", stdout=screen)
    wait_for("a step", lambda: values(jobs) != [0, 0, 0, 12])
    subprocess.run([PROGRAM, "protect", "work.py"], check=True, timeout=20)
    wait_for("it to be put back", lambda: values(jobs) == [0, 0, 0, 12])
    subprocess.run([PROGRAM, "unprotect", "work.py"], check=True, timeout=20)
    wait_for("another step", lambda: values(jobs) != [0, 0, 0, 12])
    stop(watcher)
    assert values(jobs) == [0, 0, 0, 12], log()


def closed_output_puts_them_back():
    watcher = watch("--sessions", stdout=subprocess.PIPE)
    wait_for("a step", lambda: values(jobs) != [0, 0, 0, 12])
    watcher.stdout.close()
    assert watcher.wait(timeout=60) == -signal.SIGPIPE, watcher.returncode
    assert values(jobs) == [0, 0, 0, 12], log()


if not do_autogroups_apply() or START < 0:
    skip("it needs autogroups to apply, and a priority that isn't raised")

for name, text in [("work.py", BUSY), ("rival.py", BUSY), ("tiles.sh", f"nice -n 19 '{sys.executable}' work.py\ntrue\n")]:
    write(name, text)

rival = start(sys.executable, "rival.py")
jobs = [start("sh", "tiles.sh") for _ in range(4)]
_keyboard, terminal = pty.openpty()
at_terminal = start("sh", "-mc", f"'{sys.executable}' work.py & wait", preexec_fn=lambda: fcntl.ioctl(terminal, termios.TIOCSCTTY, 0))
subprocess.run([PROGRAM, "protect", "rival.py"], check=True)

a_signal_puts_all_back()
the_next_watcher_puts_them_back()
stopped_output_holds_nothing_up()
closed_output_puts_them_back()
print(log())
