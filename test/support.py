"""What the real_*.py scripts share. Importing it keeps the program's files in the working folder."""
import atexit
import os
import re
import subprocess
import sys
import time

PROGRAM = os.environ["PROGRAM"]
STATE = "state/sure-enough"
START = os.getpriority(os.PRIO_PROCESS, 0)
PYTHON = os.path.basename(os.path.realpath(sys.executable))

os.environ.update(
    XDG_CONFIG_HOME=os.path.abspath("config"),
    XDG_STATE_HOME=os.path.abspath("state"),
    PYTHONPATH=os.path.dirname(os.path.abspath(__file__)),  # So that jobs can import window.py.
)


def skip(reason):
    with open(os.environ["SKIP_FILE"], "w") as file:
        file.write(reason)
    sys.exit(0)


def read(path):
    return open(path).read() if os.path.exists(path) else ""


def write(path, text):
    with open(path, "w") as file:
        file.write(text)


def log():
    return read(f"{STATE}/decisions.log")


def wait_for(what, is_true):
    deadline = time.monotonic() + 90
    while not is_true():
        assert time.monotonic() < deadline, f"still waiting for {what}:\n{log()}"
        time.sleep(0.05)


def run(*arguments, **options):
    """Runs the program, and returns its exit code, its output and its errors."""
    done = subprocess.run([PROGRAM, *arguments], capture_output=True, text=True, timeout=60, **options)
    return done.returncode, done.stdout, done.stderr


def line_of(command):
    """What `history` says of a command, which is given by its whole name, or None."""
    found = re.search(rf"^{re.escape(command)}: (.*)", run("history")[1], re.MULTILINE)
    return found and found[1]


def nice(job):
    return os.getpriority(os.PRIO_PROCESS, job.pid)


def start_watcher(*flags, interval="300ms", patience="2s", under=os.getpid(), stdout=subprocess.DEVNULL, **options):
    """It's always given --under, so it can't lower anything that the test didn't start."""
    command = [PROGRAM, "watch", "--interval", interval, "--patience", patience, "--under", str(under), *flags]
    watcher = subprocess.Popen(command, stdin=subprocess.DEVNULL, stdout=stdout, **options)
    atexit.register(kill, watcher)
    return watcher


def kill(process):
    process.kill()
    process.wait()


def do_autogroups_apply():
    cgroups = read("/proc/self/cgroup")
    is_real_root = cgroups == "0::/\n" and not os.path.exists("/sys/fs/cgroup/cgroup.type")
    is_in_root = is_real_root or re.search(r":cpu(,cpuacct)?:/$", cgroups, re.MULTILINE)
    return is_in_root and read("/proc/sys/kernel/sched_autogroup_enabled") == "1\n"
