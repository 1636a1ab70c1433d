# Sure Enough to Demote
Learns which of your processes are background work, and lowers their priority when the machine is crowded. An ordinary user can't raise a priority again, so it waits until it's sure, goes down in small steps, and explains each decision. It's for Linux, and doesn't need root.

    stet release -o out/sure-enough       # needs a C compiler. Ship the whole of out/

    out/sure-enough protect gnucash payroll.py
    out/sure-enough protected
    out/sure-enough unprotect payroll.py
    out/sure-enough watch --dry-run       # learns and explains, but changes no priority
    out/sure-enough watch                 # runs until you stop it
    out/sure-enough history               # what it has learned about each command

`watch --help` lists the other options. Decisions look like this:

    2027-01-09 10:14:05 Lowering ffmpeg (pid 4569) from nice 0 to 5: other processes waited 7.5s for a CPU in the last 15s. Evidence 101 of 100: 61 for 110s in long bursts, 30 for seldom sleeping, 10 for background work in 2 of 2 recent runs.
    2027-01-09 10:16:40 Leaving qgis (pid 3120) alone: it's an interactive program, or part of one.

They're also kept in ~/.local/state/sure-enough/decisions.log, beside history.json. The protected commands are the lines of ~/.config/sure-enough/protected, and a running watcher follows changes to it. XDG_STATE_HOME and XDG_CONFIG_HOME move these.

## How it decides
It looks every 5 seconds. Each step of 5 in the nice value, down to 19, needs all three of these afresh.

**Contention.** At three looks in a row, other processes of the same or a higher priority waited for a CPU for a tenth of the time, and the job had to wait too.

**100 points of evidence,** and the job is still in a burst. A steady job that it has never seen before gets there in about two minutes.

| Evidence | Points |
|-|-|
| Long bursts | 100 for 3 minutes of them (`--patience`). They fade while the job rests |
| Sleep pattern | Half as much again if it seldom sleeps during those bursts, or half taken off if it often does |
| The command's last five runs | 5 for each that was background work, and -10 for each that wasn't |

**No reason to leave it alone.** It never demotes:
- a protected command, what it starts, or what starts it
- a program that has a window (a connection to X11 or Wayland), or is in the foreground of a terminal
- a shell or a similar launcher, or any command that has ever been seen to launch an interactive program
- another user's process, one that it can't inspect, or one with a raised or real-time priority

## Limits
- Linux only compares nice values within one scheduling group. If `kernel.sched_autogroup_enabled` is 1, or the desktop gives each app its own CPU cgroup, a demoted job only gives way to others in its session or group. For the full effect, have an administrator turn those off.
- It only knows what it sees at a look. It misses a launcher whose child detaches at once, work that's split into very short processes, and a window that's shown over TCP, as by `ssh -X`. Protect any command that you're unsure of.
- The kernel needs CONFIG_SCHED_INFO and CONFIG_UNIX_DIAG. Without them, `watch` stops with an error.

## What's proved
These hold for what the watcher has recorded about a process. Most are claims on `Demotion`, in src/policy.stet, and no priority is changed without one.
- A demotion needs three crowded readings and 100 points.
- Whatever its history, the run itself has been seen busy for at least half of the patience, and is still in a burst.
- The process's name, program and arguments match no protected command, and it isn't marked as a relative of one.
- It isn't marked as interactive or as a launcher, and wasn't found to have a window or to be in a terminal's foreground.
- It's the user's own, and its nice value goes up by 1 to 5.
- A job that meets every condition is judged fit to demote.
- The log is written before a demotion is made, and a dry run changes no priority.

## What's only tested
Everything that makes those records is only tested: reading /proc, finding windows and terminals, adding up the waiting, marking relatives and launchers, and keeping the history. So are the words in the log, the lock that makes `protect` take effect at once, and that every thread is lowered and none is raised. The tests in src/ use a simulated machine, and test/real_processes.py uses real processes on one crowded CPU.

src/kernel.c makes the few system calls that Stet's library doesn't have. It runs outside the limits in package.stet, and the proofs assume that it behaves.

Just before a demotion, the process is read again to check that it's still the one that was judged. Linux can't make that check and the change in one step, so a process that runs another program in the instant between them would still be lowered.
