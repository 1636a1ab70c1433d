# Sure Enough to Demote
This program keeps a shared, aging Linux computer responsive. It learns which of your processes are background work, such as encoding a video or rendering maps, and lowers their priority when they keep other programs waiting. An ordinary user can't raise a process's priority again, so it waits until it's sure, goes down in small steps, and explains each decision. It doesn't need root.

## Try it
To build it, you need Stet and a C compiler. The build also runs the proofs and the tests, so it can take a few minutes. If you move the program, move the whole of out/.

    stet release -o out/sure-enough

Then paste these lines into a terminal. They start two busy programs on one CPU, protect one, and watch the other for 15 seconds, with far less patience than usual. The program's files go in a temporary folder, so the trial leaves your own history alone.

    export XDG_STATE_HOME=$(mktemp -d) XDG_CONFIG_HOME=$(mktemp -d)
    taskset -c 0 sha256sum /dev/zero & rival=$!
    taskset -c 0 md5sum /dev/zero & job=$!
    out/sure-enough protect sha256sum
    out/sure-enough watch --interval 1s --patience 10s --under $job & watcher=$!
    sleep 12; kill $job $rival
    sleep 3; kill $watcher
    out/sure-enough history | grep md5sum
    unset XDG_STATE_HOME XDG_CONFIG_HOME

After about eight seconds, the watcher prints its decision. The last line is what `history` has learned from that run. Your numbers will differ a little.

    2027-01-09 10:14:05 Lowering md5sum (pid 4569) from nice 0 to 5: other processes waited 1.5s for a CPU in the last 3s. Evidence 105 of 100: 70 for 7s in long bursts, 35 for seldom sleeping, 0 for no earlier runs.
    md5sum: background work in 1 of 1 recent run

## Everyday use
Protect whatever must never be slowed down, and then leave `out/sure-enough watch` running. It's worth starting with a dry run, and reading the first part of [Limits](#limits).

| Command | What it does |
|-|-|
| `watch` | Watches your processes until you stop it. `watch --help` lists its options. |
| `watch --dry-run` | Learns and explains as usual, but changes no priority. |
| `watch --sessions` | May also lower a job's whole session, and puts it back afterwards. |
| `protect NAME...` | Never demotes those commands, or what they start. |
| `unprotect NAME` | Takes a command off that list. |
| `protected` | Prints that list. |
| `history` | Prints what it has learned about each command. |
| `forget NAME` | Learns about a command in the history afresh. |

A command's name is its program's file name, followed by the script's if the program is a well-known interpreter, as in `python3.11 payroll.py`. It's best to protect just the script, as in `protect payroll.py`, since that outlasts an upgrade of the interpreter.

`protect` warns you if nothing that's running, nothing that those come from and nothing in the history goes by the name, and protects it all the same. To check a name, run `protect` again while the job is running. It doesn't read your scripts, so it also warns of a good name that it hasn't seen yet, and it's silent if something else goes by the name, such as an editor that has the script open.

The protected commands are the lines of ~/.config/sure-enough/protected, which you may edit while a watcher runs. The other files are in ~/.local/state/sure-enough. XDG_CONFIG_HOME and XDG_STATE_HOME move the two folders.

| File | What it has |
|-|-|
| decisions.log | Every decision that a watcher has made. |
| history.json | What has been learned about each command. |
| processes.json | Why each running process is left alone and what started it, so that a restart keeps that. |
| sessions.json | The value that each lowered session goes back to. |
| forgotten.json | What a watcher has yet to take out of the history after a `forget`. |

The exit code is 2 for a wrong command line, and 1 for almost any other failure.

## How it decides
The watcher looks at the processes every 5 seconds. A step adds 5 to a job's nice value, up to 19, and each step needs all three of these afresh.

**The machine is crowded.** At three looks in a row, other processes of the same or a higher priority waited for a CPU for a tenth of the time, and the job had to wait too. Only those in the job's scheduling group count, since Linux compares its nice value with no others. That group is its CPU cgroup or, where autogroups apply, its session.

**There are 100 points of evidence,** and the job is still in a burst of work. A steady job that it has never seen before gets there in about two minutes.

| Evidence | Points |
|-|-|
| Long bursts | 100 for 3 minutes of them (`--patience`). They fade while the job rests |
| Sleep pattern | Half as much again if it seldom sleeps during those bursts, or half taken off if it often does |
| The command's last five runs | 5 for each that was background work, and -10 for each that wasn't |

**There's no reason to leave it alone.** Within the limits below, it never demotes:
- a protected command or what it starts, even after that command has ended
- a command that it has seen lead to a protected one, by any chain of starts and execs
- a program that has a window (a connection to X11 or Wayland), or is in the foreground of a terminal
- a *launcher*, which is a shell or a similar program, or any command that has been seen with a window or to start an interactive program
- another user's process, one that it can't inspect, or one with a raised or real-time priority

## Forgetting a command
`forget` takes one name, whole and exactly as `history` shows it, as in `forget "python3.11 encode.py"`. Put `--` before a name that begins with a dash. The command's line leaves the history at once, and its next run is judged like a new command's first. A running watcher follows at its next look.

But `forget` keeps that the command has started any command that's on the protected list at that moment, since that one would inherit the next run's demotion. It names those on standard error and still exits with 0, and the line stays, with no earlier runs. To forget that too, unprotect the other command first. If the list can't be read, it exits with 1 and changes nothing.

A run that's still going keeps its own reasons to be left alone, and isn't counted when it ends. The interactive or protected programs that it had already launched don't bring the line back, and nor does a window that it has open. But a window that it opens afterwards does, and so does another such program that it launches.

## Whole sessions
If `kernel.sched_autogroup_enabled` is 1, Linux shares the CPU out between sessions first, so a job's own nice value does nothing for the programs in other sessions. `watch --sessions` can lower the session itself, which an ordinary user may also undo. It never changes a cgroup.

The job needs a session of its own, with no terminal. Start it with `setsid`, and put several commands in a script file and not in `sh -c`:

    setsid -f sh tiles.sh </dev/null >tiles.log 2>&1

`cat /proc/PID/autogroup` shows its session and that session's nice value. The log has lines like these:

    2027-01-09 10:14:05 Lowering the session of python3.11 work.py (pid 4570), with 2 processes, from nice 0 to 5: processes outside it waited 7.5s for a CPU in the last 15s. Evidence 104 of 100: 69 for 125s in long bursts, 34 for seldom sleeping, 0 for no earlier runs.
    2027-01-09 10:31:20 Put the session of python3.11 work.py (pid 4570) back from nice 5 to 0: nothing in it has been busy for three looks.

**A step** adds 5 to the session's value, up to 19, and leaves its processes' own values alone. It needs all three of these afresh.
- At three looks in a row, threads outside the session waited for a tenth of the time, and a convincing job in it had to wait too. Those in a session with a higher nice value don't count, and those in no autogroup count as at 0.
- Every process in it that's busy has 100 points. Resting and newly seen ones go along with them.
- Nothing holds it back. A process holds it back by having one of the reasons above to be left alone, or by being outside `--under`, but not by being at nice 19 or merely a shell that's running a script file. A controlling terminal, a negative or unreadable value, or the watcher being in the session holds it back too.

A job takes no step of its own while its session could take one, or lacks only the others' evidence.

**The session is put back** in one move, to its value before the first step:
- at the first look that finds it held back, or that fails
- once nothing in it has been busy for three looks in a row
- when SIGINT, SIGTERM, SIGHUP, SIGQUIT, SIGXCPU or a closed output stops the watcher. That takes 100 ms for each session, since Linux allows no more
- after any other end, such as `kill -9` or a second Ctrl-C, when the next watcher starts, with or without `--sessions`. A dry run leaves that to the next real one

If someone else has changed the value, it's left as it is, and any later step starts from there.

## Limits
### A protected command can be lowered
A process inherits its parent's priority, so a protected command is also slowed down if the command that starts it has been lowered.

| When | What you can do |
|-|-|
| A command works for a long time before it starts the protected one, and hasn't yet been seen to do that. A start that ended before you ran `protect` doesn't count, even if the starter is still running. | Protect the starter too. |
| You change a protected command's spelling, as from `python3.11 payroll.py` to `payroll.py`. Its starters are only known by the old one, and `forget` goes by that too. | Keep both spellings on the list. |
| You protect a wrapper script that goes straight to `exec`, which is never seen. | Protect the name that `watch --dry-run` or `history` shows. |
| The same file is run by another name, as through a link or by `python3 -m payroll`. | Protect each of those names. |
| You protect `python3 batch.py`, which the log calls `python3.11 batch.py`, and it ends before the next look. What it left running isn't covered, since an ended command only goes by the log's name, its program and its script. | Protect just the script. |
| Its file name isn't UTF-8. `protect` accepts the name with a warning, but it never matches. | Rename the file. |
| It replaces its arguments with a title that doesn't begin with its name, as when payroll.pl becomes "Wages: March". | Keep its name on the list, and add the title's first word from `ps x`, less any folder and a final colon: `protect Wages`. |
| It joins a lowered session, or is protected while it's in one. It shares that priority until the next look, which doesn't come while the watcher is suspended or after `kill -9`. So does a window. | Resume the watcher, or start another. |

### A program with a window can be lowered
In each of these cases, protect the command that does the long work, unless the line gives another way.
- A command's first run can be lowered before it opens a window or starts an interactive program. So can a running launcher once you forget it, and `forget` doesn't warn that one is running. Wait for it to end first.
- A launcher counts as a new command under a new version of its interpreter, or if its file is renamed while it runs, as by an upgrade that keeps a backup.
- A Java program that's run with `-cp ""` or an `@file` is named after its first argument, so it's a new command whenever that changes. Put its class on the command line, after a `-cp` that isn't empty, or else protect `java`.
- A command isn't learned as a launcher if it opens its window by `setsid -f`, or if the window's program can't be inspected, as when that guards passwords. Nor is it if it, and all that it was seen to start or turn into, have ended before the window is seen.
- Starting a known launcher doesn't make a command one, until that launcher is seen to open a window for it.
- A windowed program's busy helper can be lowered if it's another executable, as some browsers' renderers are. Protect the windowed program.
- A Wayland connection only counts as a window if its socket's name begins with `wayland-`.
- A job that a foreground script runs under `timeout` isn't in the terminal's foreground. Use `timeout --foreground`. On a text console, a foreground job also has to have the terminal open.

Linux can't check a process and change its priority in one step. So a process that runs another program in the instant between them is still lowered, and a relative that appears after the look is missed. In the same way, someone else's change to a session in that instant is lost, and a process that begins a new session just then takes the change with it.

### Other limits
- If autogroups are on, or the desktop gives each app its own CPU cgroup, a job that only crowds other sessions or apps is left alone, and the log says that lowering it wouldn't help. `--sessions` helps with a session, but not with a CPU cgroup. For the full effect, have an administrator turn those off.
- It only knows what it sees at a look, and nothing of what happened while it was stopped. It misses work that's split into short-lived processes or threads, and such a run may count as not being background work. A restart also drops the evidence gathered so far.
- It doesn't know which CPU a process waits for. A job whose threads have a CPU to themselves can be lowered because others crowd a different one.
- A script that execs another with the same file name, as a/run.py might b/run.py, hands its evidence on.
- Each worker process counts as a run of its command, even one that a forgotten run starts later. A helper that a forgotten run left behind also brings its line back, if that later launches a window or is protected.
- A script that runs `forget` on a protected command's name can be taken to have started that command, and so gain a line in the history.
- A private argument can be saved and printed as part of a name. That happens to the Java programs above, and to the value of an interpreter's option that src/script.stet doesn't list, as in `node --redirect-warnings private.txt x.js`.
- The protected list can't be a link to another folder, which fails with "access is denied". Link its whole folder instead.
- If you remove the state folder while a watcher runs, a second one can start, and a job can take two steps on the same evidence. Stop the watcher first.
- `history` and `protected` exit with 101 if their output can't be written, as on a full disk.
- With `--sessions`, the watcher keeps looking while its output is stopped, as by Ctrl-S. But it puts nothing back while it's waiting for a lock that another program keeps, or reporting a failure to a stopped terminal. A process that /proc hides can't hold its session back.
- A job whose scheduling group can't be found out is left alone. Finding it takes CONFIG_CGROUPS, and version 2 of cgroups has to be mounted at /sys/fs/cgroup or /sys/fs/cgroup/unified, if it's in use.
- The kernel needs CONFIG_SCHED_INFO and CONFIG_UNIX_DIAG. Without them, `watch` stops with an error.

## What's proved
Stet's compiler proves these for every input. They take each look, the names that it finds and the files that were loaded as given, so the limits above still apply. They don't rule out a crash, and they assume that src/kernel.c, which makes the system calls, behaves. `stet prove --list-claims` prints the exact claims.
- **No process is lowered without cause.** It takes three crowded looks in the job's own scheduling group, and 100 points. However bad its history, that very run has to be in a burst, and to have had bursts for half of the patience.
- **Each step needs new evidence.** It uses up the job's bursts and everyone's crowded looks, and a look takes at most one step. A new process starts with no bursts, even if its pid is reused. So does one whose program or command's name changes, which leaves out two scripts that have one file name.
- **A protected command isn't lowered,** and nor is a process that the look finds above or below it, or one that was seen to come from it. A command that the history has as its starter isn't either, unless you forgot that while the other was off the list.
- **A program that's in use isn't lowered.** That covers one that has a window, is above one or is in a terminal's foreground, and the well-known shells. A command of yours that's seen with a window, or above one, goes into the history as a launcher, unless you forgot just that. It's then left alone until you forget it.
- **A process stays known as interactive, a launcher or a protected command's relative** for as long as each look finds it. Each look that doesn't fail saves that, and `forget` doesn't take it away.
- **Only your own processes are lowered, by at most 5 at a time.** The process is checked again just before, and the explanation is logged first. A dry run changes no priority.
- **It does act.** If a job meets every condition and isn't waiting for its session's step, a look that doesn't fail acts on that job, or on one that's at least as convincing.
- **What you forget has left the history before the next look,** apart from its starts of protected commands, and taking it out changes no other command's entry.
- **A session is only lowered with `--sessions`,** on the three conditions above, and after its original value has been saved. A look that finds it held back tries to put it back, and only ever to that value.

## What's only tested
- It's only tested that the program reads the machine rightly: its processes, windows, terminals, sessions and scheduling groups, and the time that threads work and wait.
- So is how a command gets its name, how a title, an argument with spaces or an ended command is matched, and whether a shell is running a script file.
- So is following a whole chain of starts and execs to a protected command, and recording a finished run.
- So is reading and writing the files, and what outlasts a restart, a kill or a reboot. A logged line survives a power cut, unless an earlier one could be neither synced nor cut off again.
- So is the rest of `forget`: that it lasts, that a run that's still going isn't counted, and that one that fails changes nothing.
- So is that each session that deserves a step gets one, and that it's put back when it's idle, when a look fails, when the watcher stops and after a kill.
- So are the words of the log and the warnings, and the locks that make `protect` take effect at once and keep a second watcher out.

## Working on it
`stet prove --thorough` and `stet test --thorough --scripts` run the proofs and the tests. NOTES.md has the rules that a change has to keep.

Start with `Watcher.take_turn` in src/watcher.stet, which shows the order of a look. src/tracker.stet and src/family.stet work out what's known of each process, which src/marks.stet describes. src/policy.stet and src/sessions.stet say what may be lowered, and src/choice.stet picks the step.

The tests in src/watching/ run the whole watcher on the simulated machine in src/watcher.fakes, with a file for each subject. The scripts in test/ use real processes, with a stand-in for a window. Cgroups that divide processes are only tried on the simulated machine.
