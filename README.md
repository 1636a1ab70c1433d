# Sure Enough to Demote
Learns which of your processes are background work, and lowers their priority when the machine is crowded. An ordinary user can't raise a process's priority again, so it waits until it's sure, goes down in small steps, and explains each decision. It's for Linux, and doesn't need root.

    stet release -o out/sure-enough       # needs a C compiler. Ship the whole of out/

    out/sure-enough protect gnucash payroll.py
    out/sure-enough protected
    out/sure-enough unprotect payroll.py
    out/sure-enough watch --dry-run       # learns and explains, but changes no priority
    out/sure-enough watch                 # runs until you stop it
    out/sure-enough watch --sessions      # may also lower a job's whole session, and puts it back
    out/sure-enough history               # what it has learned about each command
    out/sure-enough forget "python3.11 encode.py"   # learns about that command afresh

`watch --help` lists the other options. Decisions look like this:

    2027-01-09 10:14:05 Lowering ffmpeg (pid 4569) from nice 0 to 5: other processes waited 7.5s for a CPU in the last 15s. Evidence 101 of 100: 61 for 110s in long bursts, 30 for seldom sleeping, 10 for background work in 2 of 2 recent runs.
    2027-01-09 10:16:40 Leaving qgis (pid 3120) alone: it's an interactive program, or part of one.

They're also kept in ~/.local/state/sure-enough/decisions.log, beside history.json and processes.json. That one has why each running process is left alone and which commands started it, so that a restart forgets neither. While a session is lowered, sessions.json has what it goes back to, and forgotten.json has what a watcher has yet to take out of the history after a `forget`. The protected commands are the lines of ~/.config/sure-enough/protected, and a running watcher follows changes to it. XDG_STATE_HOME and XDG_CONFIG_HOME move these.

## How it decides
It looks every 5 seconds. Each step of 5 in the nice value, down to 19, needs all three of these afresh.

**Contention.** At three looks in a row, other processes of the same or a higher priority waited for a CPU for a tenth of the time, and the job had to wait too. Only those in the job's scheduling group count, since Linux compares its nice value with no others. That's its CPU cgroup or, where autogroups apply, its session's autogroup.

**100 points of evidence,** and the job is still in a burst. A steady job that it has never seen before gets there in about two minutes.

| Evidence | Points |
|-|-|
| Long bursts | 100 for 3 minutes of them (`--patience`). They fade while the job rests |
| Sleep pattern | Half as much again if it seldom sleeps during those bursts, or half taken off if it often does |
| The command's last five runs | 5 for each that was background work, and -10 for each that wasn't |

**No reason to leave it alone.** It never demotes:
- a protected command, what it starts, or any command that it has seen lead to one, by any chain of starts and execs, whatever you've had forgotten while that one was protected
- a program that has a window (a connection to X11 or Wayland), or is in the foreground of a terminal
- a shell or a similar launcher, or any command that has been seen with a window or to launch an interactive program, unless you've since had it forgotten
- another user's process, one that it can't inspect, or one with a raised or real-time priority

## Forgetting a command
`forget` takes one name, whole and exactly as `history` shows it. Put `--` before one that begins with a dash. Its line leaves the history at once, and its next run is judged and learned like a new command's first. A running watcher follows at its next look. The protected list and the log stay as they are.

But `forget` keeps that the command has started any command that's on the protected list at that moment, since that one would inherit the next run's demotion. It names those on standard error and still exits with 0, and the line stays, with no earlier runs. To forget that too, unprotect the other command first. If the list can't be read, it exits with 1 and changes nothing.

A run that's still going keeps its own reasons to be left alone, and isn't counted when it ends. What it had already been seen to launch doesn't bring the line back, and nor does a window that it has open. But a window that it's seen to open afterwards does, and so does another interactive or protected program that it launches.

## Whole sessions
If `kernel.sched_autogroup_enabled` is 1, Linux shares the CPU out between sessions first, so a job's own nice value does nothing for the programs in other sessions. `watch --sessions` can lower the session itself, which an ordinary user may also undo. It never changes a cgroup.

The job needs a session of its own, with no terminal. Start it with `setsid`, and put several commands in a script file and not in `sh -c`:

    setsid -f sh tiles.sh </dev/null >tiles.log 2>&1

`cat /proc/PID/autogroup` shows its session and that session's nice value. The log has lines like these:

    2027-01-09 10:14:05 Lowering the session of python3.11 work.py (pid 4570), with 2 processes, from nice 0 to 5: processes outside it waited 7.5s for a CPU in the last 15s. Evidence 104 of 100: 69 for 125s in long bursts, 34 for seldom sleeping, 0 for no earlier runs.
    2027-01-09 10:31:20 Put the session of python3.11 work.py (pid 4570) back from nice 5 to 0: nothing in it has been busy for three looks.

**A step** adds 5 to the session's value, up to 19, and leaves its processes' own values alone. It needs all three of these afresh.
- At three looks in a row, threads outside the session waited for a tenth of the time, and a convincing job in it had to wait too. Those in a session with a higher nice value don't count, and those in no autogroup count as at 0.
- Every process in it that's busy has 100 points. Resting and newly seen ones go along with them.
- Nothing holds it back. Any process in it does that has one of the reasons above to be left alone, or is outside `--under`, though being at nice 19 or merely being a shell that's running a script file doesn't count. So does a controlling terminal, a negative or unreadable value, or the watcher being in it.

A job takes no step of its own while its session could take one, or lacks only the others' evidence.

**It's put back** in one move, to its value before the first step:
- at the first look that finds it held back, or that fails. **Until then, a newcomer to a lowered session shares its priority,** even if it's protected or has a window
- once nothing in it has been busy for three looks in a row
- when SIGINT, SIGTERM, SIGHUP, SIGQUIT, SIGXCPU or a closed output stops the watcher. That takes 100 ms for each session, since Linux allows no more
- after any other end, such as `kill -9` or a second Ctrl-C, when the next watcher starts, with or without `--sessions`. A dry run leaves that to the next real one

If someone else has changed the value, it's left as it is, and any later step starts from there.

## Limits
- It never sees a wrapper script that goes straight to `exec`, so protecting that name does nothing. Protect the name that `watch --dry-run` or `history` shows, or just the script in it, which outlasts an upgrade of the interpreter.
- A program may replace its arguments with a title of its own, which `ps` shows as its first argument. For protection, a running process also goes by that title's first word, less any folder and a final colon, so `npm` covers "npm run payroll", and `payroll.pl` covers "payroll.pl: March". A title that doesn't begin with the name, as a word of its own, may hide it.
- `protect` warns of a command that matches none of your running processes, nothing that one of them is known to come from, and no name in the history, and protects it all the same. To check a name, run `protect` with it again while the job is running. It doesn't read your scripts, so it also warns of a good name that it hasn't seen yet, and it's silent if something else goes by the name, such as an editor that has the wrapper open.
- Protecting a command also covers what it was seen to leave running. But a command that has ended is only matched by the name that the log would give it: the whole of `python3.11 payroll.py`, its program or its script. So are the names in the history. Other arguments aren't kept, so they can't be matched there.
- A command's first run can be demoted before it opens a window or starts an interactive or a protected program, which then inherits that.
- Only protection follows a whole chain of starts. A command isn't learned as a launcher if it, and all that it was seen to start or turn into, have ended before their descendant's window is seen.
- A restart keeps what finished looks had found, apart from the evidence and the readings. It can't know what happened while it was stopped.
- On a text console, a foreground job only counts as one if it has the terminal open.
- If `kernel.sched_autogroup_enabled` is 1, or the desktop gives each app its own CPU cgroup, a job that only crowds other sessions or apps is left alone, and the log says that lowering it wouldn't help. `--sessions` helps with a job in a session of its own, but not with one in a CPU cgroup. For the full effect, have an administrator turn those off.
- With `--sessions`, the watcher keeps looking while its output is stopped, as by Ctrl-S. But it puts nothing back while it's suspended itself, waiting for a lock that another program keeps, or reporting a failure to a stopped terminal. A process that /proc hides can't hold its session back.
- A job whose scheduling group can't be found out is left alone. Finding it takes CONFIG_CGROUPS, and version 2 of cgroups has to be mounted at /sys/fs/cgroup or /sys/fs/cgroup/unified, if it's in use.
- It only knows what it sees at a look. It misses a launcher whose child detaches at once, and work that's split into very short processes. Protect any command that you're unsure of.
- The kernel needs CONFIG_SCHED_INFO and CONFIG_UNIX_DIAG. Without them, `watch` stops with an error.

## What's proved
The proofs start from what a look returned, and from the protected list, the history, forgotten.json, processes.json and sessions.json as they were loaded. They end at the calls that write the log and set a priority. They don't rule out a panic, which stops the watcher. `stet prove --list-claims` prints the claims.

**The proofs know a command only by the names that a look finds for it.** Those aren't always what you typed. A program whose title doesn't begin with its name may not match the name that you protected. A running program whose file is renamed counts as another command, so its history no longer spares it. Each process counts as a run, even if it's only a worker. REVIEWS.md has examples.

**Contention and evidence** (src/policy.stet, contention.stet, evidence.stet and tracker.stet)
- No process's own priority is changed without three crowded readings in a row and 100 points, counted as in the table above.
- A reading adds up the waiting of just those threads of other processes that have the same or a higher priority, and were in the job's scheduling group at both looks. It's crowded if that's a tenth of the time, and the job itself waited for a fiftieth.
- A job whose group isn't known is never demoted.
- Whatever its history, the job is still in a burst, and has bursts of its own for half of the patience.
- Bursts grow by no more than the time between looks. A new process, a reused pid and a process that runs another program all start with no evidence and no readings.
- A demotion spends that job's bursts and every job's readings, even if the system refuses it. There's at most one at a look.

**Who's left alone** (src/family.stet, tracker.stet and watcher.stet)
- A job is judged on the look and the protected list that were just read, and on the history as that look left it.
- It isn't demoted if it, or any of its ancestors or descendants in that look, matches a protected command. That covers a command of several words, and a name that the kernel cut short.
- Nor is it if it comes from a command whose name matches a protected one, even one that ended before it was protected. A job has the names of all that it was seen to run or to be below, and all that those had.
- Nor is it if it has a window, is in a terminal's foreground, has a descendant with a window, is a helper of a program with one, or is on the built-in list of shells and launchers.
- A process is *marked* as interactive, as a launcher or as a relative of a protected command exactly when NOTES.md says so. It keeps a mark for as long as each look finds it. A marked job isn't demoted, unless the mark is for a command that has since been unprotected.
- A look that doesn't fail leaves every job's marks saved, apart from those of the kernel's threads, and no record of a process that has ended. Saving is tried before anything is printed. A process that's new to the watcher gets back all the marks that were loaded for it, and no evidence or readings.
- A command goes into the history as a launcher if it's seen with a window, or was seen to start or exec a process that's marked as interactive or as a launcher. Nothing else puts it there. "Forgetting" below has the exceptions to this line and the next.
- At each look, a process comes from the user's commands that are above it, from all that those came from, and from the command that it has just left by an exec. When one matches a protected command, all that it comes from go into the history as having started that. That these steps add up to a whole chain, and through a restart, is only tested.
- A launcher's entry stays until the command is forgotten. A starter's stays whatever is forgotten, unless the other command is off the protected list at that `forget`. A command that has either isn't demoted, though the second kind only counts while the other command is protected.

**Forgetting** (src/forgetting.stet, history.stet, job.stet, tracker.stet and watcher.stet)
- `forget` only succeeds once it has added one command to forgotten.json, and kept those that were there. That command has the name that was given, or is shown by it. The starts that it adds to be taken away are just those of commands that the protected list lacked, as read under its lock.
- Before each look, the commands in that file leave the history that the watcher judges by, apart from their having started what was protected, which is all kept. That changes no other command's entry there. The file is only cleared once processes.json has been saved, and a history without what was forgotten. The rest of what's saved then is only tested.
- No process loses a reason of its own to be left alone, or what it comes from. A running watcher only has one keep quiet about a start that the `forget` takes away.
- If a running watcher had seen a process run the command, it notes that this run isn't to be counted. That it still isn't when it ends is only tested.
- A process that a running watcher already knew to be interactive, a launcher or protected doesn't make the forgotten command that started it a launcher again. A running watcher also notes that a window which the command had at the latest look doesn't count. That this lasts while it's open is only tested.

**It isn't proved that a new run is free of the earlier ones.** Workers that an earlier run starts after `forget` count as new runs. And a helper that it left behind brings the line back if that later opens a window, or is protected.

**The demotion** (src/watcher.stet and priority.stet)
- The line that's logged just before it is that demotion's explanation, and a dry run changes no priority.
- The protected list's lock is held from reading the list until the demotion is made, and never while printing.
- The process is first read again. It has to be the same one, the user's own, running the same program in the same group, and still not protected, in use or at a special priority.
- Each thread that's lowered is one of that process's, and its nice value goes up by 1 to 5 from what was just read. If the demotion succeeds, no thread that was found has been left out.
- If any job within `--under` meets every condition and isn't waiting for its session's step, a look that doesn't fail acts on it or on one that's at least as convincing. A reason that's found for leaving a job alone agrees with what's known of that job.

**Sessions** (src/sessions.stet, ledger.stet, autogroup.stet, contention.stet and watcher.stet)
- No session is lowered without `--sessions`, and a dry run changes none. A look lowers at most one session or one process, and not both.
- A step is judged on every process that the look found in the session. It needs the three things under "Whole sessions", and adds 5, up to 19. All of those processes are the user's own, and none is protected, has a window or is marked as interactive or as a launcher of what is.
- A session's reading adds up the waiting of just the threads outside it whose session has the same or a higher priority.
- A step is explained in the log first, is made while the protected list's lock is held, and spends the bursts of every job in the session and everyone's readings.
- Before the system is asked for a step, the session's original value has been saved, with both of the values that it could be left at.
- A look marks a lowered session to be put back if anything in it is protected or in use, or if anything else holds it back. Putting back each one that's marked is tried before that look writes to the log, and it stays marked if that fails.
- Putting a session back only asks for its original value, and only from a value that's recorded as the watcher's.

## What's only tested
- Reading /proc and the clock, and finding windows, terminals, sessions and scheduling groups. Cgroups that divide processes are only tried on the simulated machine.
- Turning threads' counters into time spent working, and waiting at each priority. Only some limits on that are proved, such as that a process that slept throughout did neither.
- Working out a process's command from its arguments, and that slashes at the end of one make no difference. The claims about the history and about running another program use that same code.
- That a protected command of several words matches an argument that has spaces, and finding the name in a title, which the claims take as the code does.
- Matching the name of a command that has ended, which the claims take as the code does, and the warning that `protect` gives.
- That a restart loads the marks that were saved, and drops them after a reboot, and that an uneventful look writes nothing.
- That a session is put back when it's idle, when a look fails, when the watcher stops and after a kill, but not after a reboot. So are finding a process to change it through, and trying again when the system refuses.
- Telling whether a shell is running a script file, which the claims take as the code does. That every session with a convincing job is judged, so that it gets its step and its jobs wait for that.
- That what's forgotten stays forgotten through a restart or a kill, that `forget` works with no watcher running, that a process that was already seen doesn't bring back a start that was taken away, and that later runs and other commands are learned as usual. So are what `history` shows meanwhile, what `forget` says that it kept, and that a `forget` that fails changes nothing.
- Reading and writing the files, that a finished run reaches the history, and that a command stays protected while an editor saves the list.
- The words of each explanation, whether other groups were crowded, and how often a job that's left alone is mentioned.
- That the locks keep others out, so that `protect` takes effect at once, no `forget` is lost and only one watcher runs.
- That a logged line survives a power cut. It may not if an earlier line could be neither synced nor cut off again.

The tests in src/ use a simulated machine, whose disk also fails. test/real_processes.py, test/real_sessions.py, test/real_forget.py and test/real_spared.py use real processes on one crowded CPU. test/kernel_calls.stet checks that src/kernel.c refuses to raise a thread, to lower another process's, or to change a session that isn't as expected.

src/kernel.c makes the few system calls that Stet's library doesn't have. It runs outside the limits in package.stet, and the proofs assume that it behaves.

Linux can't read a process again and change its priority in one step, so one that runs another program in the instant between them would still be lowered. Its relatives aren't read again, so one that appears after the look is missed. In the same way, a change that someone else makes to a session in the instant before the watcher's is lost, and a process that begins a new session in that instant takes the change with it.
