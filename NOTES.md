# Notes

## Open questions
The spec is a short brief. Where it's silent, the program takes the side that demotes less, since a process's demotion can't be undone. No question is open.

## Rules that must always hold
README.md's limits give the known cases in which the program falls short of these.

1. Nothing is demoted unless the machine was measured to be crowded, and there's enough evidence that it's background work. Past history alone is never enough, and waiting outside a process's scheduling group never lowers its own priority.
2. A command that I've protected is never touched, even with a final slash or a title that begins with its name, and nor is anything that it was seen to start. A command that was seen to lead to it isn't demoted while it stays on my list, whatever I forget.
3. A program that I'm using, or one that's known to launch such programs, is left alone. So are the later runs of a command that has been seen with a window, unless I've had it forgotten.
4. Priority goes down one step at a time, and only for my own processes. A process's own priority never goes up.
5. A newcomer to a lowered session shares its priority until the next look, which is the one exception to rules 2 to 4. While the watcher runs, no session that it lowered stays lowered past a look that finds something protected or in use in it.
6. Every session that it lowers is put back to just what it was, even after `kill -9`, unless someone else has changed it.
7. Every demotion is explained in writing before it's made, and a dry run makes none.
8. Restarting the watcher never exposes a process that it knew to leave alone.
9. Once `forget` has succeeded, a new run of that command isn't judged by what was forgotten, and nothing changes in what `history` shows of another.

## Other rules
### Contention and evidence
- Background jobs that only crowd each other count as contention. One job whose threads only crowd each other doesn't. The job itself has to have waited for a fiftieth of the time.
- A process has the priority of its most favored thread. Waiting is counted thread by thread, so a job whose busy threads have a lower priority than its resting ones isn't demoted. An idle (SCHED_IDLE) thread's waiting never counts.
- A process is busy at a look if its work, plus the waiting of the thread that waited longest, fills three quarters of the time. It also is if one thread never slept.
- A process that runs another executable starts with no evidence, even if the two have the same file name.
- A run goes into the history when it's seen to end, if it was watched for half of the patience. It was background work if it was busy for three quarters of that time and never interactive.
- A look's step is for the most convincing job or its session, and contention is then measured again for all jobs and sessions. A demotion covers all of a process's threads, but not the children that it already has.
- Cgroups that the CPU controller doesn't reach don't divide processes, and autogroups only apply in the root CPU cgroup. A process's group is unknown if its threads are in different ones. Its waiting counts for nobody while its group is unknown, or at the look after it has moved.

### Protection
- A protected command is matched without its folder, against a process's name, its program, each of its arguments and the first word of its title, less any folder and a final colon. If it has several words, all have to match, and each may then be any word of the title, or of an argument that has spaces, with or without quotes.
- Slashes at the end of a process's argument make no difference to its name either. `protect` refuses a command that ends in one.
- Protection covers a command's descendants for life, and what they start later, even if it's only protected once it has ended or run another program. It covers every process that one of those has been seen below, but not that one's other children.
- A command has started whatever comes from it by a chain that was seen, even if it had ended by then. An exec counts, here and for launchers, even if one watcher saw the process before it and the next one after.
- When a command leaves the protected list, contention is measured again for all jobs. So it's still safe if an editor takes less than two intervals to save the list.
- `protect` warns on standard error, once for each command that it's given, whether that's new or already listed. Its own process and those above it don't count as running, though what those came from does count. If the history, processes.json or /proc can't be read, that counts as having no matches, and the exit code is still 0.

### Windows and launchers
- Any TCP connection to a port from 6000 to 6063 counts as a window, since those are X11's.
- A process is interactive for life once it has had a window, or has slept in a terminal's foreground with no child to wait for. So is a descendant of a windowed program that runs the same executable, such as a browser's tab. Only a window makes its own command a launcher.
- Every process that an interactive one has been seen below is a launcher for life, even if those in between have ended. So are the commands that started a launcher, and those that an interactive process or a launcher was seen to run before an exec.
- A well-known shell's own priority is never lowered, even while it runs a script. It's known by its file's name, the kernel's name for it, or the name that it was started by.

### Forgetting
- It's the protected list at the `forget` that says which starts are kept. Later changes to the list don't take those away. Nor does protecting a command again bring one back, through a process that was already running it.
- A process that a watcher had seen before `forget` belongs to an earlier run, even if its end is only seen afterwards. It only counts for what it's first seen to do later, so a window is only new after a look that found it with none. A process that no watcher had seen is learned from as usual.
- If control characters make two names look alike in `history`, `forget` refuses that spelling unless it's really one of them. It also takes a name with its real characters.

### Sessions
- A session's contention is measured for each job in it, before it's convincing too. So one job has to have waited at all three looks, and be convincing at the last. A step is made for the most convincing such job. Threads' own nice values make no difference to it, and waiting in a session whose value can't be read counts for nobody.
- A process in a CPU cgroup is still in its session, though the session's value doesn't apply to it there. So it can hold the session back, and has to be convincing if it's busy, but its own waiting never gets the session lowered. For other sessions, it counts as being in one at 0.
- A shell's script is a file if it's named on the command line, and isn't in /dev/fd, /proc or standard input. With fish and nu, no option may come before it. Launchers that aren't shells, such as sudo and tmux, always hold a session back.
- A step spends the evidence and the readings even if the system refuses it, for a process as for a session.
- A session that's due to be put back stays due until the system allows it, and takes no step meanwhile. That's tried at each look. If the system still refuses when the watcher stops, it's left to the next one.
- A session's value counts as someone else's if it isn't the one that the watcher gave it. A change that's undone before the watcher sees it doesn't count.

### The log and the files
- Leaving a process alone is only explained if the evidence against it is enough, and once for each reason between steps. So is leaving its session alone, crowded or not, unless the process itself is the reason.
- A job is said to crowd other groups if their waiting, at any priority, would make a reading crowded, and its own group's doesn't.
- A session is put back before the log says so. A line that can't be written then is written at a later look, or only printed if the watcher is starting or stopping, or its look has failed.
- With `--sessions`, a line that can't be printed is dropped, since it's in the log. Stopped output delays the exit by at most 5 seconds.
- A dry run writes the history, processes.json and the log. Since nothing changes, it keeps proposing the same step.
- No argument is saved or printed, beyond those in a command's name or on the protected list.
- processes.json covers every process that the watcher sees, whatever `--under` says, apart from the kernel's threads. What it has never passes to another process with the same pid, before or after a reboot. A process leaves it at the first look after its end, and a look that finds nothing new doesn't write it.

### Failing and stopping
- Only one watcher runs for each state folder. A damaged history or processes.json keeps it from starting, though it first puts back what the last one left lowered. A damaged sessions.json keeps all but a dry run from starting.
- If the protected list can't be read or the log can't be written, nothing is demoted. A watcher that's already running says so once, and keeps trying.
- A look also fails if forgotten.json can't be read, or if what it lists can't be taken out of history.json and processes.json. A damaged one stops `history` and `forget` too.
- A signal stops the watcher once it has finished its look and put its sessions back.
